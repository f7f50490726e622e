// Divides the screen into square cells.

part proofs/grid

import ./geometry { Bounds, Side, max_side }

// The side of a cell in pixels. It's a power of two, so that finding a cell needs no division.
pub type CellSize = Int where 1 <= it <= max_side and it.is_power_of_two()

// A set of a cell's horizontal slices, with the top one in the lowest bit. A slice is one line of
// pixels, or a 32nd of a cell that has more lines than that.
pub type Slices = u32

type Shift = Int where 0 <= it < 16

pub type Grid {
  pub readonly screen: Bounds,
  pub readonly columns: Side,
  pub readonly rows: Side,
  shift: Shift,
}
  claim @screen.left == 0, @screen.top == 0
  claim ((@columns - 1) << @shift) < @screen.right <= (@columns << @shift)
  claim ((@rows - 1) << @shift) < @screen.bottom <= (@rows << @shift)

pub spec fn Grid.cell_size(self) -> Int { 1 << @shift }

// Where a column or a row starts.
pub spec fn Grid.edge(self, index: Int) -> Int {
  opaque

  claim if index == 0 { result == 0 }
  claim (result >= 0) == (index >= 0)
  claim (result < @screen.right) == (index < @columns)
  claim (result < @screen.bottom) == (index < @rows)

  index * @cell_size()
}

// The column that has an x, or the row that has a y.
pub spec fn Grid.index_of(self, position: Int) -> Int {
  opaque

  claim @edge(result) <= position < @edge(result + 1)

  if position >= 0 { position / @cell_size() } else { (position + 1) / @cell_size() - 1 }
}

// The cells in the columns `first..end` of a row.
pub spec fn Grid.cells(self, first: Int, end: Int, row: Int) -> Bounds {
  Bounds {
    left: u16(max(0, min(@edge(first), @screen.right))),
    top: u16(max(0, min(@edge(row), @screen.bottom))),
    right: u16(max(0, min(@edge(end), @screen.right))),
    bottom: u16(max(0, min(@edge(row + 1), @screen.bottom))),
  }
}

pub spec fn Grid.cell(self, column: Int, row: Int) -> Bounds { @cells(column, column + 1, row) }

pub spec fn Grid.cell_at(self, x: Int, y: Int) -> Bounds { @cell(@index_of(x), @index_of(y)) }

pub spec fn Grid.whole_row(self, row: Int) -> Bounds { @cells(0, @columns, row) }

// Whether an area is some whole cells of one row.
pub spec fn Grid.is_strip(self, area: Bounds) -> Bool {
  not area.is_empty()
    and area == @cells(@index_of(area.left), @index_of(area.right - 1) + 1, @index_of(area.top))
}

pub spec fn Grid.has_column(self, area: Bounds, column: Int) -> Bool {
  @index_of(area.left) <= column <= @index_of(area.right - 1)
}

// A column's cell in the row that `strip` is a part of.
pub spec fn Grid.cell_in(self, strip: Bounds, column: Int) -> Bounds {
  @cell(column, @index_of(strip.top))
}

pub spec fn Grid.is_in_row(self, y: Int, row: Int) -> Bool { @edge(row) <= y < @edge(row + 1) }

// Whether an area starts left of the screen's right edge, and has a line in a row.
pub spec fn Grid.reaches(self, area: Bounds, row: Int) -> Bool {
  area.left < @screen.right
    and max(area.top, @edge(row)) < min(min(area.bottom, @screen.bottom), @edge(row + 1))
}

// Where a row starts in the buffer.
pub spec fn Grid.start_of(self, row: Int) -> Int {
  opaque

  claim if row >= 0 { result >= 0 }

  @edge(row) * @screen.right
}

// The position of the buffer's pixel `at`.
pub spec fn Grid.x_of(self, at: Int) -> Int {
  opaque

  claim if at >= 0 and @screen.right > 0 { 0 <= result < @screen.right }

  at % max(@screen.right, 1)
}

pub spec fn Grid.y_of(self, at: Int) -> Int {
  opaque

  claim if at >= 0 { result >= 0 }

  at / max(@screen.right, 1)
}

// Which slice of its row a line is in.
pub spec fn Grid.slice_of(self, y: Int) -> Int {
  opaque

  claim 0 <= result < 32

  (max(y, 0) % @cell_size()) >> @slice_shift()
}

pub spec fn Grid.starts_slice(self, y: Int) -> Bool {
  opaque

  y % (1 << @slice_shift()) == 0
}

pub spec fn has_slice(slices: Slices, slice: Int) -> Bool {
  opaque

  claim if slices == 0 { not result }

  has_bit32(slices, slice)
}

pub spec fn is_subset(part: Slices, whole: Slices) -> Bool {
  claim if result and whole == 0 { part == 0 }
  claim if result {
    every slice in 0..32 { has_slice(whole, slice) or not has_slice(part, slice) }
  }

  (part & whole) == part
}

pub spec fn is_intersection(set: Slices, a: Slices, b: Slices) -> Bool {
  claim if result {
    every slice in 0..32 {
      has_slice(set, slice) == (has_slice(a, slice) and has_slice(b, slice))
    }
  }

  set == (a & b)
}

pub spec fn is_difference(set: Slices, a: Slices, b: Slices) -> Bool {
  claim if result {
    every slice in 0..32 {
      has_slice(set, slice) == (has_slice(a, slice) and not has_slice(b, slice))
    }
  }

  set == (a & ~b)
}

pub spec fn Grid.has_line(self, slices: Slices, y: Int) -> Bool { has_slice(slices, @slice_of(y)) }

pub fn Grid.new(width: Side, height: Side, cell_size: CellSize) -> Grid {
  claim result.screen == Bounds.of_size(width, height), result.cell_size() == cell_size

  Grid {
    screen: Bounds.of_size(width, height),
    columns: width.ceil_div(cell_size),
    rows: height.ceil_div(cell_size),
    shift: cell_size.trailing_zeros(),
  }
}

// How many of the buffer's pixels are in each row of cells. The last row may have fewer.
pub fn Grid.pixels_per_row(self) -> Size { Int(@screen.right) << @shift }

// The cells in the last column and the last row stop at the edge of the screen.
pub inline fn Grid.row_area(self, row: Side) -> Bounds {
  claim if row < @rows { result == @whole_row(row) }

  bottom = min((row + 1) << @shift, Int(@screen.bottom))
  Bounds { ..@screen, top: u16(row << @shift), bottom: u16(bottom) }
}

// Returns the cells in the columns `first..end` of the row that `strip` is a part of.
pub inline fn Grid.strip_of(self, strip: Bounds, first: Side, end: Side) -> Bounds {
  claim result.left == @edge(first), result.right == min(@edge(end), @screen.right)
  claim result.top == strip.top, result.bottom == strip.bottom

  Bounds { ..strip, left: u16(first << @shift), right: u16(min(end << @shift, Int(@screen.right))) }
}

// These two return a range, as its first number and the one after its last.
pub inline fn Grid.rows_touching(self, area: Bounds) -> (Side, Side) {
  claim result.0 <= result.1 <= @rows
  claim every row in 0..@rows { (result.0 <= row < result.1) == @reaches(area, row) }

  if area.left >= @screen.right { return (0, 0) }
  @indexes_touching(area.top, min(area.bottom, @screen.bottom))
}

pub inline fn Grid.columns_touching(self, area: Bounds) -> (Side, Side) {
  spec right = min(area.right, @screen.right)

  claim result.0 <= result.1 <= @columns
  claim if area.left < right {
    result.0 == @index_of(area.left) and result.1 == @index_of(right - 1) + 1
  } else {
    result.0 == 0 and result.1 == 0
  }

  @indexes_touching(area.left, min(area.right, @screen.right))
}

// Returns the range of the columns or the rows that have a pixel in `start..end`.
inline fn Grid.indexes_touching(self, start: u16, end: u16) -> (Side, Side) {
  claim if start < end {
    result.0 == @index_of(start) and result.1 == @index_of(end - 1) + 1
  }

  claim if start >= end { result.0 == 0 and result.1 == 0 }

  if start >= end { return (0, 0) }
  (Int(start) >> @shift, ((Int(end) - 1) >> @shift) + 1)
}

// Widens an area to the sides of the cells that it touches.
pub inline fn Grid.widen(self, area: Bounds) -> Bounds {
  (first, end) = @columns_touching(area)
  @strip_of(area, first, end)
}

// Returns the left and right sides of an area's part in a column, in one word.
pub inline fn Grid.sides_in(self, column: Side, area: Bounds) -> u32 {
  claim if column < @columns {
    result == max(@edge(column), area.left) + 65_536 * min(@edge(column + 1), area.right)
  }

  left = u32(column) << @shift
  max(left, u32(area.left)) | (min(left + (u32(1) << @shift), u32(area.right)) << 16)
}

// Calls `visit` with each column that an area touches, and the part of the area that's in it.
pub inline fn Grid.each_part(self, area: Bounds, visit: fn(Int, Bounds)) {
  (first, end) = @columns_touching(area)
  for column in first..end {
    visit(column, area.intersection(@strip_of(area, column, column + 1)))
  }
}

inline fn Grid.slice_shift(self) -> Shift { max(@shift - 5, 0) }

// `area` has to be inside one row, and not empty.
pub inline fn Grid.slices_touching(self, area: Bounds) -> Slices {
  claim if area.top < area.bottom {
    every slice in 0..32 {
      has_slice(result, slice) == (@slice_of(area.top) <= slice <= @slice_of(area.bottom - 1))
    }
  }

  claim if @is_in_row(area.bottom - 1, @index_of(area.top)) {
    every y in Int(area.top)..Int(area.bottom) { @has_line(result, y) }
  }

  proof slices_rise(self, @index_of(area.top))
  in_cell = (1 << @shift) - 1
  first = (Int(area.top) & in_cell) >> @slice_shift()
  last = ((Int(area.bottom) - 1) & in_cell) >> @slice_shift()
  (u32.max_value() <<% first) & (u32.max_value() >> (31 - last))
}

// Shrinks an area that's inside one row to the slices that it covers completely. It may be empty.
pub inline fn Grid.whole_slices_in(self, area: Bounds) -> Bounds {
  claim result.left == min(@edge(@index_of(area.left - 1) + 1), max_side)
  claim result.right
    == if area.right == @screen.right { area.right } else { @edge(@index_of(area.right)) }
  claim area.top <= result.top, result.bottom <= area.bottom
  claim if result.top < result.bottom { @starts_slice(result.top) and @starts_slice(result.bottom) }

  Bounds {
    left: round_up(area.left, @shift),
    top: round_up(area.top, @slice_shift()),
    right: if area.right == @screen.right { area.right } else { round_down(area.right, @shift) },
    bottom: round_down(area.bottom, @slice_shift()),
  }
}

inline fn round_down(edge: u16, shift: Shift) -> u16 { (edge >> shift) << shift }

// No area goes past max_side, so stopping there leaves it just as empty.
inline fn round_up(edge: u16, shift: Shift) -> u16 {
  u16(min(((Int(edge) + (1 << shift) - 1) >> shift) << shift, max_side))
}

// Removes the first unbroken stack from `slices`, and returns the lines of `area` that are in it.
// There may be none.
pub inline fn Grid.take_lines(self, area: Bounds, edit slices: Slices) -> (u16, u16) {
  proved require slices != 0,
    area.top < area.bottom,
    @is_in_row(area.bottom - 1, @index_of(area.top))
  claim slices < old slices, area.top <= result.0, result.1 <= area.bottom
  claim every y in Int(area.top)..Int(area.bottom) {
    if result.0 <= y < result.1 {
      @has_line(old slices, y) and not @has_line(slices, y)
    } else {
      @has_line(slices, y) == @has_line(old slices, y)
    }
  }

  first = slices.trailing_zeros()

  // Adding to the stack's first bit clears all of it, and sets the bit after it.
  carried = u64(slices) + (u64(1) << first)
  slices &= u32.wrap(carried)
  proof first_stack_is_cleared(old slices)

  row_top = Int(round_down(area.top, @shift))
  prove row_top == @edge(@index_of(area.top))
  top = row_top + (first << @slice_shift())
  bottom = row_top + (carried.trailing_zeros() << @slice_shift())
  prove every y in Int(area.top)..Int(area.bottom) {
    (top <= y < bottom) == (first <= @slice_of(y) < carried.trailing_zeros())
  } by {
    slice_starts_at(self, @index_of(area.top), first, y)
    slice_starts_at(self, @index_of(area.top), carried.trailing_zeros(), y)
  }

  (u16(max(top, Int(area.top))), u16(min(bottom, Int(area.bottom))))
}

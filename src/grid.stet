// Divides the screen into square cells.

import masks
import ./geometry { Bounds, Side, max_side }

// The side of a cell in pixels. It's a power of two, so that finding a cell needs no division.
pub type CellSize = Int where 1 <= it <= max_side and it.is_power_of_two()

// A set of a cell's horizontal slices, with the top one in the lowest bit. A slice is one line of
// pixels, or a 32nd of a cell that has more lines than that.
pub type Slices = u32

type Shift = Int where 0 <= it < 16

pub type Grid {
  pub readonly screen: Bounds,
  pub readonly columns: Side,
  pub readonly rows: Side,
  shift: Shift,
}

pub fn Grid.new(width: Side, height: Side, cell_size: CellSize) -> Grid {
  Grid {
    screen: Bounds.of_size(width, height),
    columns: width.ceil_div(cell_size),
    rows: height.ceil_div(cell_size),
    shift: cell_size.trailing_zeros(),
  }
}

// How many of the buffer's pixels are in each row of cells. The last row may have fewer.
pub fn Grid.pixels_per_row(self) -> Size { Int(@screen.right) << @shift }

// The cells in the last column and the last row stop at the edge of the screen.
pub inline fn Grid.row_area(self, row: Side) -> Bounds {
  bottom = min((row + 1) << @shift, Int(@screen.bottom))
  Bounds { ..@screen, top: u16(row << @shift), bottom: u16(bottom) }
}

// Returns the cells in the columns `first..end` of the row that `strip` is a part of.
pub inline fn Grid.strip_of(self, strip: Bounds, first: Side, end: Side) -> Bounds {
  Bounds { ..strip, left: u16(first << @shift), right: u16(min(end << @shift, Int(@screen.right))) }
}

// These two return a range, as its first number and the one after its last.
pub inline fn Grid.rows_touching(self, area: Bounds) -> (Side, Side) {
  if area.left >= @screen.right { return (0, 0) }
  @span(area.top, min(area.bottom, @screen.bottom))
}

pub inline fn Grid.columns_touching(self, area: Bounds) -> (Side, Side) {
  @span(area.left, min(area.right, @screen.right))
}

inline fn Grid.span(self, start: u16, end: u16) -> (Side, Side) {
  if start >= end { return (0, 0) }
  (Int(start) >> @shift, ((Int(end) - 1) >> @shift) + 1)
}

// Widens an area to the sides of the cells that it touches.
pub inline fn Grid.widen(self, area: Bounds) -> Bounds {
  (first, end) = @columns_touching(area)
  @strip_of(area, first, end)
}

// Calls `visit` with each column that an area touches, and the part of the area that's in it.
pub inline fn Grid.each_part(self, area: Bounds, visit: fn(Side, Bounds)) {
  (first, end) = @columns_touching(area)
  for column in first..end {
    visit(column, area.intersection(@strip_of(area, column, column + 1)))
  }
}

inline fn Grid.slice_shift(self) -> Shift { max(@shift - 5, 0) }

// `area` has to be inside one row, and not empty.
pub inline fn Grid.slices_touching(self, area: Bounds) -> Slices {
  in_cell = (1 << @shift) - 1
  first = (Int(area.top) & in_cell) >> @slice_shift()
  last = ((Int(area.bottom) - 1) & in_cell) >> @slice_shift()
  u32((2 << last) - (1 << first))
}

// Calls `visit` with rectangles that make up the part of `area` in the slices that `select` returns
// for each column. Those have to be slices that the area touches.
pub inline fn Grid.each_selected(
  self,
  area: Bounds,
  select: fn(Side) -> Slices,
  visit: fn(Bounds),
) {
  (first, end) = @columns_touching(area)
  var column = first
  while column < end {
    (start, slices) = (column, select(column))
    column += 1
    while column < end and select(column) == slices { column += 1 }
    @each_stack(area.intersection(@strip_of(area, start, column)), slices, visit)
  }
}

// Calls `visit` with the part of `area` in each unbroken stack of slices.
pub inline fn Grid.each_stack(self, area: Bounds, slices: Slices, visit: fn(Bounds)) {
  row_top = (Int(area.top) >> @shift) << @shift

  // A bit is set where each stack starts, and after it ends.
  var edges = u64(slices) ^ (u64(slices) << 1)
  while edges != 0 {
    top = row_top + (edges.trailing_zeros() << @slice_shift())
    edges = masks.clear_first_set_bit(edges)
    bottom = row_top + (edges.trailing_zeros() << @slice_shift())
    edges = masks.clear_first_set_bit(edges)
    visit(Bounds {
      ..area,
      top: u16(max(top, Int(area.top))),
      bottom: u16(min(bottom, Int(area.bottom))),
    })
  }
}

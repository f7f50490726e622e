// With these, other modules' proofs needn't know that cells and slices are found by shifting.

part of grid

pub proof fn edges_rise(grid: Grid, one: Int, other: Int) {
  about grid.edge(one), grid.edge(other)
  claim (one < other) == (grid.edge(one) < grid.edge(other))
}

// A row's chunk of the buffer has just that row's pixels.
pub proof fn chunk_is_row(grid: Grid, row: Int) {
  spec (start, end) = (grid.start_of(row), grid.start_of(row + 1))
  spec size = grid.screen.right * grid.screen.bottom

  require 0 <= row < grid.rows

  claim start == row * grid.pixels_per_row(), end == start + grid.pixels_per_row(), start <= size
  claim every at in 0..size {
    grid.screen.has(grid.x_of(at), grid.y_of(at))
      and (start <= at) == (grid.edge(row) <= grid.y_of(at))
      and (end <= at) == (grid.edge(row + 1) <= grid.y_of(at))
  }

  claim every at in 0..size - start {
    grid.x_of(start + at) == grid.x_of(at)
      and grid.y_of(start + at) == grid.edge(row) + grid.y_of(at)
  }
}

pub proof fn slices_rise(grid: Grid, row: Int) {
  require row >= 0
  claim every lower in grid.edge(row)..grid.edge(row + 1) {
    every upper in grid.edge(row)..lower {
      grid.slice_of(upper) + (if grid.starts_slice(lower) { 1 } else { 0 }) <= grid.slice_of(lower)
    }
  }
}

proof fn lower_line_has_later_slice(grid: Grid, row: Int, upper: Int, lower: Int) {
  require row >= 0, grid.is_in_row(upper, row), grid.is_in_row(lower, row)
  claim if upper <= lower { grid.slice_of(upper) <= grid.slice_of(lower) }
  claim if upper < lower and grid.starts_slice(lower) {
    grid.slice_of(upper) < grid.slice_of(lower)
  }
}

// An area's whole slices are all of the slices and columns that they touch.
pub proof fn whole_slices_fit(grid: Grid, area: Bounds, strip: Bounds) {
  spec inner = grid.whole_slices_in(area)

  require grid.is_strip(strip), area.is_part_of(strip), not inner.is_empty()

  claim inner.is_part_of(area)
  claim every x in 0..Int(grid.screen.right) {
    grid.has_column(inner, grid.index_of(x)) == (inner.left <= x < inner.right)
  }

  claim every y in Int(strip.top)..Int(strip.bottom) {
    grid.has_line(grid.slices_touching(inner), y) == (inner.top <= y < inner.bottom)
  }

  row = grid.index_of(strip.top)
  prove every y in Int(strip.top)..Int(strip.bottom) {
    (grid.slice_of(inner.top) <= grid.slice_of(y) <= grid.slice_of(inner.bottom - 1))
      == (inner.top <= y < inner.bottom)
  } by {
    lower_line_has_later_slice(grid, row, y, inner.top)
    lower_line_has_later_slice(grid, row, inner.top, y)
    lower_line_has_later_slice(grid, row, y, inner.bottom - 1)
    if y >= inner.bottom {
      lower_line_has_later_slice(grid, row, inner.bottom - 1, inner.bottom)
      lower_line_has_later_slice(grid, row, inner.bottom, y)
    }
  }
}

proof fn slice_starts_at(grid: Grid, row: Int, slice: Int, y: Int) {
  require row >= 0, grid.is_in_row(y, row)
  claim (slice <= grid.slice_of(y)) == (grid.edge(row) + (slice << grid.slice_shift()) <= y)
}

proof fn first_stack_is_cleared(slices: Slices) {
  require slices != 0

  spec first = slices.trailing_zeros()
  spec carried = u64(u64(slices) + (u64(1) << first))
  spec rest = slices & u32.wrap(carried)
  claim every slice in 0..32 {
    if first <= slice < carried.trailing_zeros() {
      has_slice(slices, slice) and not has_slice(rest, slice)
    } else {
      has_slice(rest, slice) == has_slice(slices, slice)
    }
  }
}

pub proof fn slices_of_union(a: Slices, b: Slices, slice: Int) {
  about has_slice(a | b, slice)
  claim has_slice(a | b, slice) == (has_slice(a, slice) or has_slice(b, slice))
}

pub proof fn slices_of_intersection(a: Slices, b: Slices, slice: Int) {
  about has_slice(a & b, slice)
  claim has_slice(a & b, slice) == (has_slice(a, slice) and has_slice(b, slice))
}

pub proof fn slices_of_difference(a: Slices, b: Slices, slice: Int) {
  about has_slice(a & ~b, slice)
  claim has_slice(a & ~b, slice) == (has_slice(a, slice) and not has_slice(b, slice))
}

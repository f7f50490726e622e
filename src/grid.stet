// Divides the screen into square cells, and sorts paint into the cells that it touches.

import ./cell { Cell, Mark, Paint }
import ./geometry { Bounds, Side, max_side }

// The side of a cell in pixels. It's a power of two, so that finding a cell needs no division.
pub type CellSize = Int where 1 <= it <= max_side and it.is_power_of_two()

type Shift = Int where 0 <= it < 16

pub type Grid {
  pub readonly screen: Bounds,
  pub readonly columns: Side,
  pub readonly rows: Side,
  shift: Shift,
  cells: List<Cell>,
  // Only an open row takes marks. A row stays closed if nothing in it can have changed.
  is_row_open: List<Bool>,
}

pub fn Grid.new(width: Side, height: Side, cell_size: CellSize) -> Grid {
  (columns, rows) = (width.ceil_div(cell_size), height.ceil_div(cell_size))
  Grid {
    screen: Bounds.of_size(width, height),
    columns,
    rows,
    shift: cell_size.trailing_zeros(),
    cells: List.filled(columns * rows, Cell()),
    is_row_open: List.filled(rows, false),
  }
}

pub fn Grid.cell(self, column: Side, row: Side) -> edit Cell { @cells[row * @columns + column] }

// The cells in the last column and the last row stop at the edge of the screen.
pub fn Grid.cell_area(self, column: Side, row: Side) -> Bounds {
  Bounds {
    left: u16(column << @shift),
    top: u16(row << @shift),
    right: u16(min((column + 1) << @shift, Int(@screen.right))),
    bottom: u16(min((row + 1) << @shift, Int(@screen.bottom))),
  }
}

pub fn Grid.is_open(self, row: Side) -> Bool { @is_row_open[row] }

pub fn Grid.open_rows(edit self, area: Bounds) { @rows_touching(area).fill(true) }

pub fn Grid.has_open_row(self, area: Bounds) -> Bool { @rows_touching(area).has(true) }

// Empties a row's cells, and closes it.
pub fn Grid.close_row(edit self, row: Side) {
  for column in 0..@columns { @cell(column, row).clear() }
  @is_row_open[row] = false
}

fn Grid.rows_touching(self, area: Bounds) -> edit [Bool] {
  (first, end) = @span(area.top, min(area.bottom, @screen.bottom))
  @is_row_open[first..end]
}

// Turns a range of pixels into the range of rows or columns that it touches.
fn Grid.span(self, start: u16, end: u16) -> (Int, Int) {
  if start >= end { return (0, 0) }
  (Int(start) >> @shift, ((Int(end) - 1) >> @shift) + 1)
}

// Adds a mark to each cell that `area` touches in an open row.
pub inline fn Grid.add(edit self, area: Bounds, paint: Paint) {
  visible = area.intersection(@screen)
  (first_row, end_row) = @span(visible.top, visible.bottom)
  (first_column, end_column) = @span(visible.left, visible.right)
  for row in first_row..end_row {
    if not @is_open(row) { continue }
    for column in first_column..end_column {
      cell_area = @cell_area(column, row)
      @cell(column, row).add(Mark { area: visible.intersection(cell_area), paint }, cell_area)
    }
  }
}

// Divides the screen into square cells, and sorts paint into the cells that it touches.

import ./cell { Cell, Mark, Paint }
import ./geometry { Bounds, Side, max_side }

// The side of a cell in pixels. It's a power of two, so that finding a cell needs no division.
pub type CellSize = Int where 1 <= it <= max_side and it.is_power_of_two()

type Shift = Int where 0 <= it < 16

pub type Grid {
  pub readonly screen: Bounds,
  pub readonly columns: Side,
  pub readonly rows: Side,
  shift: Shift,
  cells: List<Cell>,
}

pub fn Grid.new(width: Side, height: Side, cell_size: CellSize) -> Grid {
  (columns, rows) = (width.ceil_div(cell_size), height.ceil_div(cell_size))
  Grid {
    screen: Bounds.of_size(width, height),
    columns,
    rows,
    shift: cell_size.trailing_zeros(),
    cells: List.filled(columns * rows, Cell()),
  }
}

pub fn Grid.cell(self, column: Side, row: Side) -> edit Cell { @cells[row * @columns + column] }

// The cells in the last column and the last row stop at the edge of the screen.
pub fn Grid.cell_area(self, column: Side, row: Side) -> Bounds {
  Bounds {
    left: u16(column << @shift),
    top: u16(row << @shift),
    right: u16(min((column + 1) << @shift, Int(@screen.right))),
    bottom: u16(min((row + 1) << @shift, Int(@screen.bottom))),
  }
}

// Adds a mark to each cell that `area` touches.
pub inline fn Grid.add(edit self, area: Bounds, paint: Paint) {
  visible = area.intersection(@screen)
  if visible.is_empty() { return }

  for row in (Int(visible.top) >> @shift)..=((Int(visible.bottom) - 1) >> @shift) {
    for column in (Int(visible.left) >> @shift)..=((Int(visible.right) - 1) >> @shift) {
      cell_area = @cell_area(column, row)
      @cell(column, row).add(Mark { area: visible.intersection(cell_area), paint }, cell_area)
    }
  }
}

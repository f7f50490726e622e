// Lists the commands that reach each row of cells.

import ./frame { Command }
import ./grid { Grid }

// `indexes` has one row after another, and `starts` says where each begins.
pub type RowIndex { indexes: List<Size>, starts: List<Size> }

// This is a counting sort.
pub fn RowIndex.new(commands: [Command], grid: Grid) -> RowIndex {
  var starts = List<Size>.filled(grid.rows + 1, 0)
  for command in commands {
    (first, end) = grid.rows_touching(command.area)
    for edit count in starts[first..end] { count += 1 }
  }

  // Each row is filled from its end, which leaves its number at its start.
  for row in 1..starts.size { starts[row] += starts[row - 1] }
  var indexes = List<Size>.filled(starts[grid.rows], 0)
  for index, command in reverse commands {
    (first, end) = grid.rows_touching(command.area)
    for edit start in starts[first..end] {
      start -= 1
      indexes[start] = index
    }
  }

  RowIndex { indexes, starts }
}

// The indexes are in order.
pub fn RowIndex.row(self, row: Size) -> [Size] { @indexes[@starts[row]..@starts[row + 1]] }

// Says whether two lists of commands would get the same index, as they do after most small changes.
pub fn reach_same_rows(one: [Command], other: [Command], grid: Grid) -> Bool {
  if one.size != other.size { return false }
  for at, command in one {
    (a, b) = (command.area, other[at].area)
    if a != b and grid.rows_touching(a) != grid.rows_touching(b) { return false }
  }

  true
}

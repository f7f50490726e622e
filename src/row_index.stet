// Lists the commands that reach each row of cells.

part proofs/row_index

import ./frame { Command }
import ./grid { Grid }

// `indexes` has one row after another, and `starts` says where each begins.
pub type RowIndex { indexes: List<Size>, starts: List<Size> }

// The indexes of those of the first `count` commands that reach a row, in order.
pub spec fn reaching(commands: [Command], count: Int, row: Int, grid: Grid) -> [Int] {
  claim every index in result { 0 <= index < count and index < commands.size }

  if count <= 0 or count > commands.size { return [] }
  earlier = reaching(commands, count - 1, row, grid)
  if grid.reaches(commands[count - 1].area, row) { earlier + [count - 1] } else { earlier }
}

pub spec fn RowIndex.is_of(self, commands: [Command], grid: Grid) -> Bool {
  opaque

  every row in 0..grid.rows { @listed(row) == reaching(commands, commands.size, row, grid) }
}

pub spec fn RowIndex.listed(self, row: Int) -> [Int] {
  opaque

  if not (0 <= row < @starts.size - 1 and @starts[row] <= @starts[row + 1] <= @indexes.size) {
    return []
  }

  @indexes[@starts[row]..@starts[row + 1]]
}

// This is a counting sort.
pub fn RowIndex.new(commands: [Command], grid: Grid) -> RowIndex {
  claim result.is_of(commands, grid)

  var starts = List<Size>.filled(grid.rows + 1, 0)
  for index, command in commands {
    invariant every row in 0..=grid.rows {
      starts[row] == reaching(commands, index, row, grid).size
    }

    (first, end) = grid.rows_touching(command.area)
    for edit count in starts[first..end] { count += 1 }
  }

  // Each row is filled from its end, which leaves its number at its start.
  for row in 1..starts.size {
    invariant every done in 0..row { starts[done] == start_of(commands, done + 1, grid) }
    invariant every left in row..starts.size {
      starts[left] == reaching(commands, commands.size, left, grid).size
    }

    starts[row] += starts[row - 1]
  }

  var indexes = List<Size>.filled(starts[grid.rows], 0)
  for index, command in reverse commands {
    invariant every row in 0..=grid.rows {
      is_filled(indexes, starts[row], commands, index, row, grid)
    }

    (first, end) = grid.rows_touching(command.area)

    for at in first..end {
      invariant every row in 0..=grid.rows {
        if at <= row < end {
          is_filled(indexes, starts[row], commands, index + 1, row, grid)
        } else {
          is_filled(indexes, starts[row], commands, index, row, grid)
        }
      }

      proof place_command(indexes, starts[at], commands, index, at, grid)
      starts[at] -= 1
      indexes[starts[at]] = index
    }
  }

  prove every row in 0..grid.rows {
    starts[row] <= starts[row + 1] <= indexes.size
      and indexes[starts[row]..starts[row + 1]] == reaching(commands, commands.size, row, grid)
  }

  RowIndex { indexes, starts }
}

// The indexes are in order.
pub fn RowIndex.row(self, row: Size) -> [Size] {
  claim result == @listed(row)

  @indexes[@starts[row]..@starts[row + 1]]
}

// Says whether two lists of commands would get the same index, as they do after most small changes.
pub fn reach_same_rows(one: [Command], other: [Command], grid: Grid) -> Bool {
  claim if result {
    every row in 0..grid.rows {
      reaching(one, one.size, row, grid) == reaching(other, other.size, row, grid)
    }
  }

  if one.size != other.size { return false }
  for at, command in one {
    invariant every row in 0..grid.rows {
      reaching(one, at, row, grid) == reaching(other, at, row, grid)
    }

    (a, b) = (command.area, other[at].area)
    if a != b and grid.rows_touching(a) != grid.rows_touching(b) { return false }
  }

  true
}

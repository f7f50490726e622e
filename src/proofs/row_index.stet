part of row_index

// Where a row begins in the finished index.
spec fn start_of(commands: [Command], row: Int, grid: Grid) -> Int {
  claim result >= 0

  if row <= 0 { return 0 }
  start_of(commands, row - 1, grid) + reaching(commands, commands.size, row - 1, grid).size
}

// Whether a row has its commands from `index` on, and `start` is where the first of them is.
spec fn is_filled(
  indexes: [Int],
  start: Int,
  commands: [Command],
  index: Int,
  row: Int,
  grid: Grid,
) -> Bool {
  opaque

  missing = reaching(commands, index, row, grid)
  end = start_of(commands, row + 1, grid)
  start == start_of(commands, row, grid) + missing.size
    and start <= end <= indexes.size
    and missing + indexes[start..end] == reaching(commands, commands.size, row, grid)
}

proof fn starts_rise(commands: [Command], upper: Int, lower: Int, grid: Grid) {
  about start_of(commands, upper, grid), start_of(commands, lower, grid)
  claim if upper <= lower {
    start_of(commands, upper, grid) <= start_of(commands, lower, grid)
  }
}

// Putting a command in one row leaves the other rows alone.
proof fn place_command(
  indexes: [Int],
  start: Int,
  commands: [Command],
  index: Int,
  row: Int,
  grid: Grid,
) {
  require 0 <= index < commands.size, grid.reaches(commands[index].area, row)
  require is_filled(indexes, start, commands, index + 1, row, grid)
  claim start_of(commands, row, grid)
    < start
    <= min(start_of(commands, row + 1, grid), indexes.size)
  claim is_filled(indexes.with_item_at(start - 1, index), start - 1, commands, index, row, grid)
  claim every other: Int {
    every other_start: Int {
      every from: Int {
        if other != row and is_filled(indexes, other_start, commands, from, other, grid) {
          is_filled(
            indexes.with_item_at(start - 1, index),
            other_start,
            commands,
            from,
            other,
            grid,
          )
        }
      }
    }
  }
}

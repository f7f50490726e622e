// Compares two frames' commands, to find where the cells' lists may differ. The commands are paired
// up in order, so a cell that only equal pairs reach has the same list in both. Any such pairing
// gives the same answers in the end, and a poor one only costs time.

import ./frame { Command }
import ./geometry { Bounds, Side }
import ./grid { Grid }
import ./scene { Scene, is_same }

// How far from its expected place in a row a command is looked for.
const search_distance = 12

// Says for each row whether it may have changed.
pub fn changed_rows(last: Scene, next: Scene, grid: Grid) -> List<Bool> {
  var before = last.commands(), after = next.commands()

  // Pairing from the end first keeps the rest in step when commands are added or removed.
  while before.last() is some(earlier)
      and after.last() is some(later)
      and is_same(last, earlier, next, later) {
    before = before[..before.size - 1]
    after = after[..after.size - 1]
  }

  var is_changed = List.filled(grid.rows, false)
  paired = min(before.size, after.size)
  for at in 0..paired {
    if is_same(last, before[at], next, after[at]) { continue }
    flag_rows(edit is_changed, before[at], grid)
    flag_rows(edit is_changed, after[at], grid)
  }

  for removed in before[paired..] { flag_rows(edit is_changed, removed, grid) }
  for added in after[paired..] { flag_rows(edit is_changed, added, grid) }
  is_changed
}

inline fn flag_rows(edit is_changed: [Bool], command: Command, grid: Grid) {
  (first, end) = grid.rows_touching(command.area)
  is_changed[first..end].fill(true)
}

// Where one row may have changed. `left..right` has all of those pixels.
pub type Changes { grid: Grid, row_area: Bounds, left: u16, right: u16 = 0 }

pub fn Changes.in_row(row: Side, last: Scene, next: Scene, grid: Grid) -> Changes {
  var changes = Changes { grid, row_area: grid.row_area(row), left: grid.screen.right }
  before = last.row(row)

  // The commands in `before[..done]` are dealt with. `expected` supposes that each new command
  // since then has replaced an old one.
  var done = 0, expected = 0
  for index in next.row(row) {
    later = next.commands()[index]
    end = min(expected + search_distance, before.size)
    var at = max(done, expected - search_distance)
    while at < end and not is_same(last, last.commands()[before[at]], next, later) { at += 1 }
    if at >= end {
      changes.add(later)
      expected += 1
      continue
    }

    for removed in before[done..at] { changes.add(last.commands()[removed]) }
    (done, expected) = (at + 1, at + 1)
  }

  for removed in before[done..] { changes.add(last.commands()[removed]) }
  changes
}

fn Changes.add(edit self, command: Command) {
  (@left, @right) = (min(@left, command.area.left), max(@right, command.area.right))
}

// Returns the cells that have to be looked at, if there are any.
pub fn Changes.strip(self) -> Bounds? {
  if @left >= @right { return none }
  @grid.widen(Bounds { ..@row_area, left: @left, right: @right })
}

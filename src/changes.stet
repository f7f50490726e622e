// Compares two frames' commands, to find where the cells' lists may differ. The commands are paired
// up in order, so a cell that only equal pairs reach has the same list in both. Any such pairing
// gives the same answers in the end, and a poor one only costs time.

import ./frame { Command }
import ./geometry { Bounds, Side }
import ./grid { Grid, Slices }
import ./scene { Scene, is_same }

// How far from its expected place in a row a command is looked for.
const search_distance = 12

// Says for each row whether it may have changed.
pub fn changed_rows(last: Scene, next: Scene, grid: Grid) -> List<Bool> {
  var before = last.commands(), after = next.commands()

  // Pairing from the end first keeps the rest in step when commands are added or removed.
  while before.last() is some(earlier)
      and after.last() is some(later)
      and is_same(last, earlier, next, later) {
    before = before[..before.size - 1]
    after = after[..after.size - 1]
  }

  var is_changed = List.filled(grid.rows, false)
  paired = min(before.size, after.size)
  for at in 0..paired {
    if is_same(last, before[at], next, after[at]) { continue }
    flag_rows(edit is_changed, before[at], grid)
    flag_rows(edit is_changed, after[at], grid)
  }

  for removed in before[paired..] { flag_rows(edit is_changed, removed, grid) }
  for added in after[paired..] { flag_rows(edit is_changed, added, grid) }
  is_changed
}

inline fn flag_rows(edit is_changed: [Bool], command: Command, grid: Grid) {
  (first, end) = grid.rows_touching(command.area)
  is_changed[first..end].fill(true)
}

// Where one row may have changed.
pub type Changes {
  grid: Grid,
  row_area: Bounds,
  // All of the changes are in `left..right`.
  left: u16,
  right: u16 = 0,
  // For each column, the slices where a fill or an image has changed.
  shapes: List<Slices>,
  // The slices where a line of text has changed, in any column.
  lines: Slices = 0,
}

fn Changes.new(row: Side, grid: Grid) -> Changes {
  Changes {
    grid,
    row_area: grid.row_area(row),
    left: grid.screen.right,
    shapes: List.filled(grid.columns, 0),
  }
}

pub fn Changes.whole_row(row: Side, grid: Grid) -> Changes {
  var changes = Changes(row, grid)
  changes.add_shape(grid.screen)
  changes
}

pub fn Changes.in_row(row: Side, last: Scene, next: Scene, grid: Grid) -> Changes {
  var changes = Changes(row, grid)
  before = last.row(row)

  // The commands in `before[..done]` are dealt with. `expected` supposes that each new command
  // since then has replaced an old one.
  var done = 0, expected = 0
  for index in next.row(row) {
    later = next.commands()[index]

    // After many misses in a row, probably everything has moved, so searches are mostly skipped.
    misses = expected - done
    distance = if misses < search_distance or misses % search_distance == 0 {
      search_distance
    } else {
      0
    }

    end = min(expected + distance + 1, before.size)
    var at = max(done, expected - distance)
    while at < end and not is_pair(last, last.commands()[before[at]], next, later) { at += 1 }
    if at >= end {
      changes.add(next, later)
      expected += 1
      continue
    }

    for removed in before[done..at] { changes.add(last, last.commands()[removed]) }
    changes.add_difference(last.commands()[before[at]].area, later.area)
    (done, expected) = (at + 1, at + 1)
  }

  for removed in before[done..] { changes.add(last, last.commands()[removed]) }
  changes
}

// A fill that has only moved up or down is paired too, as a list's stripes do when it scrolls.
inline fn is_pair(last: Scene, earlier: Command, next: Scene, later: Command) -> Bool {
  if earlier.area.left != later.area.left { return false }
  if later.content is :fill(color) {
    return earlier.area.right == later.area.right
      and earlier.content is :fill(other)
      and other == color
  }

  is_same(last, earlier, next, later)
}

inline fn Changes.add(edit self, scene: Scene, command: Command) {
  if command.content is not :line(_) { return @add_shape(command.area) }
  part = scene.frame.reach_of(command).intersection(@row_area)
  if part.is_empty() { return }
  @include(part)
  @lines |= @grid.slices_touching(part)
}

// Adds at least what's in just one of two areas that have the same sides.
fn Changes.add_difference(edit self, a: Bounds, b: Bounds) {
  if a == b { return }
  @add_shape(Bounds { ..a, top: min(a.top, b.top), bottom: max(a.top, b.top) })
  @add_shape(Bounds { ..a, top: min(a.bottom, b.bottom), bottom: max(a.bottom, b.bottom) })
}

fn Changes.add_shape(edit self, area: Bounds) {
  part = area.intersection(@row_area)
  if part.is_empty() { return }
  @include(part)
  (first, end) = @grid.columns_touching(part)
  slices = @grid.slices_touching(part)
  for edit changed in @shapes[first..end] { changed |= slices }
}

fn Changes.include(edit self, part: Bounds) {
  (@left, @right) = (min(@left, part.left), max(@right, part.right))
}

// Returns the slices of a cell where its two lists may differ. `ink` is the slices that the glyphs
// of either list touch.
pub inline fn Changes.stale_slices(self, column: Side, ink: Slices) -> Slices {
  @shapes[column] | (@lines & ink)
}

// Returns the cells that have to be looked at, if there are any.
pub fn Changes.strip(self) -> Bounds? {
  if @left >= @right { return none }
  @grid.widen(Bounds { ..@row_area, left: @left, right: @right })
}

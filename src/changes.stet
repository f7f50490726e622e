// Compares two frames' commands, to find where the cells' lists may differ. The commands are paired
// up in order, so a cell that only equal pairs reach has the same list in both. Any such pairing
// gives the same answers in the end, and a poor one only costs time.

part proofs/changes

import ./cell_list { cropped, is_inked, list_in }
import ./frame { Command }
import ./geometry { Bounds, Side }
import ./grid { Grid, Slices, has_slice, is_subset }
import ./mark { Mark }
import ./scene { Scene, background, is_same, list_from_row }

// How far from its expected place in a row a command is looked for.
const search_distance = 12

// Says for each row whether it may have changed.
pub fn changed_rows(last: Scene, next: Scene, grid: Grid) -> List<Bool> {
  proved require last.grid == grid, next.grid == grid, last.shares_ids_with(next)
  claim result.size == grid.rows
  claim every row in 0..grid.rows {
    result[row] or last.list_in(grid.whole_row(row)) == next.list_in(grid.whole_row(row))
  }

  var before = last.commands(), after = next.commands()

  // Pairing from the end first keeps the rest in step when commands are added or removed.
  while before.last() is some(earlier)
      and after.last() is some(later)
      and is_same(last, earlier, next, later) {
    invariant before.is_prefix_of(last.commands()), after.is_prefix_of(next.commands())

    // The commands that have been cut off are the same in both frames.
    invariant last.commands().size - before.size == next.commands().size - after.size
      and every at in before.size..last.commands().size {
        last.marks_of(last.commands()[at])
          == next.marks_of(next.commands()[at - before.size + after.size])
      }

    before = before[..before.size - 1]
    after = after[..after.size - 1]
  }

  var is_changed = List.filled(grid.rows, false)
  paired = min(before.size, after.size)
  for at in 0..paired {
    invariant every row in 0..grid.rows {
      is_changed[row] or every done in 0..at {
        is_same_in_row(last, before.size, next, after.size, done, row)
      }
    }

    if is_same(last, before[at], next, after[at]) { continue }
    flag_rows(edit is_changed, before[at], grid)
    flag_rows(edit is_changed, after[at], grid)
  }

  unpaired = if before.size > paired { before } else { after }
  for at in paired..unpaired.size {
    invariant every row in 0..grid.rows {
      is_changed[row] or every done in 0..at {
        is_same_in_row(last, before.size, next, after.size, done, row)
      }
    }

    flag_rows(edit is_changed, unpaired[at], grid)
  }

  prove every row in 0..grid.rows {
    is_changed[row] or last.list_in(grid.whole_row(row)) == next.list_in(grid.whole_row(row))
  } by {
    if not is_changed[row] {
      skipped_row_is_same(last, before.size, next, after.size, row)
    }
  }

  is_changed
}

inline fn flag_rows(edit is_changed: [Bool], command: Command, grid: Grid) {
  proved require is_changed.size == grid.rows
  claim every row, flag in is_changed {
    flag == ((old is_changed)[row] or grid.reaches(command.area, row))
  }

  (first, end) = grid.rows_touching(command.area)
  is_changed[first..end].fill(true)
}

// Where one row may have changed.
pub type Changes {
  pub readonly grid: Grid,
  pub readonly row: ProofOnly<Side>,
  row_area: Bounds,
  // All of the changes are in `left..right`.
  left: u16,
  right: u16 = 0,
  // For each column, the slices where a fill or an image has changed.
  shapes: List<Slices>,
  // The slices where a line of text has changed, in any column.
  lines: Slices = 0,
}
  claim @row < @grid.rows, @row_area == @grid.whole_row(@row), @shapes.size == @grid.columns
  claim @right <= @grid.screen.right

// Whether this has all that differs between two frames in its row. The lemmas
// `skipped_cell_is_same` and `skipped_lines_are_same` say what follows from that.
pub spec fn Changes.is_between(self, last: Scene, next: Scene) -> Bool {
  opaque

  last.grid == @grid
    and next.grid == @grid
    and @has_differences(last, last.reaching(@row).size, next, next.reaching(@row).size)
}

pub spec fn Changes.is_whole_row(self) -> Bool {
  every column, slices in @shapes {
    @includes(column) and slices == @grid.slices_touching(@row_area)
  }
}

pub spec fn Changes.includes(self, column: Int) -> Bool {
  @left < @right and @left < @grid.edge(column + 1) and @grid.edge(column) < @right
}

fn Changes.new(row: Side, grid: Grid) -> Changes {
  proved require row < grid.rows

  Changes {
    grid,
    row: proof_only(row),
    row_area: grid.row_area(row),
    left: grid.screen.right,
    shapes: List.filled(grid.columns, 0),
  }
}

pub fn Changes.whole_row(row: Side, grid: Grid) -> Changes {
  proved require row < grid.rows
  claim result.grid == grid, result.row == row
  claim result.is_whole_row()

  var changes = Changes(row, grid)
  changes.add_shape(grid.screen)
  changes
}

pub fn Changes.in_row(row: Side, last: Scene, next: Scene, grid: Grid) -> Changes {
  proved require last.grid == grid, next.grid == grid, last.shares_ids_with(next)
  proved require row < grid.rows
  claim result.grid == grid, result.row == row, result.is_between(last, next)

  var changes = Changes(row, grid)
  before = last.row(row)

  // The commands in `before[..done]` are dealt with. `expected` supposes that each new command
  // since then has replaced an old one.
  var done = 0, expected = 0
  for count, index in next.row(row) {
    invariant changes.grid == grid, changes.row == row, 0 <= done <= before.size
    invariant changes.has_differences(last, done, next, count)

    later = next.commands()[index]

    // After many misses in a row, probably everything has moved, so searches are mostly skipped.
    misses = expected - done
    distance = if misses < search_distance or misses % search_distance == 0 {
      search_distance
    } else {
      0
    }

    end = min(expected + distance + 1, before.size)
    var at = max(done, expected - distance)
    while at < end and not is_pair(last, last.commands()[before[at]], next, later) { at += 1 }
    if at >= end {
      changes.add(next, later)
      expected += 1
      continue
    }

    changes.add_all(last, before, done, at)
    changes.add_difference(last.commands()[before[at]].area, later.area)
    (done, expected) = (at + 1, at + 1)
  }

  changes.add_all(last, before, done, before.size)
  changes
}

// A fill that has only moved up or down is paired too, as a list's stripes do when it scrolls.
inline fn is_pair(last: Scene, earlier: Command, next: Scene, later: Command) -> Bool {
  claim if result and last.shares_ids_with(next) {
    every region: Bounds {
      if is_same_inside(earlier.area, later.area, region) {
        cropped(last.marks_of(earlier), region) == cropped(next.marks_of(later), region)
      }
    }
  }

  claim if result {
    earlier.area.left == later.area.left and earlier.area.right == later.area.right
  }

  if earlier.area.left != later.area.left { return false }
  if later.content is :fill(color) {
    return earlier.area.right == later.area.right
      and earlier.content is :fill(other)
      and other == color
  }

  is_same(last, earlier, next, later)
}

// Adds the commands in `indexes[first..end]`.
inline fn Changes.add_all(edit self, scene: Scene, indexes: [Size], first: Size, end: Size) {
  proved require scene.grid == @grid, first <= end
  claim every view: View {
    if @spares(view) {
      (old self).spares(view)
        and view.of_commands(scene, indexes, end) == view.of_commands(scene, indexes, first)
    }
  }

  for at in first..end { @add(scene, scene.commands()[indexes[at]]) }
}

inline fn Changes.add(edit self, scene: Scene, command: Command) {
  proved require if command.content is :line(line) { scene.frame.has_line(line) }
  proved require scene.grid == @grid
  claim every view: View {
    if @spares(view) {
      (old self).spares(view) and view.of_command(scene, command).is_empty()
    }
  }

  if command.content is not :line(_) { return @add_shape(command.area) }
  reach = scene.frame.reach_of(command)
  proof line_is_unseen(scene, command, reach)
  part = reach.intersection(@row_area)
  if part.is_empty() { return }
  @include(part)
  @lines |= @grid.slices_touching(part)
}

// Adds at least what's in just one of two areas that have the same sides.
fn Changes.add_difference(edit self, a: Bounds, b: Bounds) {
  proved require a.left == b.left, a.right == b.right
  claim every view: View {
    if @spares(view) {
      (old self).spares(view) and is_same_inside(a, b, view.region)
    }
  }

  if a == b { return }
  @add_shape(Bounds { ..a, top: min(a.top, b.top), bottom: max(a.top, b.top) })
  @add_shape(Bounds { ..a, top: min(a.bottom, b.bottom), bottom: max(a.bottom, b.bottom) })
}

fn Changes.add_shape(edit self, area: Bounds) {
  claim every view: View {
    if @spares(view) { (old self).spares(view) and not area.overlaps(view.region) }
  }

  part = area.intersection(@row_area)
  if part.is_empty() { return }
  @include(part)
  (first, end) = @grid.columns_touching(part)
  slices = @grid.slices_touching(part)
  for edit changed in @shapes[first..end] { changed |= slices }
  prove every column in 0..@grid.columns {
    @shapes[column]
      == if first <= column < end { (old @shapes)[column] | slices } else { (old @shapes)[column] }
  }

  // No slice is lost.
  prove every column in 0..@grid.columns { is_subset((old @shapes)[column], @shapes[column]) }
  prove every view: View {
    if @spares(view) { not area.overlaps(view.region) }
  } by {
    unfold @spares(view)
    prove first <= view.column < end, @grid.has_line(slices, max(part.top, view.region.top))
  }
}

fn Changes.include(edit self, part: Bounds) {
  proved require part.is_part_of(@row_area)

  (@left, @right) = (min(@left, part.left), max(@right, part.right))
}

// Returns the slices of a cell where its two lists may differ. `ink` is the slices that the glyphs
// of either list touch.
pub inline fn Changes.stale_slices(self, column: Side, ink: Slices) -> Slices {
  require column < @shapes.size
  claim never panics

  @shapes[column] | (@lines & ink)
}

// Returns the cells that have to be looked at, if there are any.
pub fn Changes.strip(self) -> Bounds? {
  claim if result is some(strip) {
    @grid.is_strip(strip) and strip.is_part_of(@grid.whole_row(@row))
  }

  claim every column in 0..@grid.columns {
    @includes(column) == (result is some(strip) and @grid.has_column(strip, column))
  }

  if @left >= @right { return none }
  @grid.widen(Bounds { ..@row_area, left: @left, right: @right })
}

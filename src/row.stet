// Brings one row of cells up to date.

import ./assets { Assets }
import ./canvas
import ./cell
import ./changes { Changes }
import ./damage
import ./geometry { Bounds, Side }
import ./grid { Grid, Slices }
import ./scene { Scene }

// What every row reads as a frame is shown. `last` is none for the first frame.
pub data Update { grid: Grid, assets: read Assets, last: read Scene?, next: read Scene }

// Says what each cell was painted from. The lists aren't kept, since they can be made again from
// the last frame.
pub type Row { pub readonly fingerprints: List<u32>, inks: List<Slices> }

pub fn Row.new(columns: Side) -> Row {
  Row { fingerprints: List.filled(columns, 0), inks: List.filled(columns, 0) }
}

// Repaints the cells whose lists have changed, and returns them as runs, from left to right.
// `pixels` is this row's part of the buffer.
pub simd fn Row.repaint(edit self, row: Side, update: Update, edit pixels: [u32]) -> List<Bounds> {
  grid = update.grid
  changes = match update.last {
    some(last) => Changes.in_row(row, last, update.next, grid)
    none => Changes.whole_row(row, grid)
  }

  strip = changes.strip() else return []
  marks = update.next.marks_in(row, strip)
  summary = cell.summarize(marks, strip, grid)

  // Different fingerprints settle it at once. Equal ones could be chance, so they're confirmed.
  (first, end) = grid.columns_touching(strip)
  var stale = List<Slices>.filled(grid.columns, 0), matches = List<Side>()
  for column in first..end {
    stale[column] = changes.stale_slices(column, @inks[column] | summary.inks[column])
  }

  for column in first..end {
    if @fingerprints[column] == summary.fingerprints[column] and stale[column] != 0 {
      matches.push(column)
    }
  }

  for column in update.confirmed(row, matches) { stale[column] = 0 }

  if stale[first..end].all(slices => slices == 0) { return [] }

  canvas.paint(edit pixels, marks, stale, summary.bases, grid, update.assets)
  @fingerprints[first..end].copy_from(summary.fingerprints[first..end])
  @inks[first..end].copy_from(summary.inks[first..end])

  var changed = List<Bounds>()
  changed.reserve(end - first)
  grid.each_part(strip, (column, area) => {
    if stale[column] != 0 { changed.push(area) }
  })

  damage.join_across(changed)
}

// Returns those of `columns` whose lists are the same in both frames. They have to be in order.
fn Update.confirmed(self, row: Side, take columns: List<Side>) -> List<Side> {
  last = @last else return []
  first = columns.first() else return []
  strip = @grid.strip_of(@grid.row_area(row), first, columns[columns.size - 1] + 1)
  (before, after) = (last.marks_in(row, strip), @next.marks_in(row, strip))
  if before == after { return columns }

  (old_cells, new_cells) = (cell.sort(before, strip, @grid), cell.sort(after, strip, @grid))
  columns.filter(column => old_cells[column - first] == new_cells[column - first])
}

// Brings one row of cells up to date.

import ./assets { Assets }
import ./canvas { Canvas }
import ./cell
import ./changes { Changes }
import ./damage
import ./geometry { Bounds, Side }
import ./grid { Grid }
import ./scene { Scene }

// What every row reads as a frame is shown. `last` is none for the first frame.
pub data Update { grid: Grid, assets: read Assets, last: read Scene?, next: read Scene }

// Has the fingerprint of what each cell was painted from. The lists themselves aren't kept, since
// they can be made again from the last frame.
pub type Row { pub readonly fingerprints: List<u64> }

pub fn Row.new(columns: Side) -> Row { Row { fingerprints: List.filled(columns, 0) } }

// Repaints the cells whose lists have changed, and returns them as runs, from left to right.
// `pixels` is this row's part of the buffer.
pub fn Row.repaint(edit self, row: Side, update: Update, edit pixels: [u32]) -> List<Bounds> {
  grid = update.grid
  strip = match update.last {
    some(last) => Changes.in_row(row, last, update.next, grid).strip() else return []
    none => grid.row_area(row)
  }

  marks = update.next.marks_in(row, strip)
  summaries = cell.summarize(marks, strip, grid)

  // Different fingerprints settle it at once. Equal ones could be chance, so they're confirmed.
  (first, _) = grid.columns_touching(strip)
  var matches = List<Side>()
  for at, summary in summaries {
    if replace(edit @fingerprints[first + at], summary.fingerprint) == summary.fingerprint {
      matches.push(first + at)
    }
  }

  var is_changed = List.filled(summaries.size, true)
  for column in update.confirmed(row, matches) { is_changed[column - first] = false }

  canvas = Canvas { grid, top: strip.top, assets: update.assets }
  for index, mark in marks {
    grid.each_part(mark.area, (column, part) => {
      if is_changed[column - first] and index >= summaries[column - first].base {
        canvas.paint(edit pixels, part, mark.paint)
      }
    })
  }

  var changed = List<Bounds>()
  grid.each_part(strip, (column, area) => {
    if is_changed[column - first] { changed.push(area) }
  })

  damage.join_across(changed)
}

// Returns those of `columns` whose lists are the same in both frames. They have to be in order.
fn Update.confirmed(self, row: Side, take columns: List<Side>) -> List<Side> {
  last = @last else return []
  first = columns.first() else return []
  strip = @grid.strip_of(@grid.row_area(row), first, columns[columns.size - 1] + 1)
  (before, after) = (last.marks_in(row, strip), @next.marks_in(row, strip))
  if before == after { return columns }

  (old_cells, new_cells) = (cell.sort(before, strip, @grid), cell.sort(after, strip, @grid))
  columns.filter(column => old_cells[column - first] == new_cells[column - first])
}

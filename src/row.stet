// Brings one row of cells up to date.

import ./assets { Assets }
import ./canvas { Canvas }
import ./cell
import ./changes { Changes }
import ./damage
import ./geometry { Bounds, Side }
import ./grid { Grid, Slices }
import ./scene { Scene }

// What every row reads as a frame is shown. `last` is none for the first frame.
pub data Update { grid: Grid, assets: read Assets, last: read Scene?, next: read Scene }

// What a cell was painted from. Its list isn't kept, since that can be made again from the frame.
pub data Painted { fingerprint: u64 = 0, ink: Slices = 0 }

pub type Row { pub readonly cells: List<Painted> }

pub fn Row.new(columns: Side) -> Row { Row { cells: List.filled(columns, Painted {}) } }

// Repaints the cells whose lists have changed, and returns them as runs, from left to right.
// `pixels` is this row's part of the buffer.
pub fn Row.repaint(edit self, row: Side, update: Update, edit pixels: [u32]) -> List<Bounds> {
  grid = update.grid
  changes = match update.last {
    some(last) => Changes.in_row(row, last, update.next, grid)
    none => Changes.whole_row(row, grid)
  }

  strip = changes.strip() else return []
  marks = update.next.marks_in(row, strip)
  summaries = cell.summarize(marks, strip, grid)

  // Different fingerprints settle it at once. Equal ones could be chance, so they're confirmed.
  (first, _) = grid.columns_touching(strip)
  var stale = List.filled(summaries.size, u32(0)), matches = List<Side>()
  for at, summary in summaries {
    edit painted = @cells[first + at]
    stale[at] = changes.stale_slices(first + at, painted.ink | summary.ink)
    if painted.fingerprint == summary.fingerprint and stale[at] != 0 { matches.push(first + at) }
    painted = Painted { fingerprint: summary.fingerprint, ink: summary.ink }
  }

  for column in update.confirmed(row, matches) { stale[column - first] = 0 }

  canvas = Canvas { grid, top: strip.top, assets: update.assets }
  for index, mark in marks {
    slices = grid.slices_touching(mark.area)
    grid.each_selected(
      mark.area,
      column => if index >= summaries[column - first].base {
        stale[column - first] & slices
      } else {
        0
      },
      area => canvas.paint(edit pixels, area, mark.paint),
    )
  }

  var changed = List<Bounds>()
  changed.reserve(stale.size)
  grid.each_part(strip, (column, area) => {
    if stale[column - first] != 0 { changed.push(area) }
  })

  damage.join_across(changed)
}

// Returns those of `columns` whose lists are the same in both frames. They have to be in order.
fn Update.confirmed(self, row: Side, take columns: List<Side>) -> List<Side> {
  last = @last else return []
  first = columns.first() else return []
  strip = @grid.strip_of(@grid.row_area(row), first, columns[columns.size - 1] + 1)
  (before, after) = (last.marks_in(row, strip), @next.marks_in(row, strip))
  if before == after { return columns }

  (old_cells, new_cells) = (cell.sort(before, strip, @grid), cell.sort(after, strip, @grid))
  columns.filter(column => old_cells[column - first] == new_cells[column - first])
}

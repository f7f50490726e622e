// Brings one row of cells up to date.

part proofs/row

import ./assets { Assets }
import ./canvas { are_bases }
import ./cell { Summary, list_fingerprint }
import ./cell_list { is_inked }
import ./changes { Changes, skipped_cell_is_same, skipped_lines_are_same, whole_row_is_stale }
import ./color { opaque_alpha }
import ./damage { times_covered }
import ./geometry { Bounds, Side }
import ./grid { Grid, Slices }
import ./layout { Layout }
import ./mark { Mark }
import ./scene { Scene, list_redraws_frame }

// What every row reads as a frame is shown. `last` is none for the first frame.
pub data Update { grid: Grid, assets: read Assets, last: read Scene?, next: read Scene }

pub spec fn Update.is_valid(self) -> Bool {
  @next.grid == @grid
    and @next.is_in(@assets)
    and if @last is some(last) {
      last.grid == @grid and last.is_in(@assets) and last.shares_ids_with(@next)
    }
}

pub spec fn Update.changes(self, region: Bounds) -> Bool {
  not (@last is some(last) and last.list_in(region) == @next.list_in(region))
}

pub spec fn Update.old_color(self, x: Int, y: Int) -> u32 {
  if @last is some(last) { last.frame.color_at(x, y) } else { opaque_alpha }
}

// Whether these are pixels of a row, as the last frame draws them.
pub spec fn Update.is_old_row(self, pixels: [u32], row: Int) -> Bool {
  opaque

  every at in 0..pixels.size {
    (x, y) = (@grid.x_of(at), @grid.edge(row) + @grid.y_of(at))
    @grid.whole_row(row).has(x, y) and pixels[at] == @old_color(x, y)
  }
}

pub spec fn Update.is_new_row(self, pixels: [u32], row: Int) -> Bool {
  every at in 0..pixels.size {
    pixels[at] == @next.frame.color_at(@grid.x_of(at), @grid.edge(row) + @grid.y_of(at))
  }
}

// Whether some runs have each pixel of the changed cells in the rows `first..end` once, and no
// other pixel.
pub spec fn Update.is_covered_by(self, runs: [Bounds], first: Int, end: Int) -> Bool {
  damage.are_nonempty(runs) and every x: Int {
    every y: Int {
      is_changed = @grid.screen.has(x, y)
        and first <= @grid.index_of(y) < end
        and @changes(@grid.cell_at(x, y))
      times_covered(runs, x, y) == if is_changed { 1 } else { 0 }
    }
  }
}

// Says what each cell was painted from. The lists aren't kept, since they can be made again from
// the last frame.
pub type Row { pub readonly fingerprints: List<u32>, inks: List<Slices> }

pub spec fn Row.describes(self, shown: Scene, row: Int) -> Bool {
  opaque

  every column in 0..shown.grid.columns {
    list = shown.list_in(shown.grid.cell(column, row))
    @fingerprints.get(column) == list_fingerprint(list)
      and @inks.get(column) is some(ink)
      and is_inked(list, ink, shown.grid)
  }
}

pub spec fn Row.is_old(self, update: Update, row: Int) -> Bool {
  opaque

  if update.last is some(last) { @describes(last, row) }
}

pub fn Row.new(columns: Side) -> Row {
  Row { fingerprints: List.filled(columns, 0), inks: List.filled(columns, 0) }
}

// Repaints the cells whose lists have changed, and returns them as runs, from left to right.
// `pixels` is this row's part of the buffer.
pub simd fn Row.repaint(edit self, row: Side, update: Update, edit pixels: [u32]) -> List<Bounds> {
  proved require update.is_valid(), row < update.grid.rows
  proved require @is_old(update, row), update.is_old_row(pixels, row)
  claim update.is_new_row(pixels, row)
  claim @describes(update.next, row)
  claim update.is_covered_by(result, row, row + 1)

  // Only the changed cells may be written.
  claim before Layout.new(cells, _, writable) {
    cells == update.grid and every column, slices in writable {
      slices == 0 or update.changes(cells.cell(column, row))
    }
  }

  prove if update.last is some(last) { @describes(last, row) }
  grid = update.grid
  changes = match update.last {
    some(last) => Changes.in_row(row, last, update.next, grid)
    none => Changes.whole_row(row, grid)
  }

  proof {
    changes_are_in_strip(changes, update)
    unchanged_row_is_new(update, row, pixels)
  }

  strip = changes.strip() else return []
  marks = update.next.marks_in(row, strip)
  summary = cell.summarize(marks, strip, grid)
  proof marks_give_lists(marks, update.next, strip)
  var stale = @find_stale(row, update, changes, strip, summary)
  @clear_unchanged(row, update, strip, summary, edit stale)

  (first, end) = grid.columns_touching(strip)
  if stale[first..end].all(slices => slices == 0) { return [] }

  proof unfold update.is_old_row(pixels, row)
  prove are_bases(summary.bases, stale, marks, grid)
  canvas.paint(edit pixels, marks, stale, summary.bases, grid, update.assets)
  proof painted_row_is_new(update, row, strip, marks, stale, old pixels, pixels)
  @fingerprints[first..end].copy_from(summary.fingerprints[first..end])
  @inks[first..end].copy_from(summary.inks[first..end])
  damage.join_across(stale_cells(stale, strip, grid))
}

// Returns the slices in each column where a pixel may have changed. A cell may have some even if
// its list is the same, as when a change is hidden.
inline fn Row.find_stale(
  self,
  row: Side,
  update: Update,
  changes: Changes,
  strip: Bounds,
  summary: Summary,
) -> List<Slices> {
  spec grid = update.grid

  proved require update.is_valid(),
    changes.row == row,
    has_changes(changes, update),
    changes.strip() == strip
  proved require if update.last is some(last) { @describes(last, row) }
  proved require is_new_summary(summary, update, row, strip)
  claim result.size == grid.columns
  claim every column, slices in result {
    if slices == 0 {
      not update.changes(grid.cell(column, row))
    } else {
      grid.has_column(strip, column) and has_changed_lines(slices, update, grid.cell(column, row))
    }
  }

  (first, end) = update.grid.columns_touching(strip)
  var stale = List<Slices>.filled(update.grid.columns, 0)
  for column in first..end {
    invariant every at, slices in stale {
      if first <= at < column {
        has_changed_lines(slices, update, grid.cell(at, row))
      } else {
        slices == 0
      }
    }

    proof stale_slices_are_enough(changes, update, column, self, summary.inks[column])
    stale[column] = changes.stale_slices(column, @inks[column] | summary.inks[column])
  }

  proof changes_are_in_strip(changes, update)
  stale
}

// Clears the stale slices of each cell whose list hasn't changed. A different fingerprint shows at
// once that it has. An equal one could be chance, so it's confirmed against the lists.
inline fn Row.clear_unchanged(
  self,
  row: Side,
  update: Update,
  strip: Bounds,
  summary: Summary,
  edit stale: [Slices],
) {
  spec grid = update.grid

  proved require update.is_valid(), row < grid.rows, grid.is_strip(strip)
  proved require if update.last is some(last) { @describes(last, row) }
  proved require is_new_summary(summary, update, row, strip), stale.size == grid.columns
  proved require every column, slices in stale { slices == 0 or grid.has_column(strip, column) }
  claim every column, slices in stale {
    slices == if update.changes(grid.cell(column, row)) { (old stale)[column] } else { 0 }
  }

  (first, end) = update.grid.columns_touching(strip)
  var matches = List<Side>()
  for column in first..end {
    invariant every at in matches {
      matches[0] <= at <= matches[matches.size - 1] and at < column
    }

    invariant every at in first..column {
      stale[at] == 0
        or update.changes(grid.cell(at, row))
        or any matched in matches { matched == at }
    }

    if @fingerprints[column] == summary.fingerprints[column] and stale[column] != 0 {
      matches.push(column)
    }
  }

  unchanged = update.confirmed(row, matches)
  for done, column in unchanged {
    invariant every at in 0..done { stale[unchanged[at]] == 0 }
    invariant every at, slices in stale {
      slices == (old stale)[at] or (slices == 0 and not update.changes(grid.cell(at, row)))
    }

    stale[column] = 0
  }
}

inline fn stale_cells(stale: [Slices], strip: Bounds, grid: Grid) -> List<Bounds> {
  proved require grid.is_strip(strip), stale.size == grid.columns
  claim damage.are_nonempty(result)
  claim every x: Int {
    every y: Int {
      times_covered(result, x, y)
        == if strip.has(x, y) and stale[grid.index_of(x)] != 0 { 1 } else { 0 }
    }
  }

  (first, end) = grid.columns_touching(strip)
  var cells = List<Bounds>()
  cells.reserve(end - first)
  grid.each_part(strip, (column, area) => {
    invariant every x: Int {
      every y: Int {
        times_covered(cells, x, y)
          == if strip.has(x, y) and grid.index_of(x) < column and stale[grid.index_of(x)] != 0 {
            1
          } else {
            0
          }
      }
    }

    if stale[column] != 0 { cells.push(area) }
  })

  cells
}

// Returns those of `columns` whose lists are the same in both frames. They have to be in order.
fn Update.confirmed(self, row: Side, take columns: List<Side>) -> List<Side> {
  proved require @is_valid(), row < @grid.rows
  proved require every column in columns {
    columns[0] <= column <= columns[columns.size - 1] and column < @grid.columns
  }

  claim every column in result {
    column < @grid.columns and not @changes(@grid.cell(column, row))
  }

  claim every column in columns { @changes(@grid.cell(column, row)) or result.has(column) }

  last = @last else return []
  first = columns.first() else return []
  strip = @grid.strip_of(@grid.row_area(row), first, columns[columns.size - 1] + 1)
  (before, after) = (last.marks_in(row, strip), @next.marks_in(row, strip))
  proof {
    marks_give_lists(before, last, strip)
    marks_give_lists(after, @next, strip)
  }

  if before == after { return columns }

  old_lists = cell.build_lists(before, strip, @grid)
  new_lists = cell.build_lists(after, strip, @grid)
  columns.filter(column => old_lists[column - first] == new_lists[column - first])
}

part of row

spec fn has_changes(changes: Changes, update: Update) -> Bool {
  changes.grid == update.grid
    and if update.last is some(last) {
      changes.is_between(last, update.next)
    } else {
      changes.is_whole_row()
    }
}

// Whether a summary is of the next frame's cells in a strip.
spec fn is_new_summary(summary: Summary, update: Update, row: Int, strip: Bounds) -> Bool {
  grid = update.grid
  summary.has_columns(grid) and every column in 0..grid.columns {
    list = update.next.list_in(grid.cell(column, row))
    if grid.has_column(strip, column) {
      summary.fingerprints[column] == list_fingerprint(list)
        and is_inked(list, summary.inks[column], grid)
    }
  }
}

// Whether it's enough to paint these slices of a cell, and they're not empty if it has changed.
spec fn has_changed_lines(slices: Slices, update: Update, area: Bounds) -> Bool {
  opaque

  claim if result and slices == 0 { not update.changes(area) }

  (slices != 0 or not update.changes(area)) and every y in Int(area.top)..Int(area.bottom) {
    every x in Int(area.left)..Int(area.right) {
      update.grid.has_line(slices, y) or not update.changes(Bounds.of_pixel(x, y))
    }
  }
}

pub proof fn part_is_unchanged(update: Update, outer: Bounds, inner: Bounds) {
  require inner.is_part_of(outer), not update.changes(outer)
  claim not update.changes(inner)

  cell_list.list_in_part(update.next.marks(update.next.frame.commands.size), outer, inner)
  if update.last is some(last) {
    cell_list.list_in_part(last.marks(last.frame.commands.size), outer, inner)
  }
}

pub proof fn color_is_unchanged(update: Update, region: Bounds, x: Int, y: Int) {
  require update.is_valid(), region.has(x, y), not update.changes(region)
  claim update.old_color(x, y) == update.next.frame.color_at(x, y)

  list_redraws_frame(update.next, update.assets, region, x, y)

  // The same list gives the last frame's color too.
  if update.last is some(last) { list_redraws_frame(last, update.assets, region, x, y) }
}

proof fn unchanged_row_is_new(update: Update, row: Int, pixels: [u32]) {
  spec grid = update.grid

  require update.is_valid(), 0 <= row < grid.rows, update.is_old_row(pixels, row)

  claim if every column in 0..grid.columns { not update.changes(grid.cell(column, row)) } {
    update.is_new_row(pixels, row)
  }

  prove every at in 0..pixels.size {
    (x, y) = (grid.x_of(at), grid.edge(row) + grid.y_of(at))
    update.changes(grid.cell(grid.index_of(x), row))
      or pixels[at] == update.next.frame.color_at(x, y)
  } by {
    (x, y) = (grid.x_of(at), grid.edge(row) + grid.y_of(at))
    color_is_unchanged(update, grid.cell(grid.index_of(x), row), x, y)
  }
}

proof fn painted_row_is_new(
  update: Update,
  row: Int,
  strip: Bounds,
  marks: [Mark],
  stale: [Slices],
  before: [u32],
  after: [u32],
) {
  spec grid = update.grid

  require update.is_valid(), 0 <= row < grid.rows, update.is_old_row(before, row)
  require cell_list.list_in(marks, strip) == update.next.list_in(strip)
  require stale.size == grid.columns, before.size == after.size
  require every column, slices in stale {
    area = grid.cell(column, row)
    if slices == 0 {
      not update.changes(area)
    } else {
      area.is_part_of(strip) and has_changed_lines(slices, update, area)
    }
  }

  require every at in 0..after.size {
    (x, y) = (grid.x_of(at), grid.edge(row) + grid.y_of(at))
    after[at]
      == if grid.has_line(stale[grid.index_of(x)], y) {
        cell_list.color_of(marks, update.assets, x, y)
      } else {
        before[at]
      }
  }

  claim update.is_new_row(after, row)

  prove every at in 0..after.size {
    after[at] == update.next.frame.color_at(grid.x_of(at), grid.edge(row) + grid.y_of(at))
  } by {
    (x, y) = (grid.x_of(at), grid.edge(row) + grid.y_of(at))
    (area, slices) = (grid.cell(grid.index_of(x), row), stale[grid.index_of(x)])
    prove area.has(x, y)
    if slices == 0 {
      // The whole cell was skipped.
      color_is_unchanged(update, area, x, y)
    } else {
      if grid.has_line(slices, y) {
        cell_list.list_has_colors(marks, strip, update.assets, x, y)
        list_redraws_frame(update.next, update.assets, strip, x, y)
      } else {
        color_is_unchanged(update, Bounds.of_pixel(x, y), x, y)
      }
    }
  }
}

proof fn changes_are_in_strip(changes: Changes, update: Update) {
  require has_changes(changes, update)
  claim every column in 0..update.grid.columns {
    changes.includes(column) or not update.changes(update.grid.cell(column, changes.row))
  } by {
    if update.last is some(last) { skipped_cell_is_same(changes, last, update.next, column) }
  }
}

proof fn marks_give_lists(marks: [Mark], shown: Scene, strip: Bounds) {
  require cell_list.list_in(marks, strip) == shown.list_in(strip)
  claim every region: Bounds {
    if region.is_part_of(strip) { cell_list.list_in(marks, region) == shown.list_in(region) }
  } by {
    cell_list.list_in_part(marks, strip, region)
    cell_list.list_in_part(shown.marks(shown.frame.commands.size), strip, region)
  }
}

proof fn stale_slices_are_enough(
  changes: Changes,
  update: Update,
  column: Int,
  before: Row,
  new_ink: Slices,
) {
  spec grid = update.grid
  spec area = grid.cell(column, changes.row)

  require update.is_valid(), has_changes(changes, update), 0 <= column < grid.columns
  require is_inked(update.next.list_in(area), new_ink, grid)
  require if update.last is some(last) { before.describes(last, changes.row) }

  claim if before.inks.get(column) is some(old_ink) {
    has_changed_lines(changes.stale_slices(column, old_ink | new_ink), update, area)
  }

  if before.inks.get(column) is some(old_ink) {
    ink = old_ink | new_ink
    stale = changes.stale_slices(column, ink)
    if update.last is some(last) {
      prove is_inked(last.list_in(area), old_ink, grid)
      prove is_inked(last.list_in(area), ink, grid), is_inked(update.next.list_in(area), ink, grid)
      if stale == 0 {
        skipped_lines_are_same(changes, last, update.next, column, ink, area)
      }

      prove every y in Int(area.top)..Int(area.bottom) {
        every x in Int(area.left)..Int(area.right) {
          grid.has_line(stale, y) or not update.changes(Bounds.of_pixel(x, y))
        }
      } by {
        skipped_lines_are_same(changes, last, update.next, column, ink, Bounds.of_pixel(x, y))
      }
    } else {
      whole_row_is_stale(changes, column, ink)
      prove grid.has_line(stale, area.top)
    }
  }
}

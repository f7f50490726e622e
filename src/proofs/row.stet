part of row

spec fn has_changes(changes: Changes, update: Update) -> Bool {
  changes.grid == update.grid
    and if update.last is some(last) {
      changes.is_between(last, update.next)
    } else {
      changes.is_whole_row()
    }
}

// Whether it's enough to paint these slices of a cell, and they're not empty if it has changed.
spec fn has_changed_lines(slices: Slices, update: Update, area: Bounds) -> Bool {
  opaque

  claim if result and slices == 0 { not update.changes(area) }

  (slices != 0 or not update.changes(area)) and every y in Int(area.top)..Int(area.bottom) {
    every x in Int(area.left)..Int(area.right) {
      update.grid.has_line(slices, y) or not update.changes(Bounds.of_pixel(x, y))
    }
  }
}

pub proof fn part_is_unchanged(update: Update, outer: Bounds, inner: Bounds) {
  require inner.is_part_of(outer), not update.changes(outer)
  claim not update.changes(inner)

  cell_list.list_in_part(update.next.marks(update.next.frame.commands.size), outer, inner)
  if update.last is some(last) {
    cell_list.list_in_part(last.marks(last.frame.commands.size), outer, inner)
  }
}

proof fn changes_are_in_strip(changes: Changes, update: Update) {
  require has_changes(changes, update)
  claim every column in 0..update.grid.columns {
    changes.includes(column) or not update.changes(update.grid.cell(column, changes.row))
  } by {
    if update.last is some(last) { skipped_cell_is_same(changes, last, update.next, column) }
  }
}

proof fn marks_give_lists(marks: [Mark], shown: Scene, strip: Bounds) {
  require cell_list.list_in(marks, strip) == shown.list_in(strip)
  claim every region: Bounds {
    if region.is_part_of(strip) { cell_list.list_in(marks, region) == shown.list_in(region) }
  } by {
    cell_list.list_in_part(marks, strip, region)
    cell_list.list_in_part(shown.marks(shown.frame.commands.size), strip, region)
  }
}

proof fn stale_slices_are_enough(
  changes: Changes,
  update: Update,
  column: Int,
  before: Row,
  new_ink: Slices,
) {
  spec grid = update.grid
  spec area = grid.cell(column, changes.row)

  require update.is_valid(), has_changes(changes, update), 0 <= column < grid.columns
  require is_inked(update.next.list_in(area), new_ink, grid)
  require if update.last is some(last) { before.describes(last, changes.row) }

  claim if before.inks.get(column) is some(old_ink) {
    has_changed_lines(changes.stale_slices(column, old_ink | new_ink), update, area)
  }

  if before.inks.get(column) is some(old_ink) {
    ink = old_ink | new_ink
    stale = changes.stale_slices(column, ink)
    if update.last is some(last) {
      prove is_inked(last.list_in(area), old_ink, grid)
      prove is_inked(last.list_in(area), ink, grid), is_inked(update.next.list_in(area), ink, grid)
      if stale == 0 {
        skipped_lines_are_same(changes, last, update.next, column, ink, area)
      }

      prove every y in Int(area.top)..Int(area.bottom) {
        every x in Int(area.left)..Int(area.right) {
          grid.has_line(stale, y) or not update.changes(Bounds.of_pixel(x, y))
        }
      } by {
        skipped_lines_are_same(changes, last, update.next, column, ink, Bounds.of_pixel(x, y))
      }
    } else {
      whole_row_is_stale(changes, column, ink)
      prove grid.has_line(stale, area.top)
    }
  }
}

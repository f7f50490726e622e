part of screen

// Whether the rows describe the last frame, and those that are skipped have nothing to repaint.
spec fn are_ready(rows: [Row], update: Update, is_changed: [Bool]) -> Bool {
  rows.size == update.grid.rows and is_changed.size == rows.size and every index, row in rows {
    (if update.last is some(last) { row.describes(last, index) })
      and (is_changed[index]
        or (row.describes(update.next, index) and update.is_covered_by([], index, index + 1)))
  }
}

proof fn skipped_rows_are_current(update: Update, rows: [Row], is_changed: [Bool]) {
  spec grid = update.grid

  require update.is_valid(), rows.size == grid.rows, is_changed.size == grid.rows
  require if update.last is some(last) {
    every index, row in rows { row.describes(last, index) }
  }

  require every index, flag in is_changed {
    flag or grid.columns == 0 or not update.changes(grid.whole_row(index))
  }

  claim are_ready(rows, update, is_changed)
  claim is_changed.has(true) or update.is_covered_by([], 0, grid.rows)

  prove every index, flag in is_changed {
    every column in 0..grid.columns { flag or not update.changes(grid.cell(column, index)) }
  } by {
    part_is_unchanged(update, grid.whole_row(index), grid.cell(column, index))
  }
}

proof fn rows_are_joined(update: Update, runs_by_row: [List<Bounds>]) {
  require every index, runs in runs_by_row { update.is_covered_by(runs, index, index + 1) }
  claim update.is_covered_by(runs_by_row.flat_map(runs => runs), 0, runs_by_row.size)

  if runs_by_row.size > 0 { rows_are_joined(update, runs_by_row[..runs_by_row.size - 1]) }
}

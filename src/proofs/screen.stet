part of screen

// Whether the rows describe the last frame, and those that are skipped have nothing to repaint.
spec fn are_ready(rows: [Row], update: Update, is_changed: [Bool]) -> Bool {
  rows.size == update.grid.rows and is_changed.size == rows.size and every index, row in rows {
    (if update.last is some(last) { row.describes(last, index) })
      and (is_changed[index]
        or (can_skip(index, update)
          and row.describes(update.next, index)
          and update.is_covered_by([], index, index + 1)))
  }
}

proof fn skipped_rows_are_current(update: Update, rows: [Row], is_changed: [Bool]) {
  spec grid = update.grid

  require update.is_valid(), rows.size == grid.rows, is_changed.size == grid.rows
  require if update.last is some(last) {
    every index, row in rows { row.describes(last, index) }
  }

  require every index, flag in is_changed {
    flag or grid.columns == 0 or not update.changes(grid.whole_row(index))
  }

  claim are_ready(rows, update, is_changed)
  claim is_changed.has(true) or update.is_covered_by([], 0, grid.rows)

  prove every index, flag in is_changed {
    every column in 0..grid.columns { flag or not update.changes(grid.cell(column, index)) }
  } by {
    part_is_unchanged(update, grid.whole_row(index), grid.cell(column, index))
  }
}

spec fn can_skip(row: Int, update: Update) -> Bool {
  update.grid.columns == 0 or not update.changes(update.grid.whole_row(row))
}

// Whether the buffer shows the new frame above a row, and the old one from there down.
spec fn is_done_above(row: Int, buffer: [u32], update: Update) -> Bool {
  grid = update.grid
  buffer.size == grid.screen.right * grid.screen.bottom and every at in 0..buffer.size {
    (x, y) = (grid.x_of(at), grid.y_of(at))
    buffer[at]
      == if y < grid.edge(row) or row == grid.rows {
        update.next.frame.color_at(x, y)
      } else {
        update.old_color(x, y)
      }
  }
}

proof fn row_comes_next(row: Int, buffer: [u32], update: Update) {
  spec grid = update.grid
  spec (start, end) = (grid.start_of(row), min(grid.start_of(row + 1), buffer.size))

  require update.is_valid(), 0 <= row < grid.rows, is_done_above(row, buffer, update)

  claim start == row * grid.pixels_per_row(),
    start <= end,
    end == min(start + grid.pixels_per_row(), buffer.size)
  claim every at in 0..buffer.size {
    y = grid.y_of(at)
    y < grid.screen.bottom
      and (at < start) == (y < grid.edge(row))
      and (at < end) == (y < grid.edge(row + 1))
  }

  claim if can_skip(row, update) { is_done_above(row + 1, buffer, update) }

  chunk_is_row(grid, row)
  if can_skip(row, update) {
    prove every at in start..end {
      buffer[at] == update.next.frame.color_at(grid.x_of(at), grid.y_of(at))
    } by {
      color_is_unchanged(update, grid.whole_row(row), grid.x_of(at), grid.y_of(at))
    }
  }
}

proof fn nothing_to_paint(rows: Int, buffer: [u32], update: Update) {
  require update.is_valid(), 0 <= rows <= update.grid.rows, is_done_above(0, buffer, update)
  require every row in 0..rows { can_skip(row, update) }
  claim is_done_above(rows, buffer, update)

  if rows > 0 {
    nothing_to_paint(rows - 1, buffer, update)
    row_comes_next(rows - 1, buffer, update)
  }
}

proof fn rows_are_joined(update: Update, runs_by_row: [List<Bounds>]) {
  require every index, runs in runs_by_row { update.is_covered_by(runs, index, index + 1) }
  claim update.is_covered_by(runs_by_row.flat_map(runs => runs), 0, runs_by_row.size)

  if runs_by_row.size > 0 { rows_are_joined(update, runs_by_row[..runs_by_row.size - 1]) }
}

proof fn changed_pixels_are_in_changed_cells(update: Update) {
  spec grid = update.grid

  require update.is_valid()

  claim every at in 0..grid.screen.right * grid.screen.bottom {
    (x, y) = (grid.x_of(at), grid.y_of(at))
    grid.screen.has(x, y)
      and (update.changes(grid.cell_at(x, y))
        or update.old_color(x, y) == update.next.frame.color_at(x, y))
  } by {
    (x, y) = (grid.x_of(at), grid.y_of(at))
    color_is_unchanged(update, grid.cell_at(x, y), x, y)
  }
}

proof fn hidden_changes_are_ignored(update: Update) {
  require update.is_valid()
  claim every cell: Bounds {
    if update.last is some(last)
        and unhidden(last.frame.drawings(), cell) == unhidden(update.next.frame.drawings(), cell) {
      not update.changes(cell)
    }
  } by {
    if update.last is some(last) {
      same_drawings_same_list(
        last, last.frame.commands.size, update.next, update.next.frame.commands.size, cell,
      )
    }
  }
}

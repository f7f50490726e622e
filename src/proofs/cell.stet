part of cell

// What one more mark should do to one column of a summary.
spec fn adds_mark(
  mark: Mark,
  strip: Bounds,
  column: Int,
  grid: Grid,
  before: Summary,
  after: Summary,
) -> Bool {
  require 0 <= column < grid.columns, before.has_columns(grid), after.has_columns(grid)

  is_hidden = hides(mark, grid.cell_in(strip, column))
  is_touched = grid.has_column(mark.area, column)
  beneath = if is_hidden { 0 } else { before.fingerprints[column] }
  with_mark = add_part(beneath, look_of(mark), grid.sides_in(column, mark.area))
  has_ink = if mark.paint is :glyph(_) and is_touched {
    after.inks[column] == (before.inks[column] | grid.slices_touching(mark.area))
  } else {
    is_hidden or after.inks[column] == before.inks[column]
  }

  has_ink
    and after.fingerprints[column]
      == if is_touched { with_mark } else { before.fingerprints[column] }
}

proof fn summarize_mark(
  marks: [Mark],
  index: Int,
  strip: Bounds,
  grid: Grid,
  before: Summary,
  after: Summary,
) {
  require 0 <= index < marks.size, grid.is_strip(strip), marks[index].area.is_part_of(strip)
  require before.has_columns(grid),
    after.has_columns(grid),
    before.is_of(marks[..index], strip, grid)
  require every column in 0..grid.columns {
    if grid.has_column(strip, column) {
      adds_mark(marks[index], strip, column, grid, before, after)
    }
  }

  require every column, base in after.bases {
    base
      == if hides(marks[index], grid.cell_in(strip, column)) { index } else { before.bases[column] }
  }

  claim every column in 0..grid.columns {
    if grid.has_column(strip, column) {
      after.describes(marks[..index + 1], column, grid.cell_in(strip, column), grid)
    }
  } by {
    summarize_column(marks, index, strip, column, grid, before, after)
  }
}

proof fn summarize_column(
  marks: [Mark],
  index: Int,
  strip: Bounds,
  column: Int,
  grid: Grid,
  before: Summary,
  after: Summary,
) {
  require 0 <= index < marks.size, grid.is_strip(strip), grid.has_column(strip, column)

  spec mark = marks[index]
  spec cell = grid.cell_in(strip, column)

  require mark.area.is_part_of(strip), before.has_columns(grid), after.has_columns(grid)
  require before.describes(marks[..index], column, cell, grid)
  require adds_mark(mark, strip, column, grid, before, after)
  require after.bases[column] == if hides(mark, cell) { index } else { before.bases[column] }

  claim after.describes(marks[..index + 1], column, cell, grid)

  prove marks[..index + 1][..index] == marks[..index]
  prove grid.has_column(mark.area, column) == mark.area.overlaps(cell)
  unfold list_in(marks[..index + 1], cell)
  unfold before.describes(marks[..index], column, cell, grid)
  prove is_inked(list_in(marks[..index + 1], cell), after.inks[column], grid)
  prove after.fingerprints[column] == list_fingerprint(list_in(marks[..index + 1], cell))
}

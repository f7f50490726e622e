part of cell

// What one more mark does to one column's summary.
proof fn summarize_mark(
  marks: [Mark],
  index: Int,
  strip: Bounds,
  column: Int,
  grid: Grid,
  before: Summary,
  after: Summary,
) {
  require 0 <= index < marks.size, grid.is_strip(strip), grid.has_column(strip, column)

  spec mark = marks[index]
  spec cell = grid.cell_in(strip, column)

  require mark.area.is_part_of(strip), before.has_columns(grid), after.has_columns(grid)
  require before.describes(marks[..index], column, cell, grid)
  require after.fingerprints[column]
    == if grid.has_column(mark.area, column) {
      add_part(
        if hides(mark, cell) { 0 } else { before.fingerprints[column] },
        look_of(mark),
        grid.sides_in(column, mark.area),
      )
    } else {
      before.fingerprints[column]
    }

  require after.bases[column] == if hides(mark, cell) { index } else { before.bases[column] }
  require if mark.paint is :glyph(_) and grid.has_column(mark.area, column) {
    after.inks[column] == (before.inks[column] | grid.slices_touching(mark.area))
  } else {
    hides(mark, cell) or after.inks[column] == before.inks[column]
  }

  claim after.describes(marks[..index + 1], column, cell, grid)

  prove marks[..index + 1][..index] == marks[..index]
  prove grid.has_column(mark.area, column) == mark.area.overlaps(cell)
  unfold list_in(marks[..index + 1], cell)
  unfold before.describes(marks[..index], column, cell, grid)
  prove is_inked(list_in(marks[..index + 1], cell), after.inks[column], grid)
  prove after.fingerprints[column] == list_fingerprint(list_in(marks[..index + 1], cell))
}

// Sorts marks into the cells of a strip, which is some neighboring cells in one row.

import ./fingerprint { combine }
import ./geometry { Bounds }
import ./grid { Grid, Slices }
import ./mark { Mark }

// What's needed to compare and paint a cell, without building its list.
pub data Summary {
  fingerprint: u64 = 0,
  // The index of the mark that the list starts with, which is the last that hides the whole cell.
  base: Size = 0,
  // The slices that the list's glyphs touch.
  ink: Slices = 0,
}

pub fn summarize(marks: [Mark], strip: Bounds, grid: Grid) -> List<Summary> {
  (first, end) = grid.columns_touching(strip)
  var summaries = List.filled(end - first, Summary {})
  for index, mark in marks {
    (look, is_opaque) = (mark.paint.fingerprint(), mark.paint.is_opaque())
    ink = if mark.paint is :glyph(_) { grid.slices_touching(mark.area) } else { 0 }
    grid.each_part(mark.area, (column, part) => {
      edit summary = summaries[column - first]
      if is_opaque and part == grid.strip_of(strip, column, column + 1) {
        summary = Summary { base: index }
      }

      summary.fingerprint = combine(combine(summary.fingerprint, part.packed()), look)
      summary.ink |= ink
    })
  }

  summaries
}

// One cell's list, in the order that it's painted.
pub data Cell { marks: List<Mark> = [] }

pub fn sort(marks: [Mark], strip: Bounds, grid: Grid) -> List<Cell> {
  (first, end) = grid.columns_touching(strip)
  var cells = List.filled(end - first, Cell {})
  for mark in marks {
    grid.each_part(mark.area, (column, area) => {
      cells[column - first].add(Mark { ..mark, area }, grid.strip_of(strip, column, column + 1))
    })
  }

  cells
}

// Adds a mark on top. If it hides the whole cell, the marks beneath it are forgotten, so that
// changes to them aren't noticed.
inline fn Cell.add(edit self, mark: Mark, cell_area: Bounds) {
  spec hides_cell = mark.area == cell_area and mark.paint.is_opaque()

  tested claim @marks == if hides_cell { [mark] } else { old @marks + [mark] }

  if mark.paint.is_opaque() and mark.area == cell_area { @marks.clear() }
  @marks.push(mark)
}

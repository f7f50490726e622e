// Sorts marks into the cells of a strip, which is some neighboring cells in one row.

import ./fingerprint { combine, pair }
import ./geometry { Bounds }
import ./grid { Grid, Slices }
import ./mark { Mark }

// What's needed to compare and paint cells, without building their lists. Each list here has an
// item for each column of the screen.
pub data Summary {
  fingerprints: List<u32>,
  // The index of the mark that the list starts with, which is the last that hides the whole cell.
  bases: List<u32>,
  // The slices that the list's glyphs touch.
  inks: List<Slices>,
}

pub simd fn summarize(marks: [Mark], strip: Bounds, grid: Grid) -> Summary {
  var fingerprints = List.filled(grid.columns, u32(0))
  var bases = List.filled(grid.columns, u32(0)), inks = List.filled(grid.columns, u32(0))
  for index, mark in marks {
    area = mark.area
    (first, end) = grid.columns_touching(area)
    look = u32(combine(mark.paint.fingerprint(), pair(area.top, area.bottom)) >> 32)
    if mark.paint is :glyph(_) {
      slices = grid.slices_touching(area)
      var column = first
      loop {
        fingerprints[column] = add_part(fingerprints[column], look, grid.sides_in(column, area))
        inks[column] |= slices
        column += 1
        if column >= end { break }
      }

      continue
    }

    if mark.paint.is_opaque() and area.top == strip.top and area.bottom == strip.bottom {
      (first_hidden, end_hidden) = grid.columns_touching(grid.whole_slices_in(area))
      base = u32(index)
      for column in first_hidden..end_hidden {
        (fingerprints[column], bases[column], inks[column]) = (0, base, 0)
      }
    }

    for column in first..end {
      fingerprints[column] = add_part(fingerprints[column], look, grid.sides_in(column, area))
    }
  }

  Summary { fingerprints, bases, inks }
}

// A cell's fingerprint has 32 bits, so that a wide mark can be added to many cells at once.
inline fn add_part(fingerprint: u32, look: u32, sides: u32) -> u32 {
  (fingerprint.rotate_left(13) ^ look ^ sides) *% 0x9e37_79b1
}

// One cell's list, in the order that it's painted.
pub data Cell { marks: List<Mark> = [] }

pub fn sort(marks: [Mark], strip: Bounds, grid: Grid) -> List<Cell> {
  (first, end) = grid.columns_touching(strip)
  var cells = List.filled(end - first, Cell {})
  for mark in marks {
    grid.each_part(mark.area, (column, area) => {
      cells[column - first].add(Mark { ..mark, area }, grid.strip_of(strip, column, column + 1))
    })
  }

  cells
}

// Adds a mark on top. If it hides the whole cell, the marks beneath it are forgotten, so that
// changes to them aren't noticed.
inline fn Cell.add(edit self, mark: Mark, cell_area: Bounds) {
  spec hides_cell = mark.area == cell_area and mark.paint.is_opaque()

  claim @marks == if hides_cell { [mark] } else { old @marks + [mark] }

  if mark.paint.is_opaque() and mark.area == cell_area { @marks.clear() }
  @marks.push(mark)
}

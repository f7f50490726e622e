// Fingerprints the lists of the cells in a strip, which is some neighboring cells in one row. The
// lists themselves are only built to confirm a fingerprint that hasn't changed.

part proofs/cell

import ./cell_list { hides, is_inked, list_in, part_in }
import ./fingerprint { combine, pair }
import ./geometry { Bounds }
import ./grid { Grid, Slices, has_slice }
import ./mark { Mark }

// What's needed to compare and paint cells, without building their lists. Each list here has an
// item for each column of the screen.
pub data Summary {
  fingerprints: List<u32>,
  // The index of the mark that the list starts with, which is the last that hides the whole cell.
  bases: List<u32>,
  // The slices that the list's glyphs touch.
  inks: List<Slices>,
}

pub spec fn Summary.has_columns(self, grid: Grid) -> Bool {
  @fingerprints.size == grid.columns and @bases.size == grid.columns and @inks.size == grid.columns
}

pub spec fn Summary.is_of(self, marks: [Mark], strip: Bounds, grid: Grid) -> Bool {
  every column in 0..grid.columns {
    if grid.has_column(strip, column) {
      @describes(marks, column, grid.cell_in(strip, column), grid)
    }
  }
}

// Whether a column's items agree with the list that `marks` gives its cell.
pub spec fn Summary.describes(self, marks: [Mark], column: Int, cell: Bounds, grid: Grid) -> Bool {
  opaque

  list = list_in(marks, cell)
  @fingerprints.get(column) == list_fingerprint(list)
    and (@inks.get(column) is some(ink) and is_inked(list, ink, grid))
    and @bases.get(column) is some(base)
    and (base == 0 or (base < marks.size and hides(marks[base], cell)))
}

pub spec fn list_fingerprint(list: [Mark]) -> u32 {
  top = list.last() else return 0
  with_part(list_fingerprint(list[..list.size - 1]), top)
}

spec fn with_part(fingerprint: u32, part: Mark) -> u32 {
  add_part(fingerprint, look_of(part), u32(part.area.left + 65_536 * Int(part.area.right)))
}

pub simd fn summarize(marks: [Mark], strip: Bounds, grid: Grid) -> Summary {
  proved require grid.is_strip(strip), every mark in marks { mark.area.is_part_of(strip) }
  claim result.has_columns(grid), result.is_of(marks, strip, grid)

  var fingerprints = List.filled(grid.columns, u32(0))
  var bases = List.filled(grid.columns, u32(0)), inks = List.filled(grid.columns, u32(0))
  for index, mark in marks {
    invariant Summary { fingerprints, bases, inks }.is_of(marks[..index], strip, grid)

    area = mark.area
    (first, end) = grid.columns_touching(area)
    look = look_of(mark)
    spec before = Summary { fingerprints, bases, inks }
    if mark.paint is :glyph(_) {
      slices = grid.slices_touching(area)
      var column = first
      loop {
        invariant first <= column < end
        invariant every at in 0..grid.columns {
          if first <= at < column {
            fingerprints[at] == add_part(before.fingerprints[at], look, grid.sides_in(at, area))
              and inks[at] == (before.inks[at] | slices)
          } else {
            fingerprints[at] == before.fingerprints[at] and inks[at] == before.inks[at]
          }
        }

        fingerprints[column] = add_part(fingerprints[column], look, grid.sides_in(column, area))
        inks[column] |= slices
        column += 1
        if column >= end { break }
      }

      spec after = Summary { fingerprints, bases, inks }
      proof summarize_mark(marks, index, strip, grid, before, after)

      continue
    }

    if mark.paint.is_opaque() and area.top == strip.top and area.bottom == strip.bottom {
      (first_hidden, end_hidden) = grid.columns_touching(grid.whole_slices_in(area))
      base = u32(index)
      for column in first_hidden..end_hidden {
        (fingerprints[column], bases[column], inks[column]) = (0, base, 0)
      }
    }

    prove every at in 0..grid.columns {
      if hides(mark, grid.cell_in(strip, at)) {
        fingerprints[at] == 0 and bases[at] == index
      } else {
        fingerprints[at] == before.fingerprints[at]
          and bases[at] == before.bases[at]
          and inks[at] == before.inks[at]
      }
    }

    for column in first..end {
      fingerprints[column] = add_part(fingerprints[column], look, grid.sides_in(column, area))
    }

    spec after = Summary { fingerprints, bases, inks }
    proof summarize_mark(marks, index, strip, grid, before, after)
  }

  Summary { fingerprints, bases, inks }
}

// Hashes what a mark's parts have in common, which is all but their sides.
inline fn look_of(mark: Mark) -> u32 {
  u32(combine(mark.paint.fingerprint(), pair(mark.area.top, mark.area.bottom)) >> 32)
}

// A cell's fingerprint has 32 bits, so that a wide mark can be added to many cells at once.
inline fn add_part(fingerprint: u32, look: u32, sides: u32) -> u32 {
  (fingerprint.rotate_left(13) ^ look ^ sides) *% 0x9e37_79b1
}

// Returns the list of each of a strip's cells, from left to right. This is much slower than
// `summarize`, so it's only for the cells whose fingerprints can't tell whether they've changed.
pub fn build_lists(marks: [Mark], strip: Bounds, grid: Grid) -> List<List<Mark>> {
  proved require grid.is_strip(strip), every mark in marks { mark.area.is_part_of(strip) }
  claim every at, list in result {
    list == list_in(marks, grid.cell_in(strip, grid.index_of(strip.left) + at))
  }

  (first, end) = grid.columns_touching(strip)
  var lists = List.filled(end - first, List<Mark>())
  for index, mark in marks {
    invariant every at in first..end {
      lists[at - first] == list_in(marks[..index], grid.cell_in(strip, at))
    }

    prove marks[..index + 1][..index] == marks[..index]
    grid.each_part(mark.area, (column, area) => {
      invariant every at in first..end {
        lists[at - first]
          == if at < column {
            list_in(marks[..index + 1], grid.cell_in(strip, at))
          } else {
            list_in(marks[..index], grid.cell_in(strip, at))
          }
      }

      cell_area = grid.strip_of(strip, column, column + 1)
      add_to_list(edit lists[column - first], Mark { ..mark, area }, cell_area)
      prove cell_area == grid.cell_in(strip, column)
      prove lists[column - first] == list_in(marks[..index + 1], cell_area)
    })
  }

  lists
}

// Adds a mark on top. If it hides the whole cell, the marks beneath it are forgotten, so that
// changes to them aren't noticed.
inline fn add_to_list(edit list: List<Mark>, mark: Mark, cell_area: Bounds) {
  spec hides_cell = mark.area == cell_area and mark.paint.is_opaque()

  claim list == if hides_cell { [mark] } else { old list + [mark] }

  if mark.paint.is_opaque() and mark.area == cell_area { list.clear() }
  list.push(mark)
}

// Fingerprints the lists of the cells in a strip, which is some neighboring cells in one row. The
// lists themselves are only built to confirm a fingerprint that hasn't changed.

part proofs/cell

import ./cell_list { hides, is_inked, list_in, part_in }
import ./fingerprint { combine, pair }
import ./geometry { Bounds }
import ./grid { Grid, Slices, has_slice }
import ./mark { Mark }

// What's needed to compare and paint cells, without building their lists. Each list here has an
// item for each column of the screen.
pub data Summary {
  fingerprints: List<u32>,
  // The index of the mark that the list starts with, which is the last that hides the whole cell.
  bases: List<u32>,
  // The slices that the list's glyphs touch.
  inks: List<Slices>,
}

pub spec fn Summary.has_columns(self, grid: Grid) -> Bool {
  @fingerprints.size == grid.columns and @bases.size == grid.columns and @inks.size == grid.columns
}

pub spec fn Summary.is_of(self, marks: [Mark], strip: Bounds, grid: Grid) -> Bool {
  every column in 0..grid.columns {
    if grid.has_column(strip, column) {
      @describes(marks, column, grid.cell_in(strip, column), grid)
    }
  }
}

// Whether a column's items agree with the list that `marks` gives its cell.
pub spec fn Summary.describes(self, marks: [Mark], column: Int, cell: Bounds, grid: Grid) -> Bool {
  opaque

  list = list_in(marks, cell)
  @fingerprints.get(column) == list_fingerprint(list)
    and (@inks.get(column) is some(ink) and is_inked(list, ink, grid))
    and @bases.get(column) is some(base)
    and (base == 0 or (base < marks.size and hides(marks[base], cell)))
}

pub spec fn list_fingerprint(list: [Mark]) -> u32 {
  top = list.last() else return 0
  with_part(list_fingerprint(list[..list.size - 1]), top)
}

spec fn with_part(fingerprint: u32, part: Mark) -> u32 {
  add_part(fingerprint, look_of(part), u32(part.area.left + 65_536 * Int(part.area.right)))
}

pub simd fn summarize(marks: [Mark], strip: Bounds, grid: Grid) -> Summary {
  proved require grid.is_strip(strip), every mark in marks { mark.area.is_part_of(strip) }
  claim result.has_columns(grid), result.is_of(marks, strip, grid)

  var summary = Summary {
    fingerprints: List.filled(grid.columns, 0),
    bases: List.filled(grid.columns, 0),
    inks: List.filled(grid.columns, 0),
  }

  for index, mark in marks {
    invariant summary.has_columns(grid), summary.is_of(marks[..index], strip, grid)

    spec before = summary
    if mark.paint is :glyph(_) {
      summary.add_glyph(mark, grid)

      // Without this step, the lemma below takes a long search.
      prove every column in 0..grid.columns {
        adds_mark(mark, strip, column, grid, before, summary)
      }
    } else {
      summary.restart_hidden_cells(mark, index, strip, grid)
      summary.add_fill_or_image(mark, grid)
    }

    proof summarize_mark(marks, index, strip, grid, before, summary)
  }

  summary
}

// Adds a glyph to the cells that it touches, and notes the slices that it inks.
inline fn Summary.add_glyph(edit self, mark: Mark, grid: Grid) {
  proved require @has_columns(grid), mark.area.is_part_of(grid.screen)

  area = mark.area
  (first, end) = grid.columns_touching(area)
  look = look_of(mark)
  slices = grid.slices_touching(area)

  // A `for` would be turned into vector code, and a glyph usually touches just one or two cells, so
  // that would never repay the cost of starting it. There's always at least one.
  var column = first
  loop {
    invariant first <= column < end
    invariant every at in 0..grid.columns {
      if first <= at < column {
        @fingerprints[at] == add_part((old @fingerprints)[at], look, grid.sides_in(at, area))
          and @inks[at] == ((old @inks)[at] | slices)
      } else {
        @fingerprints[at] == (old @fingerprints)[at] and @inks[at] == (old @inks)[at]
      }
    }

    @fingerprints[column] = add_part(@fingerprints[column], look, grid.sides_in(column, area))
    @inks[column] |= slices
    column += 1
    if column >= end { break }
  }
}

// Empties the list of each cell that the mark at `index` hides, so that it starts from that mark.
inline fn Summary.restart_hidden_cells(
  edit self,
  mark: Mark,
  index: Size,
  strip: Bounds,
  grid: Grid,
) {
  proved require @has_columns(grid), grid.is_strip(strip), mark.area.is_part_of(strip)
  claim every at in 0..grid.columns {
    if hides(mark, grid.cell_in(strip, at)) {
      @fingerprints[at] == 0 and @bases[at] == index
    } else {
      @fingerprints[at] == (old @fingerprints)[at]
        and @bases[at] == (old @bases)[at]
        and @inks[at] == (old @inks)[at]
    }
  }

  area = mark.area
  if mark.paint.is_opaque() and area.top == strip.top and area.bottom == strip.bottom {
    (first, end) = grid.columns_touching(grid.whole_slices_in(area))
    base = u32(index)
    for column in first..end {
      (@fingerprints[column], @bases[column], @inks[column]) = (0, base, 0)
    }
  }
}

// A fill or an image may be as wide as the screen, and this loop adds it to many cells at once.
inline fn Summary.add_fill_or_image(edit self, mark: Mark, grid: Grid) {
  (first, end) = grid.columns_touching(mark.area)
  look = look_of(mark)
  for column in first..end {
    @fingerprints[column] = add_part(@fingerprints[column], look, grid.sides_in(column, mark.area))
  }
}

// Hashes what a mark's parts have in common, which is all but their sides.
inline fn look_of(mark: Mark) -> u32 {
  u32(combine(mark.paint.fingerprint(), pair(mark.area.top, mark.area.bottom)) >> 32)
}

// A cell's fingerprint has 32 bits, so that a wide mark can be added to many cells at once.
inline fn add_part(fingerprint: u32, look: u32, sides: u32) -> u32 {
  (fingerprint.rotate_left(13) ^ look ^ sides) *% 0x9e37_79b1
}

// Returns the list of each of a strip's cells, from left to right. This is much slower than
// `summarize`, so it's only for the cells whose fingerprints can't tell whether they've changed.
pub fn build_lists(marks: [Mark], strip: Bounds, grid: Grid) -> List<List<Mark>> {
  proved require grid.is_strip(strip), every mark in marks { mark.area.is_part_of(strip) }
  claim every at, list in result {
    list == list_in(marks, grid.cell_in(strip, grid.index_of(strip.left) + at))
  }

  (first, end) = grid.columns_touching(strip)
  var lists = List.filled(end - first, List<Mark>())
  for index, mark in marks {
    invariant every at in first..end {
      lists[at - first] == list_in(marks[..index], grid.cell_in(strip, at))
    }

    prove marks[..index + 1][..index] == marks[..index]
    grid.each_part(mark.area, (column, area) => {
      invariant every at in first..end {
        lists[at - first]
          == if at < column {
            list_in(marks[..index + 1], grid.cell_in(strip, at))
          } else {
            list_in(marks[..index], grid.cell_in(strip, at))
          }
      }

      cell_area = grid.strip_of(strip, column, column + 1)
      add_to_list(edit lists[column - first], Mark { ..mark, area }, cell_area)
      prove cell_area == grid.cell_in(strip, column)
      prove lists[column - first] == list_in(marks[..index + 1], cell_area)
    })
  }

  lists
}

// Adds a mark on top. If it hides the whole cell, the marks beneath it are forgotten, so that
// changes to them aren't noticed.
inline fn add_to_list(edit list: List<Mark>, mark: Mark, cell_area: Bounds) {
  spec hides_cell = mark.area == cell_area and mark.paint.is_opaque()

  claim list == if hides_cell { [mark] } else { old list + [mark] }

  if mark.paint.is_opaque() and mark.area == cell_area { list.clear() }
  list.push(mark)
}

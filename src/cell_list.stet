// Says what a cell's list of marks is. This is only for claims, and is never built. Any other
// region has a list too, even a single pixel.

import ./geometry { Bounds }
import ./grid { Grid, Slices }
import ./mark { Mark }

// The parts of the marks that are in a region, from the last one that hides all of it.
pub spec fn list_in(marks: [Mark], region: Bounds) -> [Mark] {
  claim every mark in result { mark.area.is_part_of(region) }

  top = marks.last() else return []
  beneath = if hides(top, region) { [] } else { list_in(marks[..marks.size - 1], region) }
  beneath + part_in(top, region)
}

pub spec fn hides(mark: Mark, region: Bounds) -> Bool {
  mark.paint.is_opaque() and region.is_part_of(mark.area)
}

pub spec fn part_in(mark: Mark, region: Bounds) -> [Mark] {
  if mark.area.overlaps(region) {
    [Mark { ..mark, area: mark.area.intersection(region) }]
  } else {
    []
  }
}

// Whether `ink` has each line that one of the glyphs is on.
pub spec fn is_inked(marks: [Mark], ink: Slices, grid: Grid) -> Bool {
  opaque

  every mark in marks {
    if mark.paint is :glyph(_) {
      every y in Int(mark.area.top)..Int(mark.area.bottom) { grid.has_line(ink, y) }
    }
  }
}

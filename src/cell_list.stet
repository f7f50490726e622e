// Says what a cell's list of marks is. This is only for claims, and is never built. Any other
// region has a list too, even a single pixel.

part proofs/cell_list

import ./assets { Assets }
import ./color { opaque_alpha }
import ./geometry { Bounds }
import ./grid { Grid, Slices }
import ./mark { Mark }

// The parts of the marks that are in a region, from the last one that hides all of it.
pub spec fn list_in(marks: [Mark], region: Bounds) -> [Mark] {
  claim every mark in result { mark.area.is_part_of(region) }

  top = marks.last() else return []
  beneath = if hides(top, region) { [] } else { list_in(marks[..marks.size - 1], region) }
  beneath + part_in(top, region)
}

pub spec fn hides(mark: Mark, region: Bounds) -> Bool {
  mark.paint.is_opaque() and region.is_part_of(mark.area)
}

pub spec fn part_in(mark: Mark, region: Bounds) -> [Mark] {
  if mark.area.overlaps(region) {
    [Mark { ..mark, area: mark.area.intersection(region) }]
  } else {
    []
  }
}

// This is like `list_in`, but keeps the hidden marks.
pub spec fn cropped(marks: [Mark], region: Bounds) -> [Mark] {
  claim every mark in result { mark.area.is_part_of(region) }
  claim if every mark in marks { not mark.area.overlaps(region) } { result.is_empty() }

  top = marks.last() else return []
  cropped(marks[..marks.size - 1], region) + part_in(top, region)
}

// The color of a pixel after each mark has gone over it.
pub spec fn color_of(marks: [Mark], assets: Assets, x: Int, y: Int) -> u32 {
  claim result >= opaque_alpha

  top = marks.last() else return opaque_alpha
  below = color_of(marks[..marks.size - 1], assets, x, y)
  if top.area.has(x, y) { top.paint.over(below, assets, x, y) } else { below }
}

// Whether `ink` has each line that one of the glyphs is on.
pub spec fn is_inked(marks: [Mark], ink: Slices, grid: Grid) -> Bool {
  opaque

  every mark in marks {
    if mark.paint is :glyph(_) {
      every y in Int(mark.area.top)..Int(mark.area.bottom) { grid.has_line(ink, y) }
    }
  }
}

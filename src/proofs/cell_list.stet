part of cell_list

pub proof fn crop_joined(beneath: [Mark], above: [Mark], region: Bounds) {
  claim cropped(beneath + above, region) == cropped(beneath, region) + cropped(above, region)

  if above.size > 0 { crop_joined(beneath, above[..above.size - 1], region) }
}

// What a region shows follows from what any larger one does.
pub proof fn list_in_part(marks: [Mark], outer: Bounds, inner: Bounds) {
  require inner.is_part_of(outer)
  claim list_in(list_in(marks, outer), inner) == list_in(marks, inner)
  claim list_in(cropped(marks, outer), inner) == list_in(marks, inner)

  if marks.last() is some(top) {
    rest = marks[..marks.size - 1]
    list_in_part(rest, outer, inner)
    add_cropped(cropped(rest, outer), top, outer, inner)
    add_cropped(if hides(top, outer) { [] } else { list_in(rest, outer) }, top, outer, inner)
  }
}

proof fn add_cropped(marks: [Mark], top: Mark, outer: Bounds, inner: Bounds) {
  require inner.is_part_of(outer)
  claim list_in(marks + part_in(top, outer), inner)
    == (if hides(top, inner) { [] } else { list_in(marks, inner) }) + part_in(top, inner)
}

pub proof fn cover_hides(beneath: [Mark], above: [Mark], region: Bounds) {
  require above.size > 0, hides(above[0], region)
  claim list_in(beneath + above, region) == list_in(above, region)

  if above.size > 1 { cover_hides(beneath, above[..above.size - 1], region) }
}

pub proof fn add_elsewhere(beneath: [Mark], above: [Mark], region: Bounds) {
  require every mark in above { not mark.area.overlaps(region) }
  claim list_in(beneath + above, region) == list_in(beneath, region)

  if above.size > 0 { add_elsewhere(beneath, above[..above.size - 1], region) }
}

pub proof fn add_to_same_lists(one: [Mark], other: [Mark], above: [Mark], region: Bounds) {
  require list_in(one, region) == list_in(other, region)
  claim list_in(one + above, region) == list_in(other + above, region)

  if above.size > 0 {
    add_to_same_lists(one, other, above[..above.size - 1], region)
  }
}

// A region's list decides its pixels.
pub proof fn list_has_colors(marks: [Mark], region: Bounds, assets: Assets, x: Int, y: Int) {
  require region.has(x, y)
  claim color_of(list_in(marks, region), assets, x, y) == color_of(marks, assets, x, y)

  if marks.size > 0 {
    list_has_colors(marks[..marks.size - 1], region, assets, x, y)
  }
}

part of scene

// What some of the commands draw in a region.
pub spec fn Scene.parts_at(self, indexes: [Int], region: Bounds) -> [Mark] {
  claim every mark in result { mark.area.is_part_of(region) }

  index = indexes.last() else return []
  beneath = @parts_at(indexes[..indexes.size - 1], region)
  command = @frame.commands.get(index) else return beneath
  beneath + cropped(@marks_of(command), region)
}

pub spec fn Scene.reaching(self, row: Int) -> [Int] {
  row_index.reaching(@frame.commands, @frame.commands.size, row, @grid)
}

// Whether a paint is truthful wherever this scene's images are kept.
pub spec fn Scene.may_paint(self, paint: Paint) -> Bool {
  opaque

  claim result or paint is :image(_)

  every assets: Assets {
    if @is_in(assets) { paint.is_truthful(assets) }
  }
}

pub proof fn ids_are_shared(one: Scene, other: Scene, assets: Assets) {
  require one.is_in(assets), other.is_in(assets)
  claim one.shares_ids_with(other)
}

pub proof fn outlasts_drop(scene: Scene, before: Assets, after: Assets) {
  require scene.is_in(before), scene.is_kept_by(before)
  require every id: Id {
    if before.images.is_used(id) { after.images.agrees_on(id, before.images) }
  }

  require every id: Id {
    if before.fonts.is_used(id) { after.fonts.agrees_on(id, before.fonts) }
  }

  claim scene.is_in(after)
}

pub proof fn parts_joined(scene: Scene, indexes: [Int], at: Int, region: Bounds) {
  require 0 <= at <= indexes.size
  claim scene.parts_at(indexes, region)
    == scene.parts_at(indexes[..at], region) + scene.parts_at(indexes[at..], region)

  if at < indexes.size {
    rest = indexes[..indexes.size - 1]
    parts_joined(scene, rest, at, region)
  }
}

// The commands that don't reach a row add nothing to its lists.
pub proof fn list_from_row(scene: Scene, row: Int, region: Bounds) {
  require region.is_part_of(scene.grid.whole_row(row))
  claim scene.list_in(region) == list_in(
    [Mark { area: region, paint: :fill(background) }] + scene.parts_at(scene.reaching(row), region),
    region,
  )

  parts_from_row(scene, scene.frame.commands.size, row, region)
  cell_list.list_in_part(scene.marks(scene.frame.commands.size), region, region)
}

proof fn parts_from_row(scene: Scene, count: Int, row: Int, region: Bounds) {
  require 0 <= count <= scene.frame.commands.size, region.is_part_of(scene.grid.whole_row(row))
  claim cropped(scene.marks(count), region)
    == [Mark { area: region, paint: :fill(background) }]
      + scene.parts_at(row_index.reaching(scene.frame.commands, count, row, scene.grid), region)

  if count > 0 {
    command = scene.frame.commands[count - 1]
    parts_from_row(scene, count - 1, row, region)
    cell_list.crop_joined(scene.marks(count - 1), scene.marks_of(command), region)
    prove if not scene.grid.reaches(command.area, row) {
      cropped(scene.marks_of(command), region).is_empty()
    }
  }
}

// Painting a scene's marks gives a full redraw of its frame.
pub proof fn list_redraws_frame(scene: Scene, assets: Assets, region: Bounds, x: Int, y: Int) {
  require scene.is_in(assets), region.has(x, y)
  claim color_of(scene.list_in(region), assets, x, y) == scene.frame.color_at(x, y)

  count = scene.frame.commands.size
  cell_list.list_has_colors(scene.marks(count), region, assets, x, y)
  marks_redraw_commands(scene, assets, count, x, y)
}

proof fn marks_redraw_commands(scene: Scene, assets: Assets, count: Int, x: Int, y: Int) {
  require scene.is_in(assets), 0 <= count <= scene.frame.commands.size
  claim color_of(scene.marks(count), assets, x, y)
    == drawing.redraw(scene.frame.drawings()[..count], x, y)

  if count > 0 {
    marks_redraw_commands(scene, assets, count - 1, x, y)
    command = scene.frame.commands[count - 1]
    beneath = scene.marks(count - 1)
    marks_draw_shape(beneath, scene.frame.drawing(command), scene.id_of(command), assets, x, y)
  }
}

proof fn marks_draw_shape(beneath: [Mark], top: Drawing, id: Id, assets: Assets, x: Int, y: Int) {
  require match top.shape {
    :fill(_) => true
    :image(picture) => assets.pixels_of(id) == picture.image.pixels()
      and max(picture.x, picture.y) <= max_side
      and min(picture.x, picture.y) >= -max_side
    :line(label) => assets.coverage_of(id) == label.font.coverage()
  }

  claim color_of(beneath + cut(top, id), assets, x, y)
    == top.over(color_of(beneath, assets, x, y), x, y)

  if top.shape is :line(label) {
    marks_draw_glyphs(beneath, label, id, label.length(), top.area, assets, x, y)
  }
}

proof fn marks_draw_glyphs(
  beneath: [Mark],
  label: Label,
  font: Id,
  count: Int,
  area: Bounds,
  assets: Assets,
  x: Int,
  y: Int,
) {
  require assets.coverage_of(font) == label.font.coverage()

  spec below = color_of(beneath, assets, x, y)
  claim color_of(beneath + glyph_marks(label, font, count, area), assets, x, y)
    == if area.has(x, y) { label.glyphs_over(below, count, x, y) } else { below }

  if count > 0 {
    marks_draw_glyphs(beneath, label, font, count - 1, area, assets, x, y)
    prove beneath + glyph_marks(label, font, count, area)
      == (beneath + glyph_marks(label, font, count - 1, area))
        + glyph_mark(label, font, count - 1, area)
  }
}

// A cell's list depends only on the drawings that aren't hidden there.
pub proof fn same_drawings_same_list(
  one: Scene,
  count: Int,
  other: Scene,
  other_count: Int,
  cell: Bounds,
) {
  require one.shares_ids_with(other)
  require 0 <= count <= one.frame.commands.size, 0 <= other_count <= other.frame.commands.size
  require unhidden(one.frame.drawings()[..count], cell)
    == unhidden(other.frame.drawings()[..other_count], cell)
  decreases count + other_count
  claim list_in(one.marks(count), cell) == list_in(other.marks(other_count), cell)

  if count > 0 { add_command(one, count - 1, cell) }
  if other_count > 0 { add_command(other, other_count - 1, cell) }
  if count > 0 and not one.frame.commands[count - 1].area.overlaps(cell) {
    same_drawings_same_list(one, count - 1, other, other_count, cell)
    return
  }

  if other_count > 0 and not other.frame.commands[other_count - 1].area.overlaps(cell) {
    same_drawings_same_list(one, count, other, other_count - 1, cell)
    return
  }

  if count > 0 and other_count > 0 {
    (top, other_top) = (one.frame.commands[count - 1], other.frame.commands[other_count - 1])
    prove one.frame.drawing(top) == other.frame.drawing(other_top)
    prove one.id_of(top) == other.id_of(other_top)
    if not one.frame.drawing(top).covers(cell) {
      same_drawings_same_list(one, count - 1, other, other_count - 1, cell)
      cell_list.add_to_same_lists(
        one.marks(count - 1),
        other.marks(other_count - 1),
        one.marks_of(top),
        cell,
      )
    }
  }
}

proof fn add_command(scene: Scene, at: Int, cell: Bounds) {
  require 0 <= at < scene.frame.commands.size

  spec (command, drawings) = (scene.frame.commands[at], scene.frame.drawings())
  spec beneath = if drawings[at].covers(cell) { [] } else { unhidden(drawings[..at], cell) }
  claim unhidden(drawings[..at + 1], cell)
    == if command.area.overlaps(cell) { beneath + [drawings[at]] } else { beneath }
  claim if drawings[at].covers(cell) {
    list_in(scene.marks(at + 1), cell) == list_in(scene.marks_of(command), cell)
  }

  claim command.area.overlaps(cell)
    or list_in(scene.marks(at + 1), cell) == list_in(scene.marks(at), cell)

  if not command.area.overlaps(cell) {
    cell_list.add_elsewhere(scene.marks(at), scene.marks_of(command), cell)
  }
}

proof fn crop_command(scene: Scene, index: Int, region: Bounds) {
  require 0 <= index < scene.frame.commands.size

  spec command = scene.frame.commands[index]
  spec area = command.area.intersection(region)
  spec parts = cropped(scene.marks_of(command), region)
  claim if area.is_empty() {
    parts.is_empty()
  } else {
    match command.content {
      :fill(color) => parts == [Mark { area, paint: :fill(color) }]
      :image(placed) => parts == [Mark { area, paint: scene.image_paint(placed) }]
        and scene.may_paint(scene.image_paint(placed))
      :line(line) => parts == glyph_marks(
        scene.frame.label(line),
        scene.id_of(command),
        scene.frame.label(line).length(),
        area,
      )
    }
  }

  if scene.frame.drawing(command).shape is :line(label) {
    crop_glyphs(label, scene.id_of(command), label.length(), command.area, region)
  }
}

proof fn crop_glyphs(label: Label, font: Id, count: Int, area: Bounds, region: Bounds) {
  claim cropped(glyph_marks(label, font, count, area), region)
    == glyph_marks(label, font, count, area.intersection(region))

  if count > 0 {
    crop_glyphs(label, font, count - 1, area, region)
    cell_list.crop_joined(
      glyph_marks(label, font, count - 1, area),
      glyph_mark(label, font, count - 1, area),
      region,
    )
    prove cropped(glyph_mark(label, font, count - 1, area), region)
      == glyph_mark(label, font, count - 1, area.intersection(region))
  }
}

// The pen never moves left, so once it's well past an area, the rest of the line is too.
proof fn rest_is_past(label: Label, font: Id, done: Int, count: Int, area: Bounds) {
  require 0 <= done <= count, label.pen(done) + label.font.ink_left >= area.right
  claim label.pen(count) >= label.pen(done)
  claim glyph_marks(label, font, count, area) == glyph_marks(label, font, done, area)

  if count > done { rest_is_past(label, font, done, count - 1, area) }
}

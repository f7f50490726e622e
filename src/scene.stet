// Sorts a frame's commands into rows of cells, and turns them into marks.

part proofs/scene

import ./assets { Assets }
import ./catalog { Id }
import ./cell_list { color_of, cropped, list_in }
import ./color { Color }
import ./drawing { Drawing, Label, unhidden }
import ./frame { Command, Frame, Line, PlacedImage }
import ./geometry { Bounds, max_side }
import ./grid { Grid }
import ./mark { GlyphPaint, ImagePaint, Mark, Paint, Placement }
import ./row_index { RowIndex }

pub const background = Color(0x000000)

// A frame, with the id of each of its images and fonts.
pub type Scene {
  pub readonly frame: Frame,
  image_ids: List<Id>,
  font_ids: List<Id>,
  by_row: Frozen<RowIndex>,
  pub readonly grid: ProofOnly<Grid>,
}
  claim @image_ids.size == @frame.images.size, @font_ids.size == @frame.fonts.size
  // The index is right for this frame, even if it was made for an earlier one.
  claim @by_row.value.is_of(@frame.commands, @grid)

// Whether each id stands for the right image or font.
pub spec fn Scene.is_in(self, assets: Assets) -> Bool {
  opaque

  (every at, image in @frame.images {
    assets.images.holds(@image_ids[at], image.fingerprint, image)
  })
    and every at, font in @frame.fonts { assets.fonts.holds(@font_ids[at], font.fingerprint, font) }
}

// Whether each id will outlast the next `drop_unused`.
pub spec fn Scene.is_kept_by(self, assets: Assets) -> Bool {
  (every id in @image_ids { assets.images.is_used(id) })
    and every id in @font_ids { assets.fonts.is_used(id) }
}

// Whether an image or a font of one scene has the same id as one of another just if they're equal.
pub spec fn Scene.shares_ids_with(self, other: Scene) -> Bool {
  opaque

  has_same_images = every i, one in @frame.images {
    every j, another in other.frame.images {
      (@image_ids[i] == other.image_ids[j]) == (one == another)
    }
  }

  has_same_images and every i, one in @frame.fonts {
    every j, another in other.frame.fonts {
      (@font_ids[i] == other.font_ids[j]) == (one == another)
    }
  }
}

// The list of a cell, or of any other region.
pub spec fn Scene.list_in(self, region: Bounds) -> [Mark] {
  opaque

  list_in(@marks(@frame.commands.size), region)
}

// The background, and then the marks of the first `count` commands.
pub spec fn Scene.marks(self, count: Int) -> [Mark] {
  if not (0 < count <= @frame.commands.size) {
    return [Mark { area: Bounds.of_size(max_side, max_side), paint: :fill(background) }]
  }

  @marks(count - 1) + @marks_of(@frame.commands[count - 1])
}

pub spec fn Scene.marks_of(self, command: Command) -> [Mark] {
  cut(@frame.drawing(command), @id_of(command))
}

pub spec fn Scene.id_of(self, command: Command) -> Id {
  match command.content {
    :fill(_) => 0
    :image(placed) => @image_ids.get(placed.image) else 0
    :line(line) => @font_ids.get(line.font) else 0
  }
}

// A fill or an image makes one mark, and a line makes one for each glyph that shows.
pub spec fn cut(whole: Drawing, id: Id) -> [Mark] {
  opaque

  claim every mark in result { mark.area == whole.area or mark.area.is_part_of(whole.area) }
  claim if whole.shape is :line(label) {
    every mark in result {
      mark.paint is :glyph(_)
        and mark.area.is_part_of(whole.area)
        and mark.area.right
          <= label.x + (label.length() - 1) * label.font.max_advance + label.font.ink_right
    }
  }

  paint: Paint = match whole.shape {
    :fill(color) => :fill(color)
    :image(picture) => :image(ImagePaint {
      placement: placement_of(picture.x, picture.y, u16(picture.image.width), 0),
      image: id,
      opacity: picture.opacity,
      is_opaque: picture.image.is_opaque_at(picture.opacity),
    })
    :line(label) => return glyph_marks(label, id, label.length(), whole.area)
  }

  [Mark { area: whole.area, paint }]
}

spec fn glyph_marks(label: Label, font: Id, count: Int, area: Bounds) -> [Mark] {
  claim every mark in result {
    mark.paint is :glyph(_)
      and mark.area.is_part_of(area)
      and mark.area.right <= label.x + (count - 1) * label.font.max_advance + label.font.ink_right
  }

  if count <= 0 { return [] }
  glyph_marks(label, font, count - 1, area) + glyph_mark(label, font, count - 1, area)
}

spec fn glyph_mark(label: Label, font: Id, at: Int, area: Bounds) -> [Mark] {
  glyph = label.glyph(at)
  (x, y) = (label.pen(at) + glyph.left, label.y + glyph.top)
  (left, right) = (max(x, area.left), min(x + glyph.width, area.right))
  (top, bottom) = (max(y, area.top), min(y + glyph.height, area.bottom))
  if left >= right or top >= bottom { return [] }

  placement = placement_of(x, y, glyph.width, glyph.start)
  part = Bounds { left: u16(left), top: u16(top), right: u16(right), bottom: u16(bottom) }
  [Mark { area: part, paint: :glyph(GlyphPaint { placement, font, color: label.color }) }]
}

// A bitmap that reaches the largest screen is always within these limits.
spec fn placement_of(x: Int, y: Int, width: u16, start: Size) -> Placement {
  if max(x, y) > max_side or min(x, y) < -max_side { return Placement(0, 0, 0) }
  Placement(i32(x), i32(y), width, start)
}

pub fn Scene.new(take frame: Frame, last: Scene?, grid: Grid, edit assets: Assets) -> Scene {
  proved require if last is some(scene) { scene.grid == grid }
  claim result.frame == frame, result.grid == grid
  claim result.is_in(assets), result.is_kept_by(assets)

  // No id of the last frame is given to another image or font.
  claim if last is some(scene) and scene.is_in(old assets) { scene.is_in(assets) }

  image_ids = assets.images.intern_all(frame.images, image => image.fingerprint)
  font_ids = assets.fonts.intern_all(frame.fonts, font => font.fingerprint)
  by_row = match last {
    some(scene) if row_index.reach_same_rows(scene.commands(), frame.commands, grid) => scene.by_row
    else => Frozen.of(RowIndex(frame.commands, grid))
  }

  Scene { frame, image_ids, font_ids, by_row, grid: proof_only(grid) }
}

pub fn Scene.commands(self) -> [Command] { @frame.commands }

// Returns the indexes of the commands that reach a row, in order.
pub fn Scene.row(self, row: Size) -> [Size] {
  claim if row < @grid.rows { result == @reaching(row) }

  @by_row.value.row(row)
}

// Commands hold indexes into their own frames, so `==` can't compare two from different frames.
pub inline fn is_same(
  scene_a: Scene,
  command_a: Command,
  scene_b: Scene,
  command_b: Command,
) -> Bool {
  claim if result { command_a.area == command_b.area }
  claim if result and scene_a.shares_ids_with(scene_b) {
    scene_a.marks_of(command_a) == scene_b.marks_of(command_b)
  }

  if command_a.area != command_b.area { return false }
  match command_a.content {
    :fill(a) => command_b.content is :fill(b) and a == b
    :image(a) => command_b.content is :image(b)
      and (a.x, a.y, a.opacity) == (b.x, b.y, b.opacity)
      and scene_a.image_ids[a.image] == scene_b.image_ids[b.image]
    :line(a) => command_b.content is :line(b)
      and (a.x, a.y, a.color) == (b.x, b.y, b.color)
      and scene_a.font_ids[a.font] == scene_b.font_ids[b.font]
      and scene_a.frame.bytes_of(a) == scene_b.frame.bytes_of(b)
  }
}

// Returns what's drawn in a strip of a row, from the last mark that hides all of the strip.
pub fn Scene.marks_in(self, row: Size, strip: Bounds) -> List<Mark> {
  proved require strip.is_part_of(@grid.whole_row(row))
  claim list_in(result, strip) == @list_in(strip)
  claim result.size > 0 and cell_list.hides(result[0], strip)
  claim every mark in result { mark.area.is_part_of(strip) and @may_paint(mark.paint) }

  indexes = @row(row)
  cover = indexes.find_last_where(index => @hides(@frame.commands[index], strip))

  var marks = List<Mark>()
  marks.reserve(strip.width() / 16 + 4)  // This is about a line of text.
  if cover is none { marks.push(Mark { area: strip, paint: :fill(background) }) }
  spec start = marks
  shown = indexes[(cover else 0)..]
  for done, index in shown {
    invariant marks == start + @parts_at(shown[..done], strip)
    invariant if done > 0 or cover is none { marks.size > 0 and cell_list.hides(marks[0], strip) }
    invariant every mark in marks { mark.area.is_part_of(strip) and @may_paint(mark.paint) }

    command = @frame.commands[index]
    area = command.area.intersection(strip)
    prove shown[..done + 1][..done] == shown[..done]
    proof crop_command(self, index, strip)
    if area.is_empty() { continue }
    match command.content {
      :fill(color) => marks.push(Mark { area, paint: :fill(color) })
      :image(placed) => marks.push(Mark { area, paint: @image_paint(placed) })
      :line(line) => @add_glyphs(line, area, edit marks)
    }
  }

  proof {
    list_from_row(self, row, strip)
    parts_joined(self, indexes, cover else 0, strip)
    if cover is some(at) {
      cell_list.cover_hides(
        [Mark { area: strip, paint: :fill(background) }] + @parts_at(indexes[..at], strip),
        marks,
        strip,
      )
    }
  }

  marks
}

fn Scene.hides(self, command: Command, strip: Bounds) -> Bool {
  claim if result and not strip.is_empty() {
    @marks_of(command) is [mark] and cell_list.hides(mark, strip)
  }

  is_opaque = match command.content {
    :fill(color) => color.is_opaque()
    :image(placed) => @frame.images[placed.image].is_opaque_at(placed.opacity)
    :line(_) => false
  }

  is_opaque and command.area.intersection(strip) == strip
}

// A frame only records an image that reaches the largest screen, so its position fits an i32.
fn Scene.image_paint(self, placed: PlacedImage) -> Paint {
  image = @frame.images[placed.image]
  :image(ImagePaint {
    placement: Placement(i32(placed.x), i32(placed.y), u16(image.width)),
    image: @image_ids[placed.image],
    opacity: placed.opacity,
    is_opaque: image.is_opaque_at(placed.opacity),
  })
}

// Each glyph is a mark of its own, so a clock only repaints the cells of the digits that change.
fn Scene.add_glyphs(self, line: Line, visible: Bounds, edit marks: List<Mark>) {
  proved require @frame.has_line(line)
  spec label = @frame.label(line)

  claim marks == old marks + glyph_marks(label, @font_ids[line.font], label.length(), visible)

  font = @frame.fonts[line.font]
  font_id = @font_ids[line.font]

  // A glyph can reach back from the pen, so the pen may go a little past the edge.
  pen_limit = Int(visible.right) - font.ink_left
  var pen = line.x
  spec var done = 0
  for char in @frame.text_of(line).chars {
    invariant 0 <= done <= label.length(), utf8_chars(_rest) == utf8_chars(label.text)[done..]
    invariant pen == label.pen(done),
      marks == old marks + glyph_marks(label, font_id, done, visible)

    proof if pen >= pen_limit { rest_is_past(label, font_id, done, label.length(), visible) }
    if pen >= pen_limit { return }

    glyph = font.metrics(font.glyph_id(char))
    spec done += 1
    origin = pen
    pen += glyph.advance
    if origin <= Int(visible.left) - glyph.left - glyph.width { continue }

    (x, y) = (i32(origin + glyph.left), i32(line.y + glyph.top))
    (left, right) = (max(Int(x), Int(visible.left)), min(Int(x) + glyph.width, Int(visible.right)))
    (top, bottom) = (max(Int(y), Int(visible.top)), min(Int(y) + glyph.height, Int(visible.bottom)))
    if left >= right or top >= bottom { continue }

    marks.push(Mark {
      area: Bounds { left: u16(left), top: u16(top), right: u16(right), bottom: u16(bottom) },
      paint: :glyph(GlyphPaint {
        placement: Placement(x, y, glyph.width, glyph.start),
        font: font_id,
        color: line.color,
      }),
    })
  }
}

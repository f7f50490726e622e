// Sorts a frame's commands into rows of cells, and turns them into marks.

import ./assets { Assets }
import ./catalog { Id }
import ./color { Color }
import ./frame { Command, Frame, Line, PlacedImage }
import ./geometry { Bounds }
import ./grid { Grid }
import ./mark { GlyphPaint, ImagePaint, Mark, Paint, Placement }
import ./row_index { RowIndex }

const background = Color(0x000000)

// A frame, with the id of each of its images and fonts.
pub type Scene {
  pub readonly frame: Frame,
  image_ids: List<Id>,
  font_ids: List<Id>,
  by_row: Frozen<RowIndex>,
}

pub fn Scene.new(take frame: Frame, last: Scene?, grid: Grid, edit assets: Assets) -> Scene {
  image_ids = frame.images.map(image => assets.images.intern(image.fingerprint, image))
  font_ids = frame.fonts.map(font => assets.fonts.intern(font.fingerprint, font))
  by_row = match last {
    some(scene) if row_index.reach_same_rows(scene.commands(), frame.commands, grid) => scene.by_row
    else => Frozen.of(RowIndex(frame.commands, grid))
  }

  Scene { frame, image_ids, font_ids, by_row }
}

pub fn Scene.commands(self) -> [Command] { @frame.commands }

// Returns the indexes of the commands that reach a row, in order.
pub fn Scene.row(self, row: Size) -> [Size] { @by_row.value.row(row) }

// Commands hold indexes into their own frames, so `==` can't compare two from different frames.
pub inline fn is_same(
  scene_a: Scene,
  command_a: Command,
  scene_b: Scene,
  command_b: Command,
) -> Bool {
  if command_a.area != command_b.area { return false }
  match command_a.content {
    :fill(a) => command_b.content is :fill(b) and a == b
    :image(a) => command_b.content is :image(b)
      and (a.x, a.y) == (b.x, b.y)
      and scene_a.image_ids[a.image] == scene_b.image_ids[b.image]
    :line(a) => command_b.content is :line(b)
      and (a.x, a.y, a.color) == (b.x, b.y, b.color)
      and scene_a.font_ids[a.font] == scene_b.font_ids[b.font]
      and scene_a.frame.bytes_of(a) == scene_b.frame.bytes_of(b)
  }
}

// Returns what's drawn in a strip of a row, from the last mark that hides all of the strip.
pub fn Scene.marks_in(self, row: Size, strip: Bounds) -> List<Mark> {
  indexes = @row(row)
  cover = indexes.find_last_where(index => @hides(@frame.commands[index], strip))

  var marks = List<Mark>()
  marks.reserve(strip.width() / 16 + 4)  // This is about a line of text.
  if cover is none { marks.push(Mark { area: strip, paint: :fill(background) }) }
  for index in indexes[(cover else 0)..] {
    command = @frame.commands[index]
    area = command.area.intersection(strip)
    if area.is_empty() { continue }
    match command.content {
      :fill(color) => marks.push(Mark { area, paint: :fill(color) })
      :image(placed) => marks.push(Mark { area, paint: @image_paint(placed) })
      :line(line) => @add_glyphs(line, area, edit marks)
    }
  }

  marks
}

fn Scene.hides(self, command: Command, strip: Bounds) -> Bool {
  is_opaque = match command.content {
    :fill(color) => color.is_opaque()
    :image(placed) => @frame.images[placed.image].is_opaque
    :line(_) => false
  }

  is_opaque and command.area.intersection(strip) == strip
}

// A frame only records an image that reaches the largest screen, so its position fits an i32.
fn Scene.image_paint(self, placed: PlacedImage) -> Paint {
  image = @frame.images[placed.image]
  :image(ImagePaint {
    placement: Placement(i32(placed.x), i32(placed.y), u16(image.width)),
    image: @image_ids[placed.image],
    is_opaque: image.is_opaque,
  })
}

// Each glyph is a mark of its own, so a clock only repaints the cells of the digits that change.
fn Scene.add_glyphs(self, line: Line, visible: Bounds, edit marks: List<Mark>) {
  font = @frame.fonts[line.font]
  font_id = @font_ids[line.font]

  // A glyph can reach back from the pen, so the pen may go a little past the edge.
  pen_limit = Int(visible.right) - font.ink_left
  var pen = line.x
  for char in @frame.text_of(line).chars {
    if pen >= pen_limit { return }

    glyph = font.metrics(font.glyph_id(char))
    origin = pen
    pen += glyph.advance
    if origin <= Int(visible.left) - glyph.left - glyph.width { continue }

    (x, y) = (i32(origin + glyph.left), i32(line.y + glyph.top))
    (left, right) = (max(Int(x), Int(visible.left)), min(Int(x) + glyph.width, Int(visible.right)))
    (top, bottom) = (max(Int(y), Int(visible.top)), min(Int(y) + glyph.height, Int(visible.bottom)))
    if left >= right or top >= bottom { continue }

    marks.push(Mark {
      area: Bounds { left: u16(left), top: u16(top), right: u16(right), bottom: u16(bottom) },
      paint: :glyph(GlyphPaint {
        placement: Placement(x, y, glyph.width, glyph.start),
        font: font_id,
        color: line.color,
      }),
    })
  }
}

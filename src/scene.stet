// Sorts a frame's commands into the cells of a grid.

import ./assets { Assets }
import ./catalog { Id }
import ./cell { GlyphPaint, ImagePaint, Paint }
import ./color { Color }
import ./frame { Command, Frame, Line, PlacedImage }
import ./geometry { Bounds, Rect }
import ./grid { Grid }

const background = Color(0x000000)

// A frame, with the id of each of its images and fonts.
pub type Scene { frame: Frame, image_ids: List<Id>, font_ids: List<Id> }

pub fn Scene.new(take frame: Frame, edit assets: Assets) -> Scene {
  image_ids = frame.images.map(image => assets.images.intern(image.fingerprint, image))
  font_ids = frame.fonts.map(font => assets.fonts.intern(font.fingerprint, font))
  Scene { frame, image_ids, font_ids }
}

// Opens each row whose cells may differ from those of `last`. The two frames' commands are paired
// up in order, so a row that only equal pairs reach would get the same lists again.
pub fn Scene.open_changed_rows(self, last: Scene, edit grid: Grid) {
  var before = last.frame.commands[..], after = @frame.commands[..]

  // Pairing from the end first keeps the rest in step when commands are added or removed.
  while before.last() is some(earlier)
      and after.last() is some(later)
      and is_same(last, earlier, self, later) {
    before = before[..before.size - 1]
    after = after[..after.size - 1]
  }

  paired = min(before.size, after.size)
  for at in 0..paired {
    if is_same(last, before[at], self, after[at]) { continue }
    grid.open_rows(before[at].area)
    grid.open_rows(after[at].area)
  }

  for removed in before[paired..] { grid.open_rows(removed.area) }
  for added in after[paired..] { grid.open_rows(added.area) }
}

// Commands hold indexes into their own frames, so `==` can't compare two from different frames.
fn is_same(scene_a: Scene, command_a: Command, scene_b: Scene, command_b: Command) -> Bool {
  if command_a.area != command_b.area { return false }
  match command_a.content {
    :fill(a) => command_b.content is :fill(b) and a == b
    :image(a) => command_b.content is :image(b) and scene_a.image_paint(a) == scene_b.image_paint(b)
    :line(a) => command_b.content is :line(b)
      and (a.x, a.y, a.color) == (b.x, b.y, b.color)
      and scene_a.font_ids[a.font] == scene_b.font_ids[b.font]
      and scene_a.frame.text_of(a) == scene_b.frame.text_of(b)
  }
}

pub fn Scene.sort_into(self, edit grid: Grid) {
  grid.add(grid.screen, :fill(background))
  for command in @frame.commands {
    if not grid.has_open_row(command.area) { continue }
    match command.content {
      :fill(color) => grid.add(command.area, :fill(color))
      :image(placed) => grid.add(command.area, @image_paint(placed))
      :line(line) => @sort_line(line, command.area, edit grid)
    }
  }
}

// A frame only records an image that reaches the largest screen, so its position fits an i32.
fn Scene.image_paint(self, placed: PlacedImage) -> Paint {
  :image(ImagePaint {
    image: @image_ids[placed.image],
    x: i32(placed.x),
    y: i32(placed.y),
    is_opaque: @frame.images[placed.image].is_opaque,
  })
}

// Each glyph is sorted by itself, so a clock only repaints the cells of the digits that change.
fn Scene.sort_line(self, line: Line, area: Bounds, edit grid: Grid) {
  font = @frame.fonts[line.font]
  visible = area.intersection(grid.screen)
  if visible.is_empty() { return }

  // A glyph can reach back from the pen, so the pen may go a little past the edge.
  pen_limit = Int(visible.right) - font.ink_left
  var pen = line.x
  for char in @frame.text_of(line).chars {
    if pen >= pen_limit { return }

    id = font.glyph_id(char)
    glyph = font.metrics(id)
    x = pen.saturating_add(glyph.left)  // This only saturates far to the left of the screen.
    y = line.y + glyph.top
    pen += glyph.advance

    part = visible.crop(Rect(x, y, glyph.width, glyph.height))
    if part.is_empty() { continue }
    paint = GlyphPaint {
      font: @font_ids[line.font],
      glyph: id,
      x: i32(x),
      y: i32(y),
      color: line.color,
    }

    grid.add(part, :glyph(paint))
  }
}

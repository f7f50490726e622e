// Sorts a frame's commands into the cells of a grid.

import ./assets { Assets }
import ./catalog { Id }
import ./cell { GlyphPaint, ImagePaint, Paint }
import ./color { Color }
import ./frame { Frame, Line, PlacedImage }
import ./geometry { Bounds, Rect }
import ./grid { Grid }

const background = Color(0x000000)

// A frame, with the id of each of its images and fonts.
pub type Scene { frame: Frame, image_ids: List<Id>, font_ids: List<Id> }

pub fn Scene.new(take frame: Frame, edit assets: Assets) -> Scene {
  image_ids = frame.images.map(image => assets.images.intern(image.fingerprint, image))
  font_ids = frame.fonts.map(font => assets.fonts.intern(font.fingerprint, font))
  Scene { frame, image_ids, font_ids }
}

pub fn Scene.sort_into(self, edit grid: Grid) {
  grid.add(grid.screen, :fill(background))
  for command in @frame.commands {
    match command.content {
      :fill(color) => grid.add(command.area, :fill(color))
      :image(placed) => grid.add(command.area, @image_paint(placed))
      :line(line) => @sort_line(line, command.area, edit grid)
    }
  }
}

// A frame only records an image that reaches the largest screen, so its position fits an i32.
fn Scene.image_paint(self, placed: PlacedImage) -> Paint {
  :image(ImagePaint {
    image: @image_ids[placed.image],
    x: i32(placed.x),
    y: i32(placed.y),
    is_opaque: @frame.images[placed.image].is_opaque,
  })
}

// Each glyph is sorted by itself, so a clock only repaints the cells of the digits that change.
fn Scene.sort_line(self, line: Line, area: Bounds, edit grid: Grid) {
  font = @frame.fonts[line.font]
  visible = area.intersection(grid.screen)
  if visible.is_empty() { return }

  // A glyph can reach back from the pen, so the pen may go a little past the edge.
  pen_limit = Int(visible.right) - font.ink_left
  var pen = line.x
  for char in @frame.text_of(line).chars {
    if pen >= pen_limit { return }

    id = font.glyph_id(char)
    glyph = font.glyph(id)
    x = pen.saturating_add(glyph.left)  // This only saturates far to the left of the screen.
    y = line.y + glyph.top
    pen += glyph.advance

    part = visible.crop(Rect(x, y, glyph.width, glyph.height))
    if part.is_empty() { continue }
    paint = GlyphPaint {
      font: @font_ids[line.font],
      glyph: id,
      x: i32(x),
      y: i32(y),
      color: line.color,
    }

    grid.add(part, :glyph(paint))
  }
}

// Records what a caller wants on the screen. Nothing is painted until a Screen shows the frame.

part frame/joining, frame/meaning, frame/reading, frame/text

import ./alignment { Horizontal, Vertical }
import ./color { Color, blended, opaque_alpha }
import ./drawing {
  Caption, Drawing, Label, Picture, Shape, fades_like_copy, is_faded_copy, limited_to,
  outside_is_unchanged, redraw,
}
import ./font { Font }
import ./geometry { Bounds, Rect, max_side }
import ./image { Image }

pub type Content = fill(Color) | image(PlacedImage) | line(Line)

// `image` is an index into the frame's images.
pub data PlacedImage { image: Size, x: Int, y: Int, opacity: u8 }

// One line of text. `font` is an index into the frame's fonts, and `start..end` into `all_text`.
pub data Line { font: Size, x: Int, y: Int, color: Color, start: Size, end: Size }

// `area` is the part of the content that's inside its clips, so clips need no commands of their
// own.
pub data Command { area: Bounds, content: Content }

// A description of the whole screen. Each command is drawn over the ones before it, starting from
// black.
pub type Frame {
  internal readonly commands: List<Command> = [],
  internal readonly images: List<Image> = [],
  internal readonly fonts: List<Font> = [],
  // All the lines share this, so that recording one doesn't need an allocation of its own.
  all_text: Text = "",
  clip: Bounds = Bounds.of_size(max_side, max_side),
}
  claim every command in @commands {
    match command.content {
      :fill(_) => true
      :image(placed) => placed.image < @images.size
        and -max_side <= placed.x <= max_side
        and -max_side <= placed.y <= max_side
      :line(line) => line.font < @fonts.size and line.start <= line.end <= @all_text.size
    }
  }

pub fn Frame.new() -> Frame {
  claim result.drawings().is_empty(), result.clip == Bounds.of_size(max_side, max_side)

  // This is room for a typical screen, which saves growing the lists a step at a time.
  var frame = Frame {}
  frame.commands.reserve(256)
  frame.all_text.reserve(2048)
  frame
}

// Fills a rectangle with a color, which is blended over what's beneath it if it's translucent.
pub inline fn Frame.fill(edit self, rect: Rect, color: Color) {
  claim never panics
  claim @clip == old @clip
  claim @is_drawn_over(old self, (below, px, py) => {
    if rect.has(px, py) { blended(below, color.argb, color.alpha()) } else { below }
  })

  // An opaque fill hides each cell that it covers, in the sense that `Screen.show`'s claim needs.
  claim every cell: Bounds {
    if color.argb >= opaque_alpha and cell.is_part_of(@clip.crop(rect)) {
      @drawings().last() is some(top) and top.covers(cell)
    }
  }

  if @clip.may_reach(rect.y, rect.height) { @add_fill(rect, color) }
}

// Draws an image with its top left corner at (x, y). To draw a part of one, clip it. To fade it,
// give an `opacity`, and each pixel is blended with that many 255ths of its alpha.
pub inline fn Frame.image(edit self, image: Image, x: Int, y: Int, opacity: u8 = 255) {
  claim never panics
  claim @clip == old @clip
  claim @is_drawn_over(old self, (below, px, py) => {
    is_inside = Rect(x, y, image.width, image.height).has(px, py)
    if is_inside { Picture { image, x, y, opacity }.over(below, px, py) } else { below }
  })

  // It gives the pixels that a copy with the faded alphas would, at their own alphas.
  claim every own: Image {
    every px: Int {
      every py: Int {
        if is_faded_copy(own, image, opacity)
            and @is_unclipped(px, py)
            and Rect(x, y, image.width, image.height).has(px, py) {
          own.pixels().get((py - y) * own.width + px - x) is some(argb)
            and @color_at(px, py) == blended((old self).color_at(px, py), argb, u8(argb >> 24))
        }
      }
    }
  } by {
    fades_like_copy(Picture { image, x, y, opacity }, own, (old self).color_at(px, py), px, py)
  }

  // At 0 it's left out, so it can't cause a repaint.
  claim if opacity == 0 { identical(self, old self) }

  if @clip.may_reach(y, image.height) { @add_image(image, x, y, opacity) }
}

// Draws text with the top left of its first line at (x, y). LF or CR LF starts a new line.
pub inline fn Frame.text(edit self, text: Str, x: Int, y: Int, font: Font, color: Color) {
  spec label = Label { text: text.bytes, x, y, font, color }

  claim never panics
  claim @clip == old @clip
  claim @is_drawn_over(old self, (below, px, py) => label.over(below, px, py))

  if y >= Int(@clip.bottom) - font.ink_top { return }

  // A text has no more line breaks than bytes, so one that's far above the clip needn't be read.
  if text.size > max_side or y > Int(@clip.top) - font.ink_bottom - text.size * font.line_height {
    @add_text(text, x, y, font, color)
  }
}

// Draws the lines that `font.fit` gives for a rectangle's size, aligned in it and clipped to it.
pub inline fn Frame.text_box(
  edit self,
  text: Str,
  box: Rect,
  font: Font,
  color: Color,
  horizontal: Horizontal = :left,
  vertical: Vertical = :top,
) {
  spec lines = font.fit(text, box.width, box.height).lines
  spec caption = Caption { lines, box, font, color, horizontal, vertical }

  // No position or size can panic. These only look up glyphs, and add up their advances.
  claim never panics except [Font.glyph_id, Font.metrics, Font.line_width]
  claim @clip == old @clip
  claim @is_drawn_over(old self, (below, px, py) => {
    if box.has(px, py) { caption.over(below, lines.size, px, py) } else { below }
  })

  if @clip.may_reach(box.y, box.height) { @add_box(text, box, font, color, horizontal, vertical) }
}

// Calls `draw` on an empty frame, and draws what it leaves there over this one. That only shows
// inside `rect` and any clips around it, even if `draw` assigns another frame to its own.
pub fn Frame.clipped<E>(edit self, rect: Rect, draw: fn(edit Frame) fails E) fails E {
  spec narrower = (old @clip).crop(rect)

  // Whatever the closure does, the earlier commands stay, and nothing outside the clip changes.
  claim @drawings().size >= (old self).drawings().size
    and @drawings()[..(old self).drawings().size] == (old self).drawings()
  claim every x: Int {
    every y: Int {
      ((old self).is_unclipped(x, y) and rect.has(x, y))
        or @color_at(x, y) == (old self).color_at(x, y)
    }
  }

  // What the closure leaves is drawn on top, inside the clip, whether it returns or fails.
  claim every call_draw(inside, _) returned _ {
    @drawings() == (old self).drawings() + limited_to(inside.drawings(), narrower)
  } except [draw]

  claim every call_draw(inside, _) failed _ {
    @drawings() == (old self).drawings() + limited_to(inside.drawings(), narrower)
  } except [draw]

  // The closure is called once, on an empty frame with the narrower clip.
  claim call_draw.calls.size == 1 except [draw]
  claim before call_draw(inside, _) {
    inside.drawings().is_empty() and every x: Int {
      every y: Int {
        inside.is_unclipped(x, y) == ((old self).is_unclipped(x, y) and rect.has(x, y))
      }
    }
  } except [draw]

  claim @clip == old @clip

  // The closure may replace its whole frame, clip and all, so it gets one of its own.
  clip = @clip.crop(rect)
  var inside = Frame { ..Frame(), clip }
  call_draw(edit inside, draw) catch e {
    @add_frame(inside, clip)
    fail e
  }

  @add_frame(inside, clip)
}

// Most of a long list is above or below its clip. So each public command is just a quick test for
// that, which is inlined in its caller, and an `add_` method does the rest.
fn Frame.add_fill(edit self, rect: Rect, color: Color) {
  area = @clip.crop(rect)
  if area.is_empty() or color.alpha() == 0 { return }
  @commands.push(Command { area, content: :fill(color) })
  prove @adds_to(old self, Drawing { area, shape: :fill(color) })
}

fn Frame.add_image(edit self, image: Image, x: Int, y: Int, opacity: u8) {
  area = @clip.crop(Rect(x, y, image.width, image.height))
  if area.is_empty() or opacity == 0 { return }
  @images.push(image)
  placed = PlacedImage { image: @images.size - 1, x, y, opacity }
  @commands.push(Command { area, content: :image(placed) })
  prove @adds_to(old self, Drawing { area, shape: :image(Picture { image, x, y, opacity }) })
}

fn Frame.index_of_font(edit self, font: Font) -> Size {
  if @fonts.find_last(font) is some(index) {
    // The two are equal, but may have been made separately. The next line is probably in this one
    // too, and a font is only quick to compare with its own copies.
    @fonts[index] = font
    return index
  }

  @fonts.push(font)
  @fonts.size - 1
}

// A claim can name this function's calls, and can't name a closure's.
fn call_draw<E>(edit frame: Frame, draw: fn(edit Frame) fails E) fails E { draw(edit frame) }

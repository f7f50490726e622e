// Says what a full redraw is, a pixel at a time. This is only for claims, and is never built.

import ./alignment { Horizontal, Vertical }
import ./color { Color, blended, mixed, opaque_alpha }
import ./font { Font, Metrics }
import ./geometry { Bounds, Rect }
import ./image { Image }

// A command, with its image or its font and text in place of their indexes.
pub spec data Drawing { area: Bounds, shape: Shape }

pub spec type Shape = fill(Color) | image(Picture) | line(Label)

pub spec data Picture { image: Image, x: Int, y: Int, opacity: u8 }
pub spec data Label { text: List<u8>, x: Int, y: Int, font: Font, color: Color }

// Lines of text, aligned in a box.
pub spec data Caption {
  lines: List<Text>,
  box: Rect,
  font: Font,
  color: Color,
  horizontal: Horizontal,
  vertical: Vertical,
}

// The color of a pixel after each drawing has gone over it, starting from black.
pub spec fn redraw(drawings: [Drawing], x: Int, y: Int) -> u32 {
  claim result >= opaque_alpha

  top = drawings.last() else return opaque_alpha
  top.over(redraw(drawings[..drawings.size - 1], x, y), x, y)
}

// The drawings that reach a cell, from the last opaque fill of all of it.
pub spec fn unhidden(drawings: [Drawing], cell: Bounds) -> [Drawing] {
  top = drawings.last() else return []
  if top.covers(cell) { return [top] }
  beneath = unhidden(drawings[..drawings.size - 1], cell)
  if top.area.overlaps(cell) { beneath + [top] } else { beneath }
}

// What's left of the drawings inside a clip.
pub spec fn limited_to(drawings: [Drawing], clip: Bounds) -> [Drawing] {
  top = drawings.last() else return []
  beneath = limited_to(drawings[..drawings.size - 1], clip)
  area = top.area.intersection(clip)
  if area.is_empty() { beneath } else { beneath + [Drawing { ..top, area }] }
}

pub proof fn outside_is_unchanged(
  beneath: [Drawing],
  above: [Drawing],
  clip: Bounds,
  x: Int,
  y: Int,
) {
  claim clip.has(x, y) or redraw(beneath + limited_to(above, clip), x, y) == redraw(beneath, x, y)

  if above.size > 0 {
    outside_is_unchanged(beneath, above[..above.size - 1], clip, x, y)
  }
}

pub spec fn Drawing.covers(self, cell: Bounds) -> Bool {
  @shape is :fill(color) and color.argb >= opaque_alpha and cell.is_part_of(@area)
}

pub spec fn Drawing.over(self, below: u32, x: Int, y: Int) -> u32 {
  if not @area.has(x, y) { return below }
  match @shape {
    :fill(color) => blended(below, color.argb, color.alpha())
    :image(picture) => picture.over(below, x, y)
    :line(label) => label.glyphs_over(below, label.length(), x, y)
  }
}

pub spec fn Picture.over(self, below: u32, x: Int, y: Int) -> u32 {
  argb = @image.pixels().get((y - @y) * @image.width + x - @x) else opaque_alpha
  blended(below, argb, u8(mixed(0, argb >> 24, @opacity)))
}

// Whether `own` has the colors of `image`, and the alphas that are nearest to `opacity` 255ths of
// its alphas. At 255, that's true of the image itself.
pub spec fn is_faded_copy(own: Image, image: Image, opacity: u8) -> Bool {
  opaque

  claim if opacity == 255 and own == image { result }

  own.width == image.width and own.height == image.height and every at, argb in image.pixels() {
    own.pixels().get(at) is some(faded)
      and faded % 0x100_0000 == argb % 0x100_0000
      and -127 <= (faded >> 24) * 255 - (argb >> 24) * opacity <= 127
  }
}

pub proof fn fades_like_copy(picture: Picture, own: Image, below: u32, x: Int, y: Int) {
  spec (across, down) = (x - picture.x, y - picture.y)

  claim if is_faded_copy(own, picture.image, picture.opacity)
      and 0 <= across < picture.image.width
      and 0 <= down < picture.image.height {
    own.pixels().get(down * own.width + across) is some(argb)
      and picture.over(below, x, y) == blended(below, argb, u8(argb >> 24))
  }
}

// Draws a text that may have several lines.
pub spec fn Label.over(self, below: u32, x: Int, y: Int) -> u32 {
  decreases @text.size
  claim if @color.alpha() == 0 and below >= opaque_alpha { result == below }
  claim if y < @y + @font.ink_top { result == below }
  claim if y >= @y + @text.size * @font.line_height + @font.ink_bottom { result == below }

  end = @text.find_where(byte => byte == '\n') else return @glyphs_over(below, @length(), x, y)
  first = Label {
    ..self,
    text: @text[..if end > 0 and @text[end - 1] == '\r' { end - 1 } else { end }],
  }

  rest = Label { ..self, text: @text[end + 1..], y: @y + @font.line_height }
  rest.over(first.glyphs_over(below, first.length(), x, y), x, y)
}

// Draws the first `count` characters of a line.
pub spec fn Label.glyphs_over(self, below: u32, count: Int, x: Int, y: Int) -> u32 {
  claim if @color.alpha() == 0 and below >= opaque_alpha { result == below }
  claim if below >= opaque_alpha { result >= opaque_alpha }
  claim result == below or (x >= @x + @font.ink_left and @font.ink_top <= y - @y < @font.ink_bottom)

  if count <= 0 { return below }
  earlier = @glyphs_over(below, count - 1, x, y)
  glyph = @glyph(count - 1)
  (across, down) = (x - @pen(count - 1) - glyph.left, y - @y - glyph.top)
  if not (0 <= across < glyph.width and 0 <= down < glyph.height) { return earlier }

  coverage = @font.coverage().get(glyph.start + down * glyph.width + across) else return earlier
  blended(earlier, @color.argb, u8(mixed(0, coverage, @color.alpha())))
}

pub spec fn Label.length(self) -> Int {
  claim 0 <= result <= @text.size

  proof each_char_has_a_byte(@text)

  utf8_chars(@text).size
}

proof fn each_char_has_a_byte(text: [u8]) { claim utf8_chars(text).size <= text.size }

pub spec fn Label.glyph(self, at: Int) -> Metrics { @font.glyph(utf8_chars(@text).get(at) else 0) }

// Where the pen is after `count` characters.
pub spec fn Label.pen(self, count: Int) -> Int {
  claim @x <= result <= @x + max(count, 0) * @font.max_advance

  if count <= 0 { @x } else { @pen(count - 1) + @glyph(count - 1).advance }
}

// Draws the first `count` lines as ordinary texts.
pub spec fn Caption.over(self, below: u32, count: Int, x: Int, y: Int) -> u32 {
  if not (0 < count <= @lines.size) { return below }
  @label(count - 1).over(@over(below, count - 1, x, y), x, y)
}

pub spec fn Caption.label(self, row: Int) -> Label {
  require 0 <= row < @lines.size

  text = @lines[row].bytes
  spare_width = max(0, @box.width - @font.total_advance(text))
  spare_height = max(0, @box.height - @lines.size * @font.line_height)
  across = match @horizontal {
    :left => 0
    :center => spare_width / 2
    :right => spare_width
  }

  down = match @vertical {
    :top => 0
    :middle => spare_height / 2
    :bottom => spare_height
  }

  Label {
    text,
    x: @box.x + across,
    y: @box.y + down + row * @font.line_height,
    font: @font,
    color: @color,
  }
}

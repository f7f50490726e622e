// Records what a caller wants on the screen. Nothing is painted until a Screen shows the frame.

import ./alignment { Horizontal, Vertical }
import ./color { Color, blended, opaque_alpha }
import ./drawing {
  Caption, Drawing, Label, Picture, Shape, fades_like_copy, is_faded_copy, limited_to,
  outside_is_unchanged, redraw,
}
import ./font { Font }
import ./geometry { Bounds, Rect, max_side }
import ./image { Image }

pub type Content = fill(Color) | image(PlacedImage) | line(Line)

// `image` is an index into the frame's images.
pub data PlacedImage { image: Size, x: Int, y: Int, opacity: u8 }

// One line of text. `font` is an index into the frame's fonts, and `start..end` into `all_text`.
pub data Line { font: Size, x: Int, y: Int, color: Color, start: Size, end: Size }

// `area` is the part of the content that's inside its clips, so clips need no commands of their
// own.
pub data Command { area: Bounds, content: Content }

// A description of the whole screen. Each command is drawn over the ones before it, starting from
// black.
pub type Frame {
  internal readonly commands: List<Command> = [],
  internal readonly images: List<Image> = [],
  internal readonly fonts: List<Font> = [],
  // All the lines share this, so that recording one doesn't need an allocation of its own.
  all_text: Text = "",
  clip: Bounds = Bounds.of_size(max_side, max_side),
}
  claim every command in @commands {
    match command.content {
      :fill(_) => true
      :image(placed) => placed.image < @images.size
        and -max_side <= placed.x <= max_side
        and -max_side <= placed.y <= max_side
      :line(line) => line.font < @fonts.size and line.start <= line.end <= @all_text.size
    }
  }

// The color that a full redraw of this frame gives a pixel.
pub spec fn Frame.color_at(self, x: Int, y: Int) -> u32 { redraw(@drawings(), x, y) }

// Whether the next command may draw on a pixel.
pub spec fn Frame.is_unclipped(self, x: Int, y: Int) -> Bool { @clip.has(x, y) }

internal spec fn Frame.drawings(self) -> [Drawing] {
  opaque

  claim result.size == @commands.size
  claim every at in 0..result.size { result[at] == @drawing(@commands[at]) }

  @commands.map(command => @drawing(command))
}

internal spec fn Frame.drawing(self, command: Command) -> Drawing {
  shape: Shape = match command.content {
    :fill(color) => :fill(color)
    :image(PlacedImage { image, x, y, opacity }) if image < @images.size =>
      :image(Picture { image: @images[image], x, y, opacity })
    :line(line) if @has_line(line) => :line(@label(line))
    // Only another frame's command has an index that's out of range.
    else => :fill(Color { argb: 0 })
  }

  Drawing { area: command.area, shape }
}

internal spec fn Frame.has_line(self, line: Line) -> Bool {
  line.font < @fonts.size and line.start <= line.end <= @all_text.size
}

internal spec fn Frame.label(self, line: Line) -> Label {
  require @has_line(line)

  Line { font, x, y, color, start, end } = line
  Label { text: @all_text.bytes[start..end], x, y, font: @fonts[font], color }
}

// Whether this is `earlier` with one more drawing.
spec fn Frame.adds_to(self, earlier: Frame, top: Drawing) -> Bool {
  claim if result {
    every x: Int {
      every y: Int { @color_at(x, y) == top.over(earlier.color_at(x, y), x, y) }
    }
  }

  @drawings() == earlier.drawings() + [top]
}

pub fn Frame.new() -> Frame {
  claim result.drawings().is_empty(), result.clip == Bounds.of_size(max_side, max_side)

  // This is room for a typical screen, which saves growing the lists a step at a time.
  var frame = Frame {}
  frame.commands.reserve(256)
  frame.all_text.reserve(2048)
  frame
}

// Most of a long list is above or below its clip. So each command starts with a quick test for
// that, which is inlined in the caller.
pub inline fn Frame.fill(edit self, rect: Rect, color: Color) {
  claim never panics
  claim @clip == old @clip
  claim every px: Int {
    every py: Int {
      below = (old self).color_at(px, py)
      @color_at(px, py)
        == if @is_unclipped(px, py) and rect.has(px, py) {
          blended(below, color.argb, color.alpha())
        } else {
          below
        }
    }
  }

  // An opaque fill hides each cell that it covers, in the sense that `Screen.show`'s claim needs.
  claim every cell: Bounds {
    if color.argb >= opaque_alpha and cell.is_part_of(@clip.crop(rect)) {
      @drawings().last() is some(top) and top.covers(cell)
    }
  }

  if @clip.may_reach(rect.y, rect.height) { @add_fill(rect, color) }
}

// Draws an image with its top left corner at (x, y). To draw a part of one, clip it. To fade it,
// give an `opacity`, and each pixel is blended with that many 255ths of its alpha.
pub inline fn Frame.image(edit self, image: Image, x: Int, y: Int, opacity: u8 = 255) {
  claim never panics
  claim @clip == old @clip
  claim every px: Int {
    every py: Int {
      below = (old self).color_at(px, py)
      @color_at(px, py)
        == if @is_unclipped(px, py) and Rect(x, y, image.width, image.height).has(px, py) {
          Picture { image, x, y, opacity }.over(below, px, py)
        } else {
          below
        }
    }
  }

  // It gives the pixels that a copy with the faded alphas would, at their own alphas.
  claim every own: Image {
    every px: Int {
      every py: Int {
        if is_faded_copy(own, image, opacity)
            and @is_unclipped(px, py)
            and Rect(x, y, image.width, image.height).has(px, py) {
          own.pixels().get((py - y) * own.width + px - x) is some(argb)
            and @color_at(px, py) == blended((old self).color_at(px, py), argb, u8(argb >> 24))
        }
      }
    }
  } by {
    fades_like_copy(Picture { image, x, y, opacity }, own, (old self).color_at(px, py), px, py)
  }

  // At 0 it's left out, so it can't cause a repaint.
  claim if opacity == 0 { identical(self, old self) }

  if @clip.may_reach(y, image.height) { @add_image(image, x, y, opacity) }
}

// Draws text with the top left of its first line at (x, y). LF or CR LF starts a new line.
pub inline fn Frame.text(edit self, text: Str, x: Int, y: Int, font: Font, color: Color) {
  claim never panics
  claim @clip == old @clip
  claim every px: Int {
    every py: Int {
      below = (old self).color_at(px, py)
      @color_at(px, py)
        == if @is_unclipped(px, py) {
          Label { text: text.bytes, x, y, font, color }.over(below, px, py)
        } else {
          below
        }
    }
  }

  if y >= Int(@clip.bottom) - font.ink_top { return }

  // A text has no more line breaks than bytes, so one that's far above the clip needn't be read.
  if text.size > max_side or y > Int(@clip.top) - font.ink_bottom - text.size * font.line_height {
    @add_text(text, x, y, font, color)
  }
}

// Draws the lines that `font.fit` gives for a rectangle's size, aligned in it and clipped to it.
pub inline fn Frame.text_box(
  edit self,
  text: Str,
  box: Rect,
  font: Font,
  color: Color,
  horizontal: Horizontal = :left,
  vertical: Vertical = :top,
) {
  spec lines = font.fit(text, box.width, box.height).lines
  spec caption = Caption { lines, box, font, color, horizontal, vertical }

  // No position or size can panic. These only look up glyphs, and add up their advances.
  claim never panics except [Font.glyph_id, Font.metrics, Font.line_width]
  claim @clip == old @clip
  claim every px: Int {
    every py: Int {
      below = (old self).color_at(px, py)
      @color_at(px, py)
        == if @is_unclipped(px, py) and box.has(px, py) {
          caption.over(below, lines.size, px, py)
        } else {
          below
        }
    }
  }

  if @clip.may_reach(box.y, box.height) { @add_box(text, box, font, color, horizontal, vertical) }
}

fn Frame.add_fill(edit self, rect: Rect, color: Color) {
  area = @clip.crop(rect)
  if area.is_empty() or color.alpha() == 0 { return }
  @commands.push(Command { area, content: :fill(color) })
  prove @adds_to(old self, Drawing { area, shape: :fill(color) })
}

fn Frame.add_image(edit self, image: Image, x: Int, y: Int, opacity: u8) {
  area = @clip.crop(Rect(x, y, image.width, image.height))
  if area.is_empty() or opacity == 0 { return }
  @images.push(image)
  placed = PlacedImage { image: @images.size - 1, x, y, opacity }
  @commands.push(Command { area, content: :image(placed) })
  prove @adds_to(old self, Drawing { area, shape: :image(Picture { image, x, y, opacity }) })
}

fn Frame.add_text(edit self, text: Str, x: Int, y: Int, font: Font, color: Color) {
  if color.alpha() == 0 { return }
  if text.has('\n') {
    @add_lines(text, x, y, font, color)
  } else {
    @add_line(text, x, y, font, color)
  }
}

fn Frame.add_lines(edit self, text: Str, x: Int, y: Int, font: Font, color: Color) {
  claim @clip == old @clip
  claim every px: Int {
    every py: Int {
      below = (old self).color_at(px, py)
      @color_at(px, py)
        == if @is_unclipped(px, py) {
          Label { text: text.bytes, x, y, font, color }.over(below, px, py)
        } else {
          below
        }
    }
  }

  var rest = text, top = y
  while rest.cut('\n') is (line, some(after)) {
    invariant every px: Int {
      every py: Int {
        if @is_unclipped(px, py) {
          Label { text: rest.bytes, x, y: top, font, color }.over(@color_at(px, py), px, py)
            == Label { text: text.bytes, x, y, font, color }.over(
              (old self).color_at(px, py),
              px,
              py,
            )
        } else {
          @color_at(px, py) == (old self).color_at(px, py)
        }
      }
    }

    @add_line(line.trim_suffix("\r"), x, top, font, color)
    rest = after
    top = top.saturating_add(font.line_height)  // This only saturates far below every screen.
  }

  @add_line(rest, x, top, font, color)
}

// The line isn't measured, so its area goes on to the clip's right edge.
inline fn Frame.add_line(edit self, text: Str, x: Int, y: Int, font: Font, color: Color) {
  spec label = Label { text: text.bytes, x, y, font, color }

  claim never panics
  claim @clip == old @clip
  claim every px: Int {
    every py: Int {
      below = (old self).color_at(px, py)
      @color_at(px, py)
        == if @is_unclipped(px, py) {
          label.glyphs_over(below, label.length(), px, py)
        } else {
          below
        }
    }
  }

  if y >= Int(@clip.bottom) - font.ink_top or y <= Int(@clip.top) - font.ink_bottom { return }
  top = u16(max(y + font.ink_top, Int(@clip.top)))
  bottom = u16(min(y + font.ink_bottom, Int(@clip.bottom)))
  left = x.clamp(Int(@clip.left) - font.ink_left, max_side - font.ink_left) + font.ink_left
  area = Bounds { left: u16(left), top, right: @clip.right, bottom }
  if area.is_empty() { return }

  start = @all_text.size
  @all_text.add(text)
  line = Line { font: @index_of_font(font), x, y, color, start, end: @all_text.size }
  @commands.push(Command { area, content: :line(line) })
  prove @adds_to(old self, Drawing { area, shape: :line(label) })
}

fn Frame.add_box(
  edit self,
  text: Str,
  box: Rect,
  font: Font,
  color: Color,
  horizontal: Horizontal,
  vertical: Vertical,
) {
  clip = @clip.crop(box)
  if clip.is_empty() { return }
  lines = font.fit(text, box.width, box.height).lines

  // No closure runs here, so this needn't pay for a frame of its own, as `clipped` does.
  outer = replace(edit @clip, clip)

  // The box starts on or before the largest screen, so a sum only saturates far past its end.
  top = box.y.saturating_add(vertical.offset(box.height, lines.size * font.line_height))
  spec caption = Caption { lines, box, font, color, horizontal, vertical }
  for row, line in lines {
    invariant every px: Int {
      every py: Int {
        below = (old self).color_at(px, py)
        @color_at(px, py) == if clip.has(px, py) { caption.over(below, row, px, py) } else { below }
      }
    }

    x = box.x.saturating_add(horizontal.offset(box.width, font.width_of(line)))
    @text(line, x, top.saturating_add(row * font.line_height), font, color)
  }

  @clip = outer
}

fn Frame.index_of_font(edit self, font: Font) -> Size {
  if @fonts.find_last(font) is some(index) {
    // The two are equal, but may have been made separately. The next line is probably in this one
    // too, and a font is only quick to compare with its own copies.
    @fonts[index] = font
    return index
  }

  @fonts.push(font)
  @fonts.size - 1
}

internal fn Frame.text_of(self, line: Line) -> Str { @all_text[line.start..line.end] }

// This is quicker than `text_of`, which checks that it doesn't cut a character in two.
internal fn Frame.bytes_of(self, line: Line) -> [u8] { @all_text.bytes[line.start..line.end] }

// Returns a command's area, without the part that a line is too short to reach.
internal fn Frame.reach_of(self, command: Command) -> Bounds {
  claim if @drawing(command).shape is :line(label) {
    right = label.x + (label.text.size - 1) * label.font.max_advance + label.font.ink_right
    result == Bounds { ..command.area, right: u16(max(0, min(right, command.area.right))) }
  }

  :line(line) = command.content else return command.area
  font = @fonts[line.font]
  right = i128(line.x) + i128(line.end - line.start - 1) * font.max_advance + font.ink_right
  Bounds { ..command.area, right: u16(max(0, min(right, i128(command.area.right)))) }
}

// Calls `draw` on an empty frame, and draws what it leaves there over this one. That only shows
// inside `rect` and any clips around it, even if `draw` assigns another frame to its own.
pub fn Frame.clipped<E>(edit self, rect: Rect, draw: fn(edit Frame) fails E) fails E {
  spec narrower = (old @clip).crop(rect)

  // Whatever the closure does, the earlier commands stay, and nothing outside the clip changes.
  claim @drawings().size >= (old self).drawings().size
    and @drawings()[..(old self).drawings().size] == (old self).drawings()
  claim every x: Int {
    every y: Int {
      ((old self).is_unclipped(x, y) and rect.has(x, y))
        or @color_at(x, y) == (old self).color_at(x, y)
    }
  }

  // What the closure leaves is drawn on top, inside the clip, whether it returns or fails.
  claim every call_draw(inside, _) returned _ {
    @drawings() == (old self).drawings() + limited_to(inside.drawings(), narrower)
  } except [draw]

  claim every call_draw(inside, _) failed _ {
    @drawings() == (old self).drawings() + limited_to(inside.drawings(), narrower)
  } except [draw]

  // The closure is called once, on an empty frame with the narrower clip.
  claim call_draw.calls.size == 1 except [draw]
  claim before call_draw(inside, _) {
    inside.drawings().is_empty() and every x: Int {
      every y: Int {
        inside.is_unclipped(x, y) == ((old self).is_unclipped(x, y) and rect.has(x, y))
      }
    }
  } except [draw]

  claim @clip == old @clip

  // The closure may replace its whole frame, clip and all, so it gets one of its own.
  clip = @clip.crop(rect)
  var inside = Frame { ..Frame(), clip }
  call_draw(edit inside, draw) catch e {
    @add_frame(inside, clip)
    fail e
  }

  @add_frame(inside, clip)
}

// Draws another frame's commands over this one's, wherever they're inside `clip`.
fn Frame.add_frame(edit self, top: Frame, clip: Bounds) {
  claim @clip == old @clip
  claim @drawings() == (old self).drawings() + limited_to(top.drawings(), clip)
  claim every x: Int {
    every y: Int {
      clip.has(x, y) or @color_at(x, y) == (old self).color_at(x, y)
    }
  } by {
    outside_is_unchanged((old self).drawings(), top.drawings(), clip, x, y)
  }

  var font_indexes = List<Size>()
  for done, font in top.fonts {
    invariant @drawings() == (old self).drawings(), font_indexes.size == done
    invariant every at, index in font_indexes { @fonts.get(index) == top.fonts[at] }

    font_indexes.push(@index_of_font(font))
  }

  for done, command in top.commands {
    invariant @drawings() == (old self).drawings() + limited_to(top.drawings()[..done], clip)

    area = command.area.intersection(clip)
    if area.is_empty() { continue }
    content: Content = match command.content {
      :fill(color) => :fill(color)
      :image(placed) => {
        @images.push(top.images[placed.image])
        :image(PlacedImage { ..placed, image: @images.size - 1 })
      }
      :line(line) => {
        start = @all_text.size
        @all_text.add(top.text_of(line))
        :line(Line { ..line, font: font_indexes[line.font], start, end: @all_text.size })
      }
    }

    @commands.push(Command { area, content })
  }
}

// A claim can name this function's calls, and can't name a closure's.
fn call_draw<E>(edit frame: Frame, draw: fn(edit Frame) fails E) fails E { draw(edit frame) }

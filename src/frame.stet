// Records what a caller wants on the screen. Nothing is painted until a Screen shows the frame.

import ./color { Color }
import ./font { Font }
import ./geometry { Bounds, Rect, max_side }
import ./image { Image }

pub type Content = fill(Color) | image(PlacedImage) | line(Line)

// `image` is an index into the frame's images.
pub data PlacedImage { image: Size, x: Int, y: Int }

// One line of text. `font` is an index into the frame's fonts, and `start..end` into its letters.
pub data Line { font: Size, x: Int, y: Int, color: Color, start: Size, end: Size }

// `area` is the part of the content that's inside its clips, so clips need no commands of their
// own.
pub data Command { area: Bounds, content: Content }

// A description of the whole screen. Each command is drawn over the ones before it, starting from
// black.
pub type Frame {
  internal commands: List<Command> = [],
  internal images: List<Image> = [],
  internal fonts: List<Font> = [],
  // All the lines share this, so that recording one doesn't need an allocation of its own.
  letters: Text = "",
  clip: Bounds = Bounds.of_size(max_side, max_side),
}

pub fn Frame.new() -> Frame {
  // This is room for a typical screen, which saves growing the lists a step at a time.
  var frame = Frame {}
  frame.commands.reserve(256)
  frame.letters.reserve(2048)
  frame
}

// Most of a long list is above or below its clip. So each command starts with a quick test for
// that, which is inlined in the caller.
pub inline fn Frame.fill(edit self, rect: Rect, color: Color) {
  if @clip.may_reach(rect.y, rect.height) { @add_fill(rect, color) }
}

// Draws an image with its top left corner at (x, y). To draw a part of one, clip it.
pub inline fn Frame.image(edit self, image: Image, x: Int, y: Int) {
  if @clip.may_reach(y, image.height) { @add_image(image, x, y) }
}

// Draws text with the top left of its first line at (x, y). LF or CR LF starts a new line.
pub inline fn Frame.text(edit self, text: Str, x: Int, y: Int, font: Font, color: Color) {
  if y >= Int(@clip.bottom) - font.ink_top { return }

  // A text has no more line breaks than bytes, so one that's far above the clip needn't be read.
  if text.size > max_side or y > Int(@clip.top) - font.ink_bottom - text.size * font.line_height {
    @add_text(text, x, y, font, color)
  }
}

fn Frame.add_fill(edit self, rect: Rect, color: Color) {
  area = @clip.crop(rect)
  if area.is_empty() or color.alpha() == 0 { return }
  @commands.push(Command { area, content: :fill(color) })
}

fn Frame.add_image(edit self, image: Image, x: Int, y: Int) {
  area = @clip.crop(Rect(x, y, image.width, image.height))
  if area.is_empty() { return }
  @commands.push(Command { area, content: :image(PlacedImage { image: @images.size, x, y }) })
  @images.push(image)
}

fn Frame.add_text(edit self, text: Str, x: Int, y: Int, font: Font, color: Color) {
  if color.alpha() == 0 { return }
  if text.has('\n') {
    @add_lines(text, x, y, font, color)
  } else {
    @add_line(text, x, y, font, color)
  }
}

fn Frame.add_lines(edit self, text: Str, x: Int, y: Int, font: Font, color: Color) {
  var rest = text, top = y
  while rest.cut('\n') is (line, some(after)) {
    @add_line(line.trim_suffix("\r"), x, top, font, color)
    rest = after
    top = top.saturating_add(font.line_height)  // This only saturates far below every screen.
  }

  @add_line(rest, x, top, font, color)
}

// The line isn't measured, so its area goes on to the clip's right edge.
inline fn Frame.add_line(edit self, text: Str, x: Int, y: Int, font: Font, color: Color) {
  if y >= Int(@clip.bottom) - font.ink_top or y <= Int(@clip.top) - font.ink_bottom { return }
  top = u16(max(y + font.ink_top, Int(@clip.top)))
  bottom = u16(min(y + font.ink_bottom, Int(@clip.bottom)))
  left = x.clamp(Int(@clip.left) - font.ink_left, max_side - font.ink_left) + font.ink_left
  area = Bounds { left: u16(left), top, right: @clip.right, bottom }
  if area.is_empty() { return }

  start = @letters.size
  @letters.add(text)
  line = Line { font: @index_of_font(font), x, y, color, start, end: @letters.size }
  @commands.push(Command { area, content: :line(line) })
}

fn Frame.index_of_font(edit self, font: Font) -> Size {
  if @fonts.find_last(font) is some(index) { return index }
  @fonts.push(font)
  @fonts.size - 1
}

internal fn Frame.text_of(self, line: Line) -> Str { @letters[line.start..line.end] }

// This is quicker than `text_of`, which checks that it doesn't cut a character in two.
internal fn Frame.bytes_of(self, line: Line) -> [u8] { @letters.bytes[line.start..line.end] }

// Returns a command's area, without the part that a line is too short to reach.
internal fn Frame.reach_of(self, command: Command) -> Bounds {
  :line(line) = command.content else return command.area
  font = @fonts[line.font]
  right = i128(line.x) + i128(line.end - line.start - 1) * font.max_advance + font.ink_right
  Bounds { ..command.area, right: u16(max(0, min(right, i128(command.area.right)))) }
}

// Calls `draw`, whose commands only show inside `rect` and any clips around it.
pub fn Frame.clipped<E>(edit self, rect: Rect, draw: fn(edit Frame) fails E) fails E {
  claim @clip == old @clip

  outer = @clip
  @clip = outer.crop(rect)
  draw(edit self) catch e {
    @clip = outer
    fail e
  }

  @clip = outer
}

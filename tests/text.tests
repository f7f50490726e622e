// Tests of drawing and measuring text, and of telling fonts apart. Text in a box is tested in
// fitting.tests and boxes.tests.

import repaint { Font, Frame, Glyph, Rect, Screen }
import ./support/colors { red, white }

// Draws in a font whose x is a solid pixel, and whose other characters are faint ones.
fn frame_saying(text: Str) -> Frame {
  solid = Glyph { width: 1, height: 1, coverage: [255], advance: 2 }
  font = Font(1, Map.of_pairs([('x', solid)]), Glyph { ..solid, coverage: [51] })
  var frame = Frame()
  frame.text(text, 0, 0, font, red)
  frame
}

test "text is blended by its coverage, a line at a time" {
  var screen = Screen(3, 2, 2)
  _ = screen.show(frame_saying(each("x?\né", "x?\r\né")))
  expect screen.pixels().map(pixel => (pixel >> 16) & 0xff) == [255, 0, 51, 51, 0, 0]
}

test "text that starts far above the screen reaches it by its line breaks" {
  breaks = each(1, 9, 70_000)
  var frame = Frame(), screen = Screen(1, 1)
  frame.text("\n".repeat(breaks) + "x", 1, 1 - 3 * breaks, overhanging_font(), red)
  _ = screen.show(frame)
  expect screen.pixels() == [red.argb]
}

test "changing one letter only repaints its cell" {
  var screen = Screen(16, 4, 4)
  _ = screen.show(frame_saying("xxxxxxxx"))
  expect screen.show(frame_saying("xxxxx?xx")) == [Rect(8, 0, 4, 4)]
}

// Its one glyph is a column that gets darker going down, and that starts above and left of the pen.
fn overhanging_font() -> Font {
  Font(3, Map(), Glyph {
    width: 1,
    height: 3,
    coverage: [255, 51, 1],
    advance: 1,
    left: -1,
    top: -1,
  })
}

test "text that scrolls up behind a slit is repainted, though its area stays the same" {
  var screen = Screen(1, 1)
  for (y, expected) in [(1, red.argb), (0, u32(0xff33_0000))] {
    var frame = Frame()
    frame.clipped(Rect(0, 0, 1, 1), (edit slit) => slit.text("x", 1, y, overhanging_font(), red))
    expect screen.show(frame) == [Rect(0, 0, 1, 1)] and screen.pixels() == [expected]
  }
}

test "no text far off the screen panics, or wraps around onto it" {
  far = each(Int.min_value(), -(1 << 32), -65_536, 65_534, 65_536, 1 << 32, Int.max_value())
  (x, y) = each((far, 1), (1, far), (far, far))
  var frame = Frame(), screen = Screen(8, 8)
  frame.text("xx\nxx", x, y, overhanging_font(), red)

  _ = screen.show(Frame())
  expect screen.show(frame).is_empty()
}

test "a glyph is drawn even if it's as far from its pen as it can be" {
  (left, top) = (each(i16.min_value(), i16.max_value()), each(i16.min_value(), i16.max_value()))
  dot = Glyph { width: 1, height: 1, coverage: [255], advance: 65_535, left, top }
  var screen = Screen(16, 1, 8)
  _ = screen.show(Frame())

  // Only the second glyph of the second line is on the screen.
  var frame = Frame()
  frame.text("xxx\nxxx", 9 - 65_535 - Int(left), -65_535 - Int(top), Font(65_535, Map(), dot), red)
  expect screen.show(frame) == [Rect(8, 0, 8, 1)] and screen.pixels().find(red.argb) == 9
}

// Besides any other character, a text has those that line splitters tend to treat specially.
type Piece = line_feed | carriage_return | byte_order_mark | line_separator | space | other(Char)

fn Piece.char(self) -> Char {
  match self {
    :line_feed => '\n'
    :carriage_return => '\r'
    :byte_order_mark => '\u{feff}'
    :line_separator => '\u{2028}'
    :space => ' '
    :other(char) => char
  }
}

fn bar(width: u8) -> Glyph {
  Glyph { width, height: 1, coverage: List.filled(width, 255), advance: width }
}

test "a text is as wide as what's drawn for it" (pieces: List<Piece>) {
  var text = ""
  for piece in pieces { text.push_char(piece.char()) }

  // Each glyph inks all of its advance, and each line is drawn over the one before.
  font = Font(0, Map.of_pairs([(' ', bar(1)), ('\r', bar(2))]), bar(3))
  var frame = Frame(), screen = Screen(3 * pieces.size + 1, 1)
  frame.text(text, 0, 0, font, white)
  _ = screen.show(frame)
  expect font.width_of(text) == screen.pixels().count(pixel => pixel == white.argb)
}

// Its x has two pixels, and `coverage` is the second one's.
fn font_with(coverage: u8) -> Font {
  glyph = Glyph { width: 2, height: 1, coverage: [255, coverage], advance: 2 }
  Font(1, Map.of_pairs([('x', glyph)]), Glyph { ..glyph, coverage: [0, 0] })
}

fn departures(heading: Font, labels: Font, has_clips: Bool) -> Frame {
  var frame = Frame()
  frame.text("x", 0, 0, heading, white)
  for y in 1..3 {
    if has_clips {
      frame.clipped(Rect(0, y, 2, 1), (edit inside) => inside.text("x", 0, y, labels, white))
    } else {
      frame.text("x", 0, y, labels, white)
    }
  }

  frame
}

fn blues_on(screen: Screen) -> List<u32> { screen.pixels().map(pixel => pixel & 0xff) }

test "a font that's made twice is the same font, unless one pixel differs" {
  (font, has_clips) = (font_with(100), each(false, true))
  var screen = Screen(2, 3, 1)
  _ = screen.show(departures(font, font, has_clips))

  expect screen.show(departures(font, font_with(100), has_clips)).is_empty()
  expect blues_on(screen) == [255, 100, 255, 100, 255, 100]

  expect screen.show(departures(font, font_with(101), has_clips)) == [Rect(0, 1, 2, 2)]
  expect blues_on(screen) == [255, 100, 255, 101, 255, 101]
}

test "a change to a glyph that isn't drawn still repaints the font's text" {
  dot = Glyph { width: 1, height: 1, coverage: [255], advance: 1 }
  var first = Frame(), second = Frame(), screen = Screen(16, 8, 8)
  first.text("a", 9, 0, Font(1, Map.of_pairs([('a', dot), ('b', dot)]), dot), white)
  faint = Glyph { ..dot, coverage: [51] }
  second.text("a", 9, 0, Font(1, Map.of_pairs([('a', dot), ('b', faint)]), dot), white)

  _ = screen.show(first)
  before = copy screen.pixels()
  expect screen.show(second) == [Rect(8, 0, 8, 8)]
  expect screen.pixels() == before
}

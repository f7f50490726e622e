import ../tests/support/colors { blue, green, red }
import ./color { Color }
import ./font { Font, Glyph }
import ./image { Image }

fn with_fills(fills: [(Rect, Color)]) -> Frame {
  var frame = Frame()
  for (rect, color) in fills { frame.fill(rect, color) }
  frame
}

test "the first frame repaints the whole screen, even if it's empty" {
  var screen = Screen(20, 10, 8)
  expect screen.show(Frame()) == [Rect(0, 0, 20, 10)]
  expect screen.pixels().all(pixel => pixel == 0xff00_0000)
}

test "an unchanged frame writes no pixels" {
  frame = with_fills([(Rect(0, 0, 20, 10), red), (Rect(3, 3, 9, 9), blue.with_alpha(99))])
  var screen = Screen(20, 10, 8)
  _ = screen.show(frame)

  // Without a buffer, any write would panic.
  screen.buffer = []
  expect screen.show(frame).is_empty()
}

test "a hidden change writes no pixels, though its cells are compared" {
  cover = (Rect(0, 0, 20, 8), blue)
  var screen = Screen(20, 8, 8)
  _ = screen.show(with_fills([(Rect(1, 1, 18, 3), red), cover]))

  // The one row is given an empty buffer, so here too any write would panic.
  screen.buffer = []
  expect screen.show(with_fills([(Rect(2, 4, 17, 3), red), cover])).is_empty()
}

test "a move repaints where the shape was and where it is" {
  var screen = Screen(32, 8, 8)
  _ = screen.show(with_fills([(Rect(1, 0, 2, 2), red)]))
  expect screen.show(with_fills([(Rect(25, 0, 2, 2), red)]))
    == [Rect(0, 0, 8, 8), Rect(24, 0, 8, 8)]
  expect screen.pixels()[1] == 0xff00_0000 and screen.pixels()[25] == red.argb
}

test "a growing bar only repaints its end" {
  var screen = Screen(32, 8, 8)
  _ = screen.show(with_fills([(Rect(0, 2, 18, 3), red)]))
  expect screen.show(with_fills([(Rect(0, 2, 19, 3), red)])) == [Rect(16, 0, 8, 8)]
}

test "a change is repainted even if its fingerprint is the same" {
  all = Rect(0, 0, 4, 4)
  var screen = Screen(4, 4, 4)
  _ = screen.show(with_fills([
    (all, Color { argb: 0x8c3afde0 }),
    (all, Color { argb: 0xb86b1264 }),
  ]))
  before = screen

  frame = with_fills([(all, Color { argb: 0x5b7024a0 }), (all, Color { argb: 0x69b6bf65 })])
  expect screen.show(frame) == [all]
  expect screen.rows[0].fingerprints == before.rows[0].fingerprints
  expect screen.pixels() != before.pixels()
}

// A glyph's width isn't in its fingerprint, and at this height these two have the same origin.
test "glyphs with the same fingerprint are told apart, even beneath another command" {
  narrow = Glyph { width: 2, height: 2, coverage: List.filled(4, 255), advance: 2 }
  wide = Glyph { width: 3, height: 2, coverage: List.filled(6, 51), advance: 3 }
  font = Font(2, Map.of_pairs([('a', narrow), ('b', wide)]), narrow)

  var screen = Screen(2, 8, 8), fingerprints = List<u32>()
  for (text, expected) in [("a", red.argb), ("b", u32(0xff33_0000))] {
    var frame = Frame()
    frame.text(text, 0, 4, font, red)
    frame.fill(Rect(0, 0, 1, 1), blue)
    expect screen.show(frame) == [Rect(0, 0, 2, 8)] and screen.pixels()[8] == expected
    fingerprints.push(screen.rows[0].fingerprints[0])
  }

  expect fingerprints[0] == fingerprints[1]
}

test "fonts with the same fingerprint are told apart" {
  dot = Glyph { width: 1, height: 1, coverage: [255], advance: 1 }
  solid = Font(1, Map(), dot)
  var faint = Font(1, Map(), Glyph { ..dot, coverage: [51] })
  faint.fingerprint = solid.fingerprint

  var frame = Frame(), screen = Screen(3, 1)
  frame.text("x", 0, 0, solid, red)
  frame.text("x", 1, 0, faint, red)
  frame.clipped(Rect(2, 0, 1, 1), (edit inside) => inside.text("x", 2, 0, solid, red))
  _ = screen.show(frame)
  expect screen.pixels() == [red.argb, 0xff33_0000, red.argb]
}

test "a screen with no pixels has nothing to repaint" {
  var screen = each(Screen(0, 9), Screen(9, 0))
  expect screen.show(with_fills([(Rect(0, 0, 5, 5), red)])).is_empty()
}

test "the longest screens are painted to their last pixel" {
  (width, height) = each((65_535, 1), (1, 65_535))
  var screen = Screen(width, height, each(64, 32_768))
  frame = with_fills([(Rect(width - 1, height - 1, 9, 9), red)])
  expect screen.show(frame) == [Rect(0, 0, width, height)]
  expect screen.pixels().find(red.argb) == 65_534
}

// Changes the color of a whole 20 by 8 screen beneath a cover, and returns what's repainted.
fn repainted_beneath(cover: Rect, color: Color) -> List<Rect> {
  var screen = Screen(20, 8, 8)
  _ = screen.show(with_fills([(Rect(0, 0, 20, 8), red), (cover, color)]))
  screen.show(with_fills([(Rect(0, 0, 20, 8), green), (cover, color)]))
}

test "a change beneath an opaque fill of a whole cell doesn't repaint that cell" {
  expect repainted_beneath(Rect(8, 0, 8, 8), blue) == [Rect(0, 0, 8, 8), Rect(16, 0, 4, 8)]
  expect repainted_beneath(Rect(0, 0, 20, 8), blue).is_empty()
}

test "a fill that's translucent, or a pixel short on any side, hides nothing" {
  expect repainted_beneath(Rect(8, 0, 8, 8), blue.with_alpha(254)) == [Rect(0, 0, 20, 8)]

  short = each(Rect(9, 0, 7, 8), Rect(8, 1, 8, 7), Rect(8, 0, 7, 8), Rect(8, 0, 8, 7))
  expect repainted_beneath(short, blue) == [Rect(0, 0, 20, 8)]
}

test "two fills that only cover a cell together hide nothing" {
  (cell, left, right) = (Rect(0, 0, 8, 8), Rect(0, 0, 4, 8), Rect(4, 0, 4, 8))
  var screen = Screen(16, 8, 8)
  _ = screen.show(with_fills([(cell, red), (left, blue), (right, blue)]))
  before = copy screen.pixels()

  expect screen.show(with_fills([(cell, green), (left, blue), (right, blue)])) == [cell]
  expect screen.pixels() == before
}

test "showing a frame on a copy of a screen leaves the original as it was" {
  cell = Rect(0, 0, 8, 8)
  var original = Screen(16, 8, 8)
  _ = original.show(with_fills([(cell, red)]))
  before = copy original.pixels()

  var other = copy original
  expect other.show(with_fills([(cell, blue)])) == [cell] and other.pixels()[0] == blue.argb
  expect original.pixels() == before and before[0] == red.argb
  expect original.show(with_fills([(cell, red)])).is_empty()
}

fn with_image(image: Image, x: Int) -> Frame {
  var frame = with_fills([(Rect(0, 0, 99, 99), blue)])
  frame.image(image, x, 0)
  frame
}

test "an image is blended by the alpha of each pixel" {
  var screen = Screen(4, 1, 2)
  _ = screen.show(with_image(Image(4, 1, [0xffff_ffff, 0xffff_0000, 0x33ff_0000, 0x00ff_0000]), -1))
  expect screen.pixels() == [red.argb, 0xff33_00cc, blue.argb, blue.argb]
}

test "an image is repainted when its pixels change, and not when it's just made again" {
  var screen = Screen(16, 8, 8)
  _ = screen.show(with_image(Image(1, 1, [red.argb]), 9))
  expect screen.show(with_image(Image(1, 1, [red.argb]), 9)).is_empty()
  expect screen.show(with_image(Image(1, 1, [0xffff_0001]), 9)) == [Rect(8, 0, 8, 8)]
  expect screen.pixels()[9] == 0xffff_0001
}

test "images and fonts that are no longer drawn aren't kept" {
  dot = Glyph { width: 1, height: 1, coverage: [255], advance: 1 }
  var screen = Screen(8, 8)
  for tick in 0..100 {
    (image, font) = (Image(1, 1, [u32(tick)]), Font(tick, Map(), dot))
    var frame = with_image(image, 0)
    frame.text("x", 0, 0, font, red)
    _ = screen.show(frame)

    // An id is only used again once its value is dropped, and just two frames' are ever needed.
    expect screen.assets.images.get(u32(tick % 2)) == image
    expect screen.assets.fonts.get(u32(tick % 2)) == font
  }
}

test "no fill or image far off the screen panics, or wraps around onto it" {
  far = each(Int.min_value(), -(1 << 32), -65_536, 65_534, 65_536, 1 << 32, Int.max_value())
  (x, y) = each((far, 1), (1, far), (far, far))
  var frame = Frame(), screen = Screen(8, 8)
  frame.fill(Rect(x, y, 4, 4), red)
  frame.image(Image(1, 1, [red.argb]), x, y)

  _ = screen.show(Frame())
  expect screen.show(frame).is_empty()
}

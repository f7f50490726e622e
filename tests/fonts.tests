import repaint { Color, Font, Frame, Glyph, Rect, Screen }

const white = Color(0xffffff)

// Its x has two pixels, and `coverage` is the second one's.
fn font_with(coverage: u8) -> Font {
  glyph = Glyph { width: 2, height: 1, coverage: [255, coverage], advance: 2 }
  Font(1, Map.of_pairs([('x', glyph)]), Glyph { ..glyph, coverage: [0, 0] })
}

fn departures(heading: Font, labels: Font, has_clips: Bool) -> Frame {
  var frame = Frame()
  frame.text("x", 0, 0, heading, white)
  for y in 1..3 {
    if has_clips {
      frame.clipped(Rect(0, y, 2, 1), (edit inside) => inside.text("x", 0, y, labels, white))
    } else {
      frame.text("x", 0, y, labels, white)
    }
  }

  frame
}

fn blues_on(screen: Screen) -> List<u32> { screen.pixels().map(pixel => pixel & 0xff) }

test "a font that's made twice is the same font, unless one pixel differs" {
  (font, has_clips) = (font_with(100), each(false, true))
  var screen = Screen(2, 3, 1)
  _ = screen.show(departures(font, font, has_clips))

  expect screen.show(departures(font, font_with(100), has_clips)).is_empty()
  expect blues_on(screen) == [255, 100, 255, 100, 255, 100]

  expect screen.show(departures(font, font_with(101), has_clips)) == [Rect(0, 1, 2, 2)]
  expect blues_on(screen) == [255, 100, 255, 101, 255, 101]
}

test "a change to a glyph that isn't drawn still repaints the font's text" {
  dot = Glyph { width: 1, height: 1, coverage: [255], advance: 1 }
  var first = Frame(), second = Frame(), screen = Screen(16, 8, 8)
  first.text("a", 9, 0, Font(1, Map.of_pairs([('a', dot), ('b', dot)]), dot), white)
  faint = Glyph { ..dot, coverage: [51] }
  second.text("a", 9, 0, Font(1, Map.of_pairs([('a', dot), ('b', faint)]), dot), white)

  _ = screen.show(first)
  before = copy screen.pixels()
  expect screen.show(second) == [Rect(8, 0, 8, 8)]
  expect screen.pixels() == before
}

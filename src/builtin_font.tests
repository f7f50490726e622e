import ./color { Color }
import ./frame { Frame }
import ./screen { Screen }

test "it draws letters, spaces, descenders and a box for what it lacks" {
  var frame = Frame(), screen = Screen(23, 9)
  frame.text("A gé", 0, 0, at_scale(1), Color(0xffffff))
  _ = screen.show(frame)

  dots = screen.pixels().map(pixel => if pixel == 0xffff_ffff { u8('#') } else { u8('.') })
  expect dots.chunks(23).map(row => row.utf8_lossy()).join("\n") == """
    .###..............#####
    #...#.............#...#
    #...#........####.#...#
    #####.......#...#.#...#
    #...#.......#...#.#...#
    #...#.......#...#.#...#
    #...#........####.#####
    ................#......
    .............###.......
    """
}

test "no two printable characters look the same" {
  font = at_scale(1)
  glyphs = List.filled_by(96, index => copy font.glyph(font.glyph_id(Char(u8(32 + index)))))
  for glyph in glyphs { expect glyphs.count(other => other == glyph) == 1 }
}

test "scaling makes each dot a square" {
  (small, large) = (at_scale(1), at_scale(3))
  expect large.width_of("Gate") == 72 and large.line_height == 30

  dots = small.glyph(small.glyph_id('g'))
  squares = large.glyph(large.glyph_id('g'))
  expect (squares.width, squares.height, squares.top) == (15, 21, 6)
  for at, coverage in squares.coverage {
    expect coverage == dots.coverage[at / 45 * 5 + at % 15 / 3]
  }
}

import ./color { Color }
import ./font { Metrics }
import ./frame { Frame }
import ./screen { Screen }

test "it draws letters, spaces, descenders and a box for what it lacks" {
  var frame = Frame(), screen = Screen(23, 9)
  frame.text("A gé", 0, 0, at_scale(1), Color(0xffffff))
  _ = screen.show(frame)

  dots = screen.pixels().map(pixel => if pixel == 0xffff_ffff { u8('#') } else { u8('.') })
  expect dots.chunks(23).map(row => row.utf8_lossy()).join("\n") == """
    .###..............#####
    #...#.............#...#
    #...#........####.#...#
    #####.......#...#.#...#
    #...#.......#...#.#...#
    #...#.......#...#.#...#
    #...#........####.#####
    ................#......
    .............###.......
    """
}

fn glyph_of(font: Font, char: Char) -> Glyph {
  Metrics { start, width, height, advance, left, top } = font.metrics(font.glyph_id(char))
  coverage = font.coverage()[start..][..width * height]
  Glyph { width, height, coverage, advance, left: i16(left), top: i16(top) }
}

test "no two printable characters look the same" {
  font = at_scale(1)
  glyphs = List.filled_by(96, index => glyph_of(font, Char(u8(32 + index))))
  for glyph in glyphs { expect glyphs.count(other => other == glyph) == 1 }
}

test "scaling makes each dot a square" {
  (small, large) = (at_scale(1), at_scale(3))
  expect large.width_of("Gate") == 72 and large.line_height == 30

  dots = glyph_of(small, 'g')
  squares = glyph_of(large, 'g')
  expect (squares.width, squares.height, squares.top) == (15, 21, 6)
  for at, coverage in squares.coverage {
    expect coverage == dots.coverage[at / 45 * 5 + at % 15 / 3]
  }
}

fn dot(advance: Side) -> Glyph { Glyph { width: 1, height: 1, coverage: [255], advance } }

test "a text is as wide as its widest line, and a missing character uses the fallback" {
  font = Font(9, Map.of_pairs([('a', dot(1)), ('東', dot(10))]), dot(100))
  expect font.width_of("") == 0
  expect font.width_of("a東éz") == 211
  expect font.width_of("a\r\naaa\naa") == 3
}

test "fonts with the same glyphs are equal, whatever their order" {
  font = Font(9, Map.of_pairs([('a', dot(1)), ('b', dot(2))]), dot(3))
  expect font == Font(9, Map.of_pairs([('b', dot(2)), ('a', dot(1))]), dot(3))
  expect font != Font(9, Map.of_pairs([('a', dot(1)), ('c', dot(2))]), dot(3))
}

test "a glyph needs a coverage for each of its pixels" {
  short = Glyph { ..dot(1), width: 2 }
  expect Font(9, Map.of_pairs([('a', short)]), dot(1)) fails WrongSize { expected: 2, found: 1 }
  expect Font(9, Map(), short) fails WrongSize { expected: 2, found: 1 }
}

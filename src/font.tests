fn dot(advance: Side) -> Glyph { Glyph { width: 1, height: 1, coverage: [255], advance } }

test "a text is as wide as its widest line, and a missing character uses the fallback" {
  font = Font(9, Map.of_pairs([('a', dot(1)), ('東', dot(10))]), dot(100))
  expect font.width_of("") == 0
  expect font.width_of("a東éz") == 211
  expect font.width_of("a\r\naaa\naa") == 3
}

test "a byte order mark is measured, since it's drawn like any other character" {
  font = Font(9, Map.of_pairs([('a', dot(1))]), dot(100))
  expect font.width_of("\u{feff}aa") == 102
}

test "fonts with the same glyphs are equal, whatever their order" {
  font = Font(9, Map.of_pairs([('a', dot(1)), ('b', dot(2))]), dot(3))
  expect font == Font(9, Map.of_pairs([('b', dot(2)), ('a', dot(1))]), dot(3))
  expect font != Font(9, Map.of_pairs([('a', dot(1)), ('c', dot(2))]), dot(3))
}

test "fonts with the same bitmaps have different fingerprints if anything else differs" {
  bar = Glyph { width: 2, height: 1, coverage: [255, 255], advance: 2 }
  (char, glyph) = each(
    ('ê', bar),
    ('ũ', bar),  // This is at the same place as é, on another page.
    ('é', Glyph { ..bar, width: 1, height: 2 }),
    ('é', Glyph { ..bar, advance: 3 }),
    ('é', Glyph { ..bar, left: -1 }),
    ('é', Glyph { ..bar, top: -1 }),
  )

  font = Font(9, Map.of_pairs([('é', bar)]), bar)
  expect Font(9, Map.of_pairs([(char, glyph)]), bar).fingerprint != font.fingerprint
}

test "a glyph needs a coverage for each of its pixels" {
  short = Glyph { ..dot(1), width: 2 }
  expect Font(9, Map.of_pairs([('a', short)]), dot(1)) fails WrongSize { expected: 2, found: 1 }
  expect Font(9, Map(), short) fails WrongSize { expected: 2, found: 1 }
}

test "each character finds its own glyph, wherever it is in Unicode" (
  chars: Set<Char>,
  other: Char,
) {
  font = Font(9, Map.of(chars.keys(), char => (char, dot(Int(char) % 1000))), dot(1000))
  for char in chars.keys() + [other] {
    for code in max(Int(char) - 1, 0)..=Int(char) + 1 {
      near = Char.of(u32(code)) else continue
      expect font.metrics(font.glyph_id(near)).advance
        == if chars.has(near) { code % 1000 } else { 1000 }
    }
  }
}

// A dot-matrix font, so that a program can show text before it has a font of its own.

import ./font { Font, Glyph }

// The printable ASCII characters in order, and then the fallback. Each band of glyphs has a line
// of captions above it.
const sheet: [u8] = embed "builtin_font.txt"
const printable_count = 95
const glyphs_per_band = 16
const dots_across = 5
const dots_down = 9

// The size of each dot in pixels. The font takes about 3 KB times the square of this, so at
// the limit, where one line is taller than a 4K screen, it takes 200 MB.
pub type FontScale = Int where 1 <= it <= 256

pub fn at_scale(scale: FontScale) -> Font {
  lines = sheet.lines()
  var glyphs = Map<Char, Glyph>()
  for index in 0..printable_count {
    glyphs[Char(' ' + u8(index))] = cut_glyph(lines, index, scale)
  }

  Font((dots_down + 1) * scale, glyphs, cut_glyph(lines, printable_count, scale)) catch _ {
    panic("cut_glyph gives every pixel a coverage")
  }
}

fn cut_glyph(lines: [[u8]], index: Size, scale: FontScale) -> Glyph {
  first_line = index / glyphs_per_band * (dots_down + 1) + 1
  first_column = index % glyphs_per_band * (dots_across + 1)
  dots = lines[first_line..][..dots_down].map(line => line[first_column..][..dots_across])
  advance = (dots_across + 1) * scale

  // Blank rows are trimmed, so that they're never painted.
  top = dots.find_where(row => row.has('#'))
    else return Glyph { width: 0, height: 0, coverage: [], advance }
  bottom = dots.find_last_where(row => row.has('#')) else panic("the top row has ink")

  (width, height) = (dots_across * scale, (bottom + 1 - top) * scale)
  coverage = List.filled_by(width * height, at => {
    if dots[top + at / width / scale][at % width / scale] == '#' { u8(255) } else { u8(0) }
  })

  Glyph { width, height, coverage, advance, top: i16(top * scale) }
}

// Stand-ins for the font and the pictures that a real kiosk would load from files.

import random { Rng }
import repaint { Font, Glyph, Image, Side }

const chinese_count = 2800

// The font's Chinese characters are spread over Unicode's main block, as the common ones are.
fn chinese_char(index: Int) -> Char {
  Char.of(u32(0x4e00 + index * 7)) else panic("the block has no gaps")
}

pub fn chinese_word(edit rng: Rng, length: Int) -> Text {
  var word = ""
  for _ in 0..length { word.push_char(chinese_char(rng.below(chinese_count))) }
  word
}

// An antialiased 26-pixel font, whose glyphs have realistic sizes and random strokes.
pub fn font(edit rng: Rng) -> Font {
  var glyphs = Map<Char, Glyph>()
  glyphs[' '] = Glyph { width: 0, height: 0, coverage: [], advance: 7 }
  for code in 33..256 {
    (width, height, top) = match u8(code) {
      'i' | 'l' | 'I' | ':' | '.' | ',' => (4, 19, 5)
      'f' | 'r' | 't' => (9, 18, 6)
      'm' | 'w' => (20, 14, 10)
      'b' | 'd' | 'h' | 'k' | '0'..='9' => (13, 19, 5)
      'g' | 'j' | 'p' | 'q' | 'y' => (13, 20, 10)
      'a'..='z' => (12 + rng.below(3), 14, 10)
      else => (15 + rng.below(6), 19, 5)
    }

    glyphs[Char(u8(code))] = glyph(edit rng, width, height, top, strokes: 3)
  }

  for index in 0..chinese_count {
    glyphs[chinese_char(index)] = glyph(edit rng, 23 + rng.below(3), 24 + rng.below(2), 2, 7)
  }

  Font(32, glyphs, glyph(edit rng, 14, 19, 5, strokes: 4))
}

fn glyph(edit rng: Rng, width: Side, height: Side, top: Int, strokes: Int) -> Glyph {
  var coverage = List.filled(width * height, u8(0))
  for stroke in 0..strokes {
    (x, y) = (rng.below(width - 2), rng.below(height - 2))
    for offset, ink in [u8(rng.below(256)), 255, u8(rng.below(256))] {
      if stroke % 2 == 0 {
        for row in y / 3..height { coverage[row * width + x + offset] = ink }
      } else {
        coverage[(y + offset) * width..][x / 3..width].fill(ink)
      }
    }
  }

  Glyph { width, height, coverage, advance: width + 2, left: 1, top: i16(top) }
}

// An opaque gradient with grain, so that neighboring pixels differ.
pub fn photograph(edit rng: Rng, width: Side, height: Side) -> Image {
  tint = rng.below(192)
  var pixels = List.filled(width * height, u32(0))
  for y in 0..height {
    shade = u32(((y * 192 / height) << 16) | (tint << 8))
    for x in 0..width {
      grain = u32(rng.below(1 << 24)) & 0x1f_1f1f
      pixels[y * width + x] = 0xff00_0000 | (shade + u32(x / 10 % 192) + grain)
    }
  }

  Image(width, height, pixels)
}

// A patterned badge that fades out over its last four pixels.
pub fn badge(edit rng: Rng, width: Side, height: Side, alpha: u8) -> Image {
  colors = [rng.below(1 << 24), rng.below(1 << 24)]
  pixels = List.filled_by(width * height, at => {
    (x, y) = (at % width, at / width)
    depth = min(min(x, width - 1 - x), min(y, height - 1 - y))
    u32(((min(depth, 4) * alpha / 4) << 24) | colors[(x + y) / 9 % 2])
  })

  Image(width, height, pixels)
}

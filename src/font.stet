// Bitmap fonts. A font has one size, and one glyph for each character.

import xxh
import ./fingerprint { combine, pair }
import ./geometry { Side }
import ./image { WrongSize }

pub data Glyph {
  width: Side,
  height: Side,
  // How much of each pixel is inked, from 0 to 255, with the rows from top to bottom.
  coverage: List<u8>,
  // How far the pen moves to the right afterward.
  advance: Side,
  // Where the bitmap's top left corner is, measured from the pen at the top of the line.
  left: i16 = 0,
  top: i16 = 0,
}

// The position of a glyph in its font.
pub type GlyphId = u32

const fallback_id: GlyphId = 0
const ascii_size = 128

data Glyphs { all: List<Glyph>, ascii: [GlyphId; ascii_size], others: Map<Char, GlyphId> }

// Like an Image, a font never changes, and is quick to copy and to compare with its copies.
pub type Font {
  internal fingerprint: u64,
  pub readonly line_height: Side,
  // No glyph reaches past these, which are measured as a Glyph's `left` and `top` are.
  internal ink_left: Int,
  internal ink_top: Int,
  internal ink_bottom: Int,
  glyphs: Frozen<Glyphs>,
}

pub Font is Equal

// `fallback` is drawn for each character that isn't in `by_char`.
pub fn Font.new(line_height: Side, by_char: Map<Char, Glyph>, take fallback: Glyph) -> Font
    fails WrongSize {
  var glyphs = Glyphs { all: [fallback], ascii: [fallback_id; ascii_size], others: Map() }

  // They're sorted so that the order of the map doesn't affect which fonts are equal.
  for entry in take by_char.entry_list().sorted_by(entry => entry.key) {
    id = u32(glyphs.all.size)
    if Int(entry.key) < ascii_size {
      glyphs.ascii[Int(entry.key)] = id
    } else {
      glyphs.others[entry.key] = id
    }

    glyphs.all.push(entry.value)
  }

  var fingerprint = u64(line_height), ink_left = 0, ink_top = 0, ink_bottom = 0
  for glyph in glyphs.all {
    expected = glyph.width * glyph.height
    if glyph.coverage.size != expected { fail WrongSize { expected, found: glyph.coverage.size } }

    fingerprint =
      combine(fingerprint, xxh.xxh64(glyph.coverage, pair(u32(glyph.width), u32(glyph.advance))))
    ink_left = min(ink_left, glyph.left)
    ink_top = min(ink_top, glyph.top)
    ink_bottom = max(ink_bottom, glyph.height + glyph.top)
  }

  Font { fingerprint, line_height, ink_left, ink_top, ink_bottom, glyphs: Frozen.of(glyphs) }
}

// Returns how far the pen moves over the widest line of `text`, for centering or aligning it.
pub fn Font.width_of(self, text: Str) -> Int {
  var widest = 0
  for line in text.lines() {
    var width = 0
    for char in line.chars { width += @glyph(@glyph_id(char)).advance }
    widest = max(widest, width)
  }

  widest
}

internal fn Font.glyph_id(self, char: Char) -> GlyphId {
  if Int(char) < ascii_size {
    @glyphs.ascii[Int(char)]
  } else {
    @glyphs.others.get(char) else fallback_id
  }
}

internal fn Font.glyph(self, id: GlyphId) -> read Glyph { @glyphs.all[id] }

// Bitmap fonts. A font has one size, and one glyph for each character.

import xxh
import ./block { block_size }
import ./geometry { Side }
import ./image { WrongSize }

pub data Glyph {
  width: Side,
  height: Side,
  // How much of each pixel is inked, from 0 to 255, with the rows from top to bottom.
  coverage: List<u8>,
  // How far the pen moves to the right afterward.
  advance: Side,
  // Where the bitmap's top left corner is, measured from the pen at the top of the line.
  left: i16 = 0,
  top: i16 = 0,
}

// The position of a glyph in its font.
pub type GlyphId = u32

const ascii_size = 128

// A glyph as a font keeps it. `start` is where its rows begin in the font's coverage.
pub data Metrics { start: Size, width: Side, height: Side, advance: Side, left: Int, top: Int }

// Fonts are compared in every frame. These are flat lists of numbers because `==` skips such a list
// when both sides share its memory, while it would walk a Map, an array or a list of Glyphs.
data Tables {
  // These are in order, so a character's position is its GlyphId. The fallback's is one past the
  // end.
  chars: List<Char>,
  ascii_ids: List<GlyphId>,
  metrics: List<Metrics>,
  // This is padded at both ends, since a block that's read from it may overhang its glyph.
  coverage: List<u8>,
}

// Like an Image, a font never changes, and is quick to copy and to compare with its copies.
pub type Font {
  internal fingerprint: u64,
  pub readonly line_height: Side,
  // No glyph reaches past these, which are measured as a Glyph's `left` and `top` are.
  internal ink_left: Int,
  internal ink_top: Int,
  internal ink_bottom: Int,
  tables: Frozen<Tables>,
}

pub Font is Equal

// `fallback` is drawn for each character that isn't in `by_char`.
pub fn Font.new(line_height: Side, by_char: Map<Char, Glyph>, fallback: Glyph) -> Font
    fails WrongSize {
  entries = by_char.entry_list().sorted_by(entry => entry.key)
  chars = entries.map(entry => entry.key)
  ascii_ids = List.filled_by(ascii_size, code => search(chars, Char(u8(code))))

  var tables = Tables { chars, ascii_ids, metrics: [], coverage: List.filled(block_size, 0) }
  for entry in entries { tables.add(entry.value) }
  tables.add(fallback)
  tables.coverage.grow_by(block_size, 0)

  var ink_left = 0, ink_top = 0, ink_bottom = 0
  for glyph in tables.metrics {
    ink_left = min(ink_left, glyph.left)
    ink_top = min(ink_top, glyph.top)
    ink_bottom = max(ink_bottom, glyph.top + glyph.height)
  }

  fingerprint = xxh.xxh64(tables.coverage, u64(line_height))
  Font { fingerprint, line_height, ink_left, ink_top, ink_bottom, tables: Frozen.of(tables) }
}

fn Tables.add(edit self, glyph: Glyph) {
  Glyph { width, height, coverage, advance, left, top } = glyph
  if coverage.size != width * height {
    fail WrongSize { expected: width * height, found: coverage.size }
  }

  @metrics.push(Metrics { start: @coverage.size, width, height, advance, left, top })
  @coverage.extend(coverage)
}

fn search(chars: [Char], char: Char) -> GlyphId {
  at = chars.partition_point(other => other < char)
  u32(if chars.get(at) == char { at } else { chars.size })
}

// Returns how far the pen moves over the widest line of `text`, for centering or aligning it.
pub fn Font.width_of(self, text: Str) -> Int {
  var widest = 0
  for line in text.lines() {
    var width = 0
    for char in line.chars { width += @metrics(@glyph_id(char)).advance }
    widest = max(widest, width)
  }

  widest
}

internal fn Font.glyph_id(self, char: Char) -> GlyphId {
  if Int(char) < ascii_size { @tables.ascii_ids[Int(char)] } else { search(@tables.chars, char) }
}

internal fn Font.metrics(self, id: GlyphId) -> Metrics { @tables.metrics[id] }

internal fn Font.coverage(self) -> [u8] { @tables.coverage }

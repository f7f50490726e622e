// Bitmap fonts. A font has one size, and one glyph for each character.

part fitting, numbers, proofs/fitting, proofs/numbers

import xxh
import ./block { block_size }
import ./fingerprint { combine, of_words, pair }
import ./geometry { Side }
import ./image { WrongSize }

pub data Glyph {
  width: Side,
  height: Side,
  // How much of each pixel is inked, from 0 to 255, with the rows from top to bottom.
  coverage: List<u8>,
  // How far the pen moves to the right afterward.
  advance: Side,
  // Where the bitmap's top left corner is, measured from the pen at the top of the line.
  left: i16 = 0,
  top: i16 = 0,
}

// The position of a glyph in its font.
pub type GlyphId = u32

const page_size = 128
const shared_page_start = page_size

// A glyph as a font keeps it. `start` is where its rows begin in the font's coverage.
pub data Metrics { start: Size, width: u16, height: u16, advance: u16, left: i16, top: i16 }

// Fonts are compared in every frame. These are flat lists of numbers because `==` skips such a list
// when both sides share its memory, while it would walk a Map, an array or a list of Glyphs.
data Tables {
  // Each page of Unicode has its glyphs' ids together. The pages that have none share a page of
  // fallbacks.
  page_starts: List<u32>,
  ids: List<GlyphId>,
  metrics: List<Metrics>,
  // This is padded at both ends, since a block that's read from it may overhang its glyph.
  coverage: List<u8>,
}

// Like an Image, a font never changes, and is quick to copy and to compare with its copies.
pub type Font {
  internal fingerprint: u64,
  pub readonly line_height: Side,
  // No glyph reaches past these, which are measured as a Glyph's `left` and `top` are.
  internal readonly ink_left: i32,
  internal readonly ink_top: i32,
  internal readonly ink_right: i32,
  internal readonly ink_bottom: i32,
  internal readonly max_advance: u16,
  tables: Frozen<Tables>,
}
  claim @ink_left <= 0 <= @ink_right, @ink_top <= 0 <= @ink_bottom
  claim @ink_left >= i16.min_value(), @ink_top >= i16.min_value()
  claim every glyph in @tables.metrics {
    @ink_left <= glyph.left <= @ink_right - glyph.width
      and @ink_top <= glyph.top <= @ink_bottom - glyph.height
      and glyph.advance <= @max_advance
  }

pub Font is Equal

// `fallback` is drawn for each character that isn't in `by_char`.
pub fn Font.new(line_height: Side, by_char: Map<Char, Glyph>, fallback: Glyph) -> Font
    fails WrongSize {
  fallback_id = u32(by_char.size)

  // ASCII's page comes first, so that it needs no lookup, and the shared page is next.
  var tables = Tables {
    page_starts: [0],
    ids: List.filled(2 * page_size, fallback_id),
    metrics: [],
    coverage: List.filled(block_size, 0),
  }

  coverage_size = by_char.map((_, glyph) => glyph.coverage.size).sum() + fallback.coverage.size
  tables.coverage.reserve_exact(coverage_size + block_size)
  tables.metrics.reserve_exact(by_char.size + 1)

  // Sorting makes the tables the same whatever order the glyphs came in.
  for char in by_char.keys().sorted() {
    tables.set_id(char, u32(tables.metrics.size))
    tables.add(by_char.get(char) else panic("it's one of the keys"))
  }

  tables.add(fallback)
  tables.coverage.grow_by(block_size, 0)

  var ink_left = i32(0), ink_top = i32(0), ink_right = i32(0), ink_bottom = i32(0)
  var max_advance = u16(0)
  for glyph in tables.metrics {
    ink_left = min(ink_left, glyph.left)
    ink_top = min(ink_top, glyph.top)
    ink_right = max(ink_right, i32(glyph.left) + glyph.width)
    ink_bottom = max(ink_bottom, i32(glyph.top) + glyph.height)
    max_advance = max(max_advance, glyph.advance)
  }

  Font {
    fingerprint: tables.fingerprint(line_height),
    line_height,
    ink_left,
    ink_top,
    ink_right,
    ink_bottom,
    max_advance,
    tables: Frozen.of(tables),
  }
}

// This covers every table, so that fonts with the same bitmaps, such as one that's spaced more
// widely, are still told apart at once.
fn Tables.fingerprint(self, line_height: Side) -> u64 {
  var hash = xxh.xxh64(@coverage, u64(line_height))
  hash = combine(combine(hash, of_words(@page_starts)), of_words(@ids))
  for glyph in @metrics {
    hash = combine(hash, pair(glyph.width, glyph.height))
    hash = combine(hash, glyph.advance)
    hash = combine(hash, pair(u32.wrap(glyph.left), u32.wrap(glyph.top)))
  }

  hash
}

fn Tables.add(edit self, glyph: Glyph) {
  Glyph { width, height, coverage, advance, left, top } = glyph
  if coverage.size != width * height {
    fail WrongSize { expected: width * height, found: coverage.size }
  }

  @metrics.push(Metrics {
    start: @coverage.size,
    width: u16(width),
    height: u16(height),
    advance: u16(advance),
    left,
    top,
  })

  @coverage.extend(coverage)
}

fn Tables.set_id(edit self, char: Char, id: GlyphId) {
  page = Int(char) / page_size
  @page_starts.grow_to(page + 1, shared_page_start)
  if @page_starts[page] == shared_page_start {
    @page_starts[page] = u32(@ids.size)
    @ids.grow_by(page_size, @ids[shared_page_start])
  }

  @ids[@page_starts[page] + Int(char) % page_size] = id
}

// Returns how far the pen moves over the widest line of `text`, for centering or aligning it.
pub fn Font.width_of(self, text: Str) -> Int {
  claim if not text.has('\n') { result == @total_advance(text.bytes) }

  // `text.lines()` would drop a byte order mark, which a frame draws like any other character.
  var rest = text, widest = 0
  while rest.cut('\n') is (line, some(after)) {
    widest = max(widest, @line_width(line.trim_suffix("\r")))
    rest = after
  }

  max(widest, @line_width(rest))
}

fn Font.line_width(self, line: Str) -> Int {
  claim result == @total_advance(line.bytes)

  var width = 0
  for char in line.chars {
    invariant width + @total_advance(_rest.bytes) == @total_advance(line.bytes)

    width += @advance_of(char)
  }

  width
}

// How far the pen moves over a line.
pub spec fn Font.total_advance(self, line: [u8]) -> Int {
  claim result >= 0

  utf8_chars(line).sum(code => @glyph(code).advance)
}

fn Font.advance_of(self, char: Char) -> u16 {
  claim result == @glyph(Int(char)).advance

  @metrics(@glyph_id(char)).advance
}

// Whether a character has a glyph of its own. The fallback is the last glyph.
fn Font.has_glyph(self, char: Char) -> Bool { @glyph_id(char) < @tables.metrics.size - 1 }

// The glyph that's drawn for a code point.
internal spec fn Font.glyph(self, code: Int) -> Metrics {
  opaque

  claim @ink_left <= result.left <= @ink_right - result.width
  claim @ink_top <= result.top <= @ink_bottom - result.height
  claim result.advance <= @max_advance

  blank = Metrics { start: 0, width: 0, height: 0, advance: 0, left: 0, top: 0 }
  page_start = if code < page_size {
    0
  } else {
    @tables.page_starts.get(code / page_size) else shared_page_start
  }

  id = @tables.ids.get(page_start + code % page_size) else return blank
  @tables.metrics.get(id) else blank
}

internal fn Font.glyph_id(self, char: Char) -> GlyphId {
  claim if @tables.metrics.get(result) is some(glyph) { glyph == @glyph(Int(char)) }

  if Int(char) < page_size { return @tables.ids[Int(char)] }
  page_start = @tables.page_starts.get(Int(char) / page_size) else shared_page_start
  @tables.ids[page_start + Int(char) % page_size]
}

internal fn Font.metrics(self, id: GlyphId) -> Metrics { @tables.metrics[id] }

internal fn Font.coverage(self) -> [u8] { @tables.coverage }

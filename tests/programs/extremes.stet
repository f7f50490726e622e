// Compares the model with scenes at the limits of what the package accepts, since it isn't proved
// that showing a frame can't panic. Its arguments are the first seed and the one after the last.
// test/extremes.sh builds and runs it.

import random { Rng }
import repaint { CellSize, Glyph, Rect, Side }
import ../support/checked_screen { CheckedScreen }
import ../support/model { Item, Label, Picture, Shape, Typeface }
import ../support/picking { pick }
import ../support/scenes

const longest = 65_535

// These are on both sides of the edges of a font's pages.
const known_chars = "a\u{0}\u{7f}\u{80}\u{10ffff}"
const other_chars = "z\u{81}\u{100}\r\n"

data Stage { width: Side, height: Side, cell_size: CellSize, typefaces: List<Typeface> }

fn main() {
  seeds = Env.args().map(argument => argument.to_int() else panic("each argument is a number"))
  for seed in seeds[0]..seeds[1] {
    var rng = random.new(u64(seed))
    check_frames(edit rng) catch e {
      Log.line("seed {seed}")
      fail e
    }
  }
}

fn check_frames(edit rng: Rng) {
  stage = random_stage(edit rng)
  var screen = CheckedScreen(stage.width, stage.height, stage.cell_size), items = List<Item>()
  for _ in 0..12 {
    for _ in 0..pick(edit rng, [0, 1, 1, 1, 2, 3, 14]) { stage.change(edit items, edit rng) }
    _ = screen.show(items)
  }
}

fn random_stage(edit rng: Rng) -> Stage {
  (width, height) = match rng.below(60) {
    0 => (longest - rng.below(3), 1 + rng.below(2))
    1 => (1 + rng.below(2), longest - rng.below(3))
    2 => (rng.below(2), rng.below(3))
    3..=9 => (1 + rng.below(40), 1 + rng.below(600))
    else => (1 + rng.below(150), 1 + rng.below(80))
  }

  cell_size = if rng.below(2) == 0 { 1 << rng.below(16) } else { 16 << rng.below(3) }
  Stage { width, height, cell_size, typefaces: List.filled_by(2, _ => random_typeface(edit rng)) }
}

fn Stage.change(self, edit items: List<Item>, edit rng: Rng) {
  if items.is_empty() or rng.below(7) < 3 {
    clips = List.filled_by(pick(edit rng, [0, 0, 0, 1, 2]), _ => @rect(edit rng))
    items.insert(rng.below(items.size + 1), Item { shape: @shape(edit rng), clips })
    return
  }

  at = rng.below(items.size)
  across = pick(edit rng, [0, 0, 1, -1, Int(@cell_size)])
  match rng.below(4) {
    0 => items.remove(at)
    1 => items.swap(at, rng.below(items.size))
    2 => items[at] = scenes.moved(items[at], across, rng.below(7) - 3)
    else => scenes.scroll(edit items, edit rng)
  }
}

// However large a bitmap is, or however far from its pen, one of its corners is near the screen.
fn Stage.shape(self, edit rng: Rng) -> Shape {
  (x, y) = (@position(edit rng, @width), @position(edit rng, @height))
  match rng.below(4) {
    0 => {
      (width, height) = bitmap_size(edit rng, 150)
      least_alpha = pick(edit rng, [u32(0), 0xff00_0000])
      pixels = List.filled_by(width * height, _ => u32(rng.below(1 << 32)) | least_alpha)
      (left, top) = (x - pick(edit rng, [0, width]), y - pick(edit rng, [0, height]))
      :image(Picture { width, height, pixels, opacity: scenes.random_opacity(edit rng) }, left, top)
    }
    1 => :text(@label(edit rng, x, y))
    else => :fill(@rect(edit rng), random_color(edit rng))
  }
}

fn Stage.label(self, edit rng: Rng, x: Int, y: Int) -> Label {
  typeface = pick(edit rng, @typefaces)
  first = typeface.glyphs.get('a') else panic("it's one of the known characters")
  chars = known_chars.char_list() + other_chars.char_list()
  var text = "a"
  for _ in 0..rng.below(7) { text.push_char(pick(edit rng, chars)) }

  Label {
    text,
    x: x - first.left - pick(edit rng, [0, 0, first.width, first.advance]),
    y: y - first.top - pick(edit rng, [0, 0, first.height, typeface.line_height]),
    typeface,
    argb: random_color(edit rng),
  }
}

fn Stage.rect(self, edit rng: Rng) -> Rect {
  (left, width) = @extent(edit rng, @width)
  (top, height) = @extent(edit rng, @height)
  Rect(left, top, width, height)
}

// Returns a start and a length, either of which may be far larger than the screen.
fn Stage.extent(self, edit rng: Rng, side: Side) -> (Int, Int) {
  (one, other) = (@position(edit rng, side), @position(edit rng, side))
  start = min(one, other) - pick(edit rng, [0, 0, 0, 0, 0, longest + 1, 1 << 62])
  (start, if rng.below(7) == 0 { Int.max_value() } else { max(one, other) - start })
}

// This is usually within a pixel of an edge of the screen or of a cell.
fn Stage.position(self, edit rng: Rng, side: Side) -> Int {
  match rng.below(10) {
    0..=1 => pick(edit rng, [0, side]) + rng.below(3) - 1
    2..=5 => rng.below(side / @cell_size + 2) * @cell_size + pick(edit rng, [0, 0, 0, 1, -1])
    6 => side - rng.below(40)
    else => rng.below(side + 20) - 10
  }
}

fn bitmap_size(edit rng: Rng, usual_limit: Int) -> (Int, Int) {
  match rng.below(10) {
    0 => pick(edit rng, [(longest, 1), (1, longest), (longest, 0), (0, longest), (0, 0)])
    1 => (pick(edit rng, [1, 15, 16, 17, 32]), 1 + rng.below(3))
    else => (1 + rng.below(usual_limit), 1 + rng.below(usual_limit))
  }
}

fn random_typeface(edit rng: Rng) -> Typeface {
  reach = pick(edit rng, [5, 5, longest])
  var glyphs = Map<Char, Glyph>()
  for char in known_chars.chars { glyphs[char] = random_glyph(edit rng, reach) }

  line_height = pick(edit rng, [0, 9, 30, reach])
  Typeface { line_height, glyphs, fallback: random_glyph(edit rng, reach) }
}

// `reach` is the longest advance, and twice the furthest that a glyph is from its pen.
fn random_glyph(edit rng: Rng, reach: Side) -> Glyph {
  (width, height) = bitmap_size(edit rng, 40)
  offsets = [0, 1, reach / 2, -1 - reach / 2]
  Glyph {
    width,
    height,
    coverage: List.filled_by(width * height, _ => u8(rng.below(256))),
    advance: pick(edit rng, [0, width, width, reach]),
    left: i16(pick(edit rng, offsets)),
    top: i16(pick(edit rng, offsets)),
  }
}

fn random_color(edit rng: Rng) -> u32 {
  alpha = pick(edit rng, [0, 255, 255, rng.below(256)])
  u32((alpha << 24) | pick(edit rng, [0x000000, 0xffffff, rng.below(1 << 24)]))
}

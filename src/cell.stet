// One cell's list of drawing commands, and its fingerprint.

import ./catalog { Id }
import ./color { Color }
import ./fingerprint { combine, pair }
import ./font { GlyphId }
import ./geometry { Bounds }

// Says what color goes at each position on the screen.
pub type Paint = fill(Color) | image(ImagePaint) | glyph(GlyphPaint)

// In both of these, (x, y) is the position of the whole bitmap's top left corner.
pub data ImagePaint { image: Id, x: i32, y: i32, is_opaque: Bool }
pub data GlyphPaint { font: Id, glyph: GlyphId, x: i32, y: i32, color: Color }

// The part of a command that falls in one cell. Cropping it there means that a bar which grows
// only changes the cells at its end.
pub data Mark { area: Bounds, paint: Paint }

// The marks are in the order that they're painted.
pub type Cell { pub readonly marks: List<Mark> = [], pub readonly fingerprint: u64 = 0 }

pub fn Cell.new() -> Cell { Cell {} }

pub fn Cell.clear(edit self) {
  @marks.clear()
  @fingerprint = 0
}

// Adds a mark on top. If it hides the whole cell, the marks beneath it are forgotten, so that
// changes to them aren't noticed.
pub inline fn Cell.add(edit self, mark: Mark, cell_area: Bounds) {
  spec hides_cell = mark.area == cell_area and mark.paint.is_opaque()

  claim @marks == if hides_cell { [mark] } else { old @marks + [mark] }

  if mark.paint.is_opaque() and mark.area == cell_area { @clear() }
  @fingerprint = combine(combine(@fingerprint, mark.area.packed()), mark.paint.fingerprint())
  @marks.push(mark)
}

// Different fingerprints settle it at once. Equal ones could be chance, so they're confirmed.
pub fn Cell.matches(self, other: Cell) -> Bool {
  claim if result { @marks == other.marks }

  @fingerprint == other.fingerprint and @marks == other.marks
}

inline fn Paint.is_opaque(self) -> Bool {
  match self {
    :fill(color) => color.is_opaque()
    :image(paint) => paint.is_opaque
    :glyph(_) => false
  }
}

inline fn Paint.fingerprint(self) -> u64 {
  match self {
    :fill(color) => color.argb
    :image(paint) => combine(paint.image, pair(u32.wrap(paint.x), u32.wrap(paint.y)))
    :glyph(paint) => {
      look = combine(paint.font, pair(paint.glyph, paint.color.argb))
      combine(look, pair(u32.wrap(paint.x), u32.wrap(paint.y)))
    }
  }
}

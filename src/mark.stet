// The pieces that commands are cut into.

import ./catalog { Id }
import ./color { Color }
import ./fingerprint { combine, pair }
import ./font { GlyphId }
import ./geometry { Bounds }

// Says what color goes at each position on the screen.
pub type Paint = fill(Color) | image(ImagePaint) | glyph(GlyphPaint)

// In both of these, (x, y) is the position of the whole bitmap's top left corner.
pub data ImagePaint { image: Id, x: i32, y: i32, is_opaque: Bool }
pub data GlyphPaint { font: Id, glyph: GlyphId, x: i32, y: i32, color: Color }

// The part of a fill, an image or a glyph that falls in a strip of cells, or in just one. Cropping
// it there means that a bar which grows only changes the cells at its end.
pub data Mark { area: Bounds, paint: Paint }

pub inline fn Paint.is_opaque(self) -> Bool {
  match self {
    :fill(color) => color.is_opaque()
    :image(paint) => paint.is_opaque
    :glyph(_) => false
  }
}

pub inline fn Paint.fingerprint(self) -> u64 {
  match self {
    :fill(color) => color.argb
    :image(paint) => combine(paint.image, pair(u32.wrap(paint.x), u32.wrap(paint.y)))
    :glyph(paint) => {
      look = combine(paint.font, pair(paint.glyph, paint.color.argb))
      combine(look, pair(u32.wrap(paint.x), u32.wrap(paint.y)))
    }
  }
}

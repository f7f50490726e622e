// The pieces that commands are cut into.

import ./catalog { Id }
import ./color { Color }
import ./fingerprint { combine, pair }
import ./geometry { Bounds }

// Says what color goes at each position on the screen.
pub type Paint = fill(Color) | image(ImagePaint) | glyph(GlyphPaint)

pub data ImagePaint { placement: Placement, image: Id, is_opaque: Bool }

// Each glyph has its own part of the font's coverage, so the placement also says which one it is.
pub data GlyphPaint { placement: Placement, font: Id, color: Color }

// Finds a position on the screen in a bitmap. `origin` is the index that (0, 0) would have.
pub data Placement { origin: Int where -(1 << 57) <= it <= 1 << 57, stride: u16 }

// This is for a bitmap that has its top left corner at (x, y), and its first value at `start`.
pub inline fn Placement.new(x: i32, y: i32, width: u16, start: Size = 0) -> Placement {
  Placement { origin: start - Int(y) * width - x, stride: width }
}

pub inline fn Placement.at(self, x: u16, y: u16) -> Int { @origin + Int(y) * @stride + x }

// The part of a fill, an image or a glyph that falls in a strip of cells, or in just one. Cropping
// it there means that a bar which grows only changes the cells at its end.
pub data Mark { area: Bounds, paint: Paint }

pub inline fn Paint.is_opaque(self) -> Bool {
  match self {
    :fill(color) => color.is_opaque()
    :image(paint) => paint.is_opaque
    :glyph(_) => false
  }
}

pub inline fn Paint.fingerprint(self) -> u64 {
  match self {
    :fill(color) => color.argb
    :image(paint) => combine(paint.image, u64.wrap(paint.placement.origin))
    :glyph(paint) => combine(pair(paint.font, paint.color.argb), u64.wrap(paint.placement.origin))
  }
}

// The pieces that commands are cut into.

import ./assets { Assets }
import ./catalog { Id }
import ./color { Color, blended, mixed, opaque_alpha }
import ./fingerprint { combine, pair }
import ./geometry { Bounds }

// Says what color goes at each position on the screen.
pub type Paint = fill(Color) | image(ImagePaint) | glyph(GlyphPaint)

// An image that's faded isn't opaque, even if all of its own pixels are.
pub data ImagePaint { placement: Placement, image: Id, opacity: u8, is_opaque: Bool }

// Each glyph has its own part of the font's coverage, so the placement also says which one it is.
pub data GlyphPaint { placement: Placement, font: Id, color: Color }

// Finds a position on the screen in a bitmap. `origin` is the index that (0, 0) would have.
pub data Placement { origin: Int where -(1 << 57) <= it <= 1 << 57, stride: u16 }

// This is for a bitmap that has its top left corner at (x, y), and its first value at `start`.
pub inline fn Placement.new(x: i32, y: i32, width: u16, start: Size = 0) -> Placement {
  Placement { origin: start - Int(y) * width - x, stride: width }
}

pub inline fn Placement.at(self, x: u16, y: u16) -> Int { @origin + Int(y) * @stride + x }

pub spec fn Placement.index_of(self, x: Int, y: Int) -> Int { @origin + y * @stride + x }

// The part of a fill, an image or a glyph that falls in a strip of cells, or in just one. Cropping
// it there means that a bar which grows only changes the cells at its end.
pub data Mark { area: Bounds, paint: Paint }

pub inline fn Paint.is_opaque(self) -> Bool {
  match self {
    :fill(color) => color.is_opaque()
    :image(paint) => paint.is_opaque
    :glyph(_) => false
  }
}

// The color that a pixel has once it's painted.
pub spec fn Paint.over(self, below: u32, assets: Assets, x: Int, y: Int) -> u32 {
  opaque

  claim if below >= opaque_alpha or @is_opaque() { result >= opaque_alpha }

  match self {
    :fill(color) => blended(below, color.argb, color.alpha())
    :image(paint) => {
      argb = assets.pixels_of(paint.image).get(paint.placement.index_of(x, y)) else opaque_alpha
      alpha = u8(mixed(0, argb >> 24, paint.opacity))
      blended(below, argb, if paint.is_opaque { 255 } else { alpha })
    }
    :glyph(paint) => {
      coverage =
        assets.coverage_of(paint.font).get(paint.placement.index_of(x, y)) else return below
      blended(below, paint.color.argb, u8(mixed(0, coverage, paint.color.alpha())))
    }
  }
}

// Whether an image that's marked as opaque really is.
pub spec fn Paint.is_truthful(self, assets: Assets) -> Bool {
  opaque

  if self is :image(paint) and paint.is_opaque {
    every argb in assets.pixels_of(paint.image) { argb >= opaque_alpha }
  }
}

pub inline fn Paint.fingerprint(self) -> u64 {
  match self {
    :fill(color) => color.argb
    :image(paint) => combine(pair(paint.image, paint.opacity), u64.wrap(paint.placement.origin))
    :glyph(paint) => combine(pair(paint.font, paint.color.argb), u64.wrap(paint.placement.origin))
  }
}

// Colors, and how one is blended over another.

pub const opaque_alpha: u32 = 0xff00_0000

// A color as 0xAARRGGBB. Its channels aren't premultiplied by its alpha.
pub data Color { argb: u32 }

pub type Rgb = u32 where it <= 0xff_ffff

// Makes an opaque color from 0xRRGGBB.
pub fn Color.new(rgb: Rgb) -> Color { Color { argb: opaque_alpha | rgb } }

// An alpha of 0 is invisible, and 255 is opaque.
pub fn Color.with_alpha(self, alpha: u8) -> Color {
  Color { argb: (u32(alpha) << 24) | (@argb & 0xff_ffff) }
}

pub fn Color.alpha(self) -> u8 { u8(@argb >> 24) }

pub fn Color.is_opaque(self) -> Bool { @alpha() == 255 }

// Mixes `alpha` 255ths of `above` into `below`, to the nearest value. The result is opaque.
pub inline fn blend(below: u32, above: u32, alpha: u8) -> u32 {
  // This is why the commands beneath an opaque one can be dropped.
  claim if alpha == 255 { result == (above | opaque_alpha) }
  claim if alpha == 0 { result == (below | opaque_alpha) }

  // Red and blue are worked out together, in the two halves of one word.
  (weight, rest) = (u32(alpha), 255 - u32(alpha))
  red_blue = (above & 0xff_00ff) * weight + (below & 0xff_00ff) * rest + 0x80_0080
  green = (above & 0xff00) * weight + (below & 0xff00) * rest + 0x8000

  // With 128 added to n above, (n + n / 256) / 256 divides by 255 and rounds.
  opaque_alpha
    | (((red_blue + ((red_blue >> 8) & 0xff_00ff)) >> 8) & 0xff_00ff)
    | (((green + ((green >> 8) & 0xff00)) >> 8) & 0xff00)
}

// Returns `coverage` 255ths of `alpha`, to the nearest value.
pub inline fn scale_alpha(alpha: u8, coverage: u8) -> u8 {
  claim result == (alpha * coverage + 127) / 255

  product = u32(alpha) * coverage + 128
  u8((product + (product >> 8)) >> 8)
}

// Colors, and how one is blended over another.

pub const opaque_alpha: u32 = 0xff00_0000

// A color as 0xAARRGGBB. Its channels aren't premultiplied by its alpha.
pub data Color { argb: u32 }

pub type Rgb = u32 where it <= 0xff_ffff

// Makes an opaque color from 0xRRGGBB.
pub fn Color.new(rgb: Rgb) -> Color {
  claim result.alpha() == 255, result.argb % 0x100_0000 == rgb

  Color { argb: opaque_alpha | rgb }
}

// An alpha of 0 is invisible, and 255 is opaque.
pub fn Color.with_alpha(self, alpha: u8) -> Color {
  claim result.alpha() == alpha, result.argb % 0x100_0000 == @argb % 0x100_0000

  Color { argb: (u32(alpha) << 24) | (@argb & 0xff_ffff) }
}

pub fn Color.alpha(self) -> u8 {
  // The claims about blending share this with the code.
  claim result == @argb / 0x100_0000

  u8(@argb >> 24)
}

pub fn Color.is_opaque(self) -> Bool { @alpha() == 255 }

// `alpha` 255ths of one level and the rest of another, to the nearest value.
pub spec fn mixed(below: Int, above: Int, alpha: Int) -> Int {
  claim if 0 <= below <= 255 and 0 <= above <= 255 and 0 <= alpha <= 255 { 0 <= result <= 255 }

  (above * alpha + below * (255 - alpha) + 127) / 255
}

// The opaque color that has each of red, green and blue mixed.
pub spec fn blended(below: u32, above: u32, alpha: u8) -> u32 {
  opaque

  claim result >= opaque_alpha
  claim if alpha == 255 { result == (above | opaque_alpha) }
  claim if alpha == 255 and above >= opaque_alpha { result == above }
  claim if alpha == 0 and below >= opaque_alpha { result == below }

  red = mixed((below >> 16) & 255, (above >> 16) & 255, alpha)
  green = mixed((below >> 8) & 255, (above >> 8) & 255, alpha)
  blue = mixed(below & 255, above & 255, alpha)
  u32(opaque_alpha + (red << 16) + (green << 8) + blue)
}

// Mixes `alpha` 255ths of `above` into `below`, to the nearest value. The result is opaque.
pub inline fn blend(below: u32, above: u32, alpha: u8) -> u32 {
  claim result == blended(below, above, alpha)

  // This is why the commands beneath an opaque one can be dropped.
  claim if alpha == 255 { result == (above | opaque_alpha) }
  claim if alpha == 0 { result == (below | opaque_alpha) }

  // Red and blue are worked out together, in the two halves of one word.
  (weight, rest) = (u32(alpha), 255 - u32(alpha))
  red_blue = (above & 0xff_00ff) * weight + (below & 0xff_00ff) * rest + 0x80_0080
  green = (above & 0xff00) * weight + (below & 0xff00) * rest + 0x8000

  spec red_sum = ((above >> 16) & 255) * weight + ((below >> 16) & 255) * rest
  spec green_sum = ((above >> 8) & 255) * weight + ((below >> 8) & 255) * rest
  spec blue_sum = (above & 255) * weight + (below & 255) * rest
  prove (above & 0xff_00ff) == ((above >> 16) & 255) * 65_536 + (above & 255)
  prove (below & 0xff_00ff) == ((below >> 16) & 255) * 65_536 + (below & 255)
  proof divides_each_sum(red_blue, green, red_sum, green_sum, blue_sum)

  // With 128 added to n above, (n + n / 256) / 256 divides by 255 and rounds.
  opaque_alpha
    | (((red_blue + ((red_blue >> 8) & 0xff_00ff)) >> 8) & 0xff_00ff)
    | (((green + ((green >> 8) & 0xff00)) >> 8) & 0xff00)
}

proof fn divides_each_sum(red_blue: u32, green: u32, red_sum: Int, green_sum: Int, blue_sum: Int) {
  require 0 <= red_sum <= 65_025, 0 <= green_sum <= 65_025, 0 <= blue_sum <= 65_025
  require red_blue == (red_sum << 16) + blue_sum + 0x80_0080, green == (green_sum << 8) + 0x8000

  spec outer = ((red_blue + ((red_blue >> 8) & 0xff_00ff)) >> 8) & 0xff_00ff
  spec inner = ((green + ((green >> 8) & 0xff00)) >> 8) & 0xff00
  claim outer == (((red_sum + 127) / 255) << 16) + (blue_sum + 127) / 255
  claim inner == ((green_sum + 127) / 255) << 8
  claim (opaque_alpha | outer | inner) == opaque_alpha + outer + inner

  // Red and blue are each divided by 256, and neither spills into the other.
  prove ((red_blue >> 8) & 0xff_00ff) == (red_sum + 128) / 256 * 65_536 + (blue_sum + 128) / 256
}

// Returns `factor` 255ths of `alpha`, to the nearest value. The factor is a glyph's coverage, or
// an image's opacity.
pub inline fn scale_alpha(alpha: u8, factor: u8) -> u8 {
  claim result == (alpha * factor + 127) / 255

  product = u32(alpha) * factor + 128
  u8((product + (product >> 8)) >> 8)
}

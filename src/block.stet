// Blends 16 neighboring pixels at once. Each loop here becomes a vector instruction or a few.

import ./color { Color, opaque_alpha }

pub const block_size = 16

pub type Block = [u32; block_size]

// A block as 16-bit numbers, with the low half of each pixel first.
pub type Halves = [u16; 2 * block_size]

// The colors of a block, with 16 bits for each channel so that there's room to multiply it.
pub data Channels { blue_red: Halves, green_alpha: Halves }

pub inline fn load(pixels: [u32]) -> Block {
  require pixels.size == block_size

  var block = [u32(0); block_size]
  for k in 0..block_size { block[k] = pixels[k] }
  block
}

pub inline fn store(edit pixels: [u32], block: Block) {
  require pixels.size == block_size

  for k in 0..block_size { pixels[k] = block[k] }
}

// Only the pixels in `start..end` are changed.
pub inline fn store_part(edit pixels: [u32], block: Block, start: Int, end: Int) {
  require pixels.size == block_size

  (low, high) = (u32(start), u32(end))
  for k in 0..block_size {
    pixels[k] = if low <= u32(k) < high { block[k] } else { pixels[k] }
  }
}

// Splits the colors into channels, as if they were opaque.
pub inline fn channels_of(colors: Block) -> Channels {
  var blue_red = colors, green_alpha = colors
  for k in 0..block_size { blue_red[k] = colors[k] & 0xff_00ff }
  for k in 0..block_size {
    green_alpha[k] = ((colors[k] | opaque_alpha) >> 8) & 0xff_00ff
  }

  Channels { blue_red: halves_of(blue_red), green_alpha: halves_of(green_alpha) }
}

// Has 255 for the pixels in `start..end`, and 0 for the rest.
pub inline fn mask_of(start: u32, end: u32) -> Halves {
  var mask = [u32(0); block_size]
  for k in 0..block_size {
    mask[k] = if start <= u32(k) < end { 0xff_00ff } else { 0 }
  }

  halves_of(mask)
}

// These return each pixel's alpha in both of its halves.
pub inline fn alphas_of(colors: Block) -> Halves {
  halves = halves_of(colors)
  var alphas = halves
  for k in 0..2 * block_size { alphas[k] = halves[k | 1] }
  for k in 0..2 * block_size { alphas[k] >>= 8 }
  alphas
}

pub inline fn load_alphas(coverage: [u8]) -> Halves {
  require coverage.size == block_size

  var wide = [u32(0); block_size]
  for k in 0..block_size { wide[k] = coverage[k] }

  halves = halves_of(wide)
  var alphas = halves
  for k in 0..2 * block_size { alphas[k] = halves[k / 2 * 2] }
  alphas
}

pub inline fn masked(take alphas: Halves, mask: Halves) -> Halves {
  for k in 0..2 * block_size { alphas[k] &= mask[k] }
  alphas
}

// Does what `color.scale_alpha` does, to each alpha.
pub inline fn scaled(take alphas: Halves, factor: u8) -> Halves {
  for k in 0..2 * block_size { alphas[k] = divide((alphas[k] & 255) * u16(factor) + 128) }
  alphas
}

// Does what `color.blend` does, to each pixel. Those in `below` have to be opaque.
pub inline fn blend(below: Block, above: Channels, alphas: Halves) -> Block {
  var halves = halves_of(below)
  for k in 0..2 * block_size {
    low = mix(halves[k] & 255, above.blue_red[k], alphas[k])
    high = mix(halves[k] >> 8, above.green_alpha[k], alphas[k])
    halves[k] = low | (high <<% 8)
  }

  block_of(halves)
}

// The sum is below * (255 - alpha) + above * alpha + 128, rearranged so that a fixed color needs
// one multiplication. The difference may be negative, so it's worked out modulo 2^16.
inline fn mix(below: u16, above: u16, alpha: u16) -> u16 {
  divide((below -% above) *% (alpha ^ 255) +% (above *% 255 +% 128))
}

// A translucent color, with its share of each sum already worked out.
pub type Tint { shares: Channels, rest: u16 }

pub inline fn Tint.new(above: Color) -> Tint {
  alpha = u16(above.alpha())
  var shares = channels_of([above.argb; block_size])
  for k in 0..2 * block_size {
    shares.blue_red[k] = (shares.blue_red[k] & 255) * alpha + 128
    shares.green_alpha[k] = (shares.green_alpha[k] & 255) * alpha + 128
  }

  Tint { shares, rest: 255 - alpha }
}

// The two weights add up to 255, so a sum is at most 255 * 255 + 128, and doesn't really wrap.
pub inline fn Tint.over(self, below: Block) -> Block {
  var halves = halves_of(below)
  for k in 0..2 * block_size {
    low = divide((halves[k] & 255) *% @rest +% @shares.blue_red[k])
    high = divide((halves[k] >> 8) *% @rest +% @shares.green_alpha[k])
    halves[k] = low | (high <<% 8)
  }

  block_of(halves)
}

// Divides by 255 to the nearest value, given the number plus 128.
inline fn divide(sum: u16) -> u16 { u16((u32(sum) * 257) >> 16) }

inline fn halves_of(block: Block) -> Halves {
  var halves = [u16(0); 2 * block_size]
  for k in 0..2 * block_size { halves[k] = u16.wrap(block[k / 2] >> (16 * (k % 2))) }
  halves
}

inline fn block_of(halves: Halves) -> Block {
  var block = [u32(0); block_size]
  for k in 0..block_size {
    block[k] = u32(halves[2 * k]) | (u32(halves[2 * k + 1]) << 16)
  }

  block
}

import ./color { scale_alpha }

fn opaque(take pixels: Block) -> Block {
  for edit pixel in pixels { pixel |= opaque_alpha }
  pixels
}

test "a block is blended just as its pixels would be" (pixels: Block, colors: Block) {
  below = opaque(pixels)
  mixed = blend(below, channels_of(colors), alphas_of(colors))
  for k in 0..block_size {
    expect mixed[k] == color.blend(below[k], colors[k], u8(colors[k] >> 24))
  }
}

type Lane = u32 where it <= block_size

test "coverage is scaled, and only counts inside the mask" (
  coverage: [u8; block_size],
  alpha: u8,
  start: Lane,
  end: Lane,
) {
  alphas = scaled(masked(load_alphas(coverage), mask_of(start, end)), alpha)
  for k in 0..2 * block_size {
    expect alphas[k] == if start <= k / 2 < end { scale_alpha(alpha, coverage[k / 2]) } else { 0 }
  }
}

test "a tint is blended just as its color would be" (pixels: Block, above: Color) {
  below = opaque(pixels)
  mixed = Tint(above).over(below)
  for k in 0..block_size {
    expect mixed[k] == color.blend(below[k], above.argb, above.alpha())
  }
}

// The loops that write to the pixel buffer.

import ./block { Halves, block_size }
import ./color { Color, blend, scale_alpha }

// Says where the rows of a rectangle are in a bitmap.
pub data Rows { start: Size, stride: u16 }

inline fn Rows.at(self, x: Int, y: u16) -> Int { @start + Int(y) * @stride + x }

// A rectangle of the buffer to paint.
pub data Patch {
  rows: Rows,
  width: u16,
  height: u16,
  // How far it is to the outer edges of the cells that the patch is in. A block may overhang the
  // patch by this much, and writes those pixels back as they were.
  left_margin: u16,
  right_margin: u16,
}

inline fn Patch.has_room_for_block(self) -> Bool {
  Int(@left_margin) + @width + @right_margin >= block_size
}

// Returns where to put a block for the columns from x on, and which of its pixels are those.
inline fn Patch.block_from(self, x: Int) -> (Int, Halves) {
  left = min(x, Int(@width) + @right_margin - block_size)
  (left, block.mask_of(u32(x - left), u32(@width - left)))
}

// How much of each row is made of whole blocks.
inline fn Patch.body_width(self) -> Int { Int(@width) / block_size * block_size }

pub simd fn fill(edit pixels: [u32], patch: Patch, color: Color) {
  for y in 0..patch.height {
    edit row = pixels[patch.rows.at(0, y)..][..patch.width]
    if row.size < block_size {
      row.fill(color.argb)
      continue
    }

    for x in 0..row.size - block_size by block_size {
      block.store(edit row, x, [color.argb; block_size])
    }

    block.store(edit row, row.size - block_size, [color.argb; block_size])
  }
}

pub simd fn copy_image(edit pixels: [u32], patch: Patch, image: [u32], from: Rows) {
  for y in 0..patch.height {
    edit row = pixels[patch.rows.at(0, y)..][..patch.width]
    source = image[from.at(0, y)..][..patch.width]
    if row.size < block_size {
      row.copy_from(source)
      continue
    }

    for x in 0..row.size - block_size by block_size {
      block.store(edit row, x, block.load(source, x))
    }

    block.store(edit row, row.size - block_size, block.load(source, row.size - block_size))
  }
}

// Blends a translucent color over the patch.
pub simd fn tint(edit pixels: [u32], patch: Patch, color: Color) {
  if not patch.has_room_for_block() { return blend_singly(edit pixels, patch, (_, _) => color) }

  (above, alphas) =
    (block.channels_of([color.argb; block_size]), [u16(color.alpha()); 2 * block_size])
  body = patch.body_width()
  for y in 0..patch.height {
    edit row = pixels[patch.rows.at(0, y)..][..body]
    for x in 0..body by block_size {
      block.store(edit row, x, block.blend(block.load(row, x), above, alphas))
    }
  }

  if body == patch.width { return }
  (x, mask) = patch.block_from(body)
  for y in 0..patch.height {
    at = patch.rows.at(x, y)
    block.store(
      edit pixels,
      at,
      block.blend(block.load(pixels, at), above, block.masked(alphas, mask)),
    )
  }
}

pub simd fn blend_image(edit pixels: [u32], patch: Patch, image: [u32], from: Rows) {
  if patch.width < block_size {
    return blend_singly(edit pixels, patch, (x, y) => Color { argb: image[from.at(x, y)] })
  }

  body = patch.body_width()
  for y in 0..patch.height {
    edit row = pixels[patch.rows.at(0, y)..][..body]
    source = image[from.at(0, y)..][..body]
    for x in 0..body by block_size {
      colors = block.load(source, x)
      block.store(
        edit row,
        x,
        block.blend(block.load(row, x), block.channels_of(colors), block.alphas_of(colors)),
      )
    }
  }

  // The last block can't overhang, or it might pass the end of the image.
  if body == patch.width { return }
  (x, mask) = Patch { ..patch, right_margin: 0 }.block_from(body)
  for y in 0..patch.height {
    at = patch.rows.at(x, y)
    colors = block.load(image, from.at(x, y))
    alphas = block.masked(block.alphas_of(colors), mask)
    block.store(
      edit pixels,
      at,
      block.blend(block.load(pixels, at), block.channels_of(colors), alphas),
    )
  }
}

// `coverage` needs a block's worth of values before and after the glyph's own.
pub simd fn blend_glyph(
  edit pixels: [u32],
  patch: Patch,
  color: Color,
  coverage: [u8],
  from: Rows,
) {
  if not patch.has_room_for_block() {
    return blend_singly(edit pixels, patch, (x, y) => {
      color.with_alpha(scale_alpha(color.alpha(), coverage[from.at(x, y)]))
    })
  }

  above = block.channels_of([color.argb; block_size])
  for column in 0..Int(patch.width) by block_size {
    (x, mask) = patch.block_from(column)
    for y in 0..patch.height {
      at = patch.rows.at(x, y)
      var alphas = block.masked(block.load_alphas(coverage, from.at(x, y)), mask)
      if not color.is_opaque() { alphas = block.scaled(alphas, color.alpha()) }
      block.store(edit pixels, at, block.blend(block.load(pixels, at), above, alphas))
    }
  }
}

// This is for a patch that's too narrow for a block.
inline fn blend_singly(edit pixels: [u32], patch: Patch, color_at: fn(Int, u16) -> Color) {
  for y in 0..patch.height {
    for x, edit pixel in pixels[patch.rows.at(0, y)..][..patch.width] {
      color = color_at(x, y)
      pixel = blend(pixel, color.argb, color.alpha())
    }
  }
}

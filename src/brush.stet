// The bitmaps that are painted, and what each of the loops in patch.stet should do to a pixel.

import ./block { Block, block_size }
import ./color { Color, blended, mixed, opaque_alpha }
import ./mark { Placement }

// How many pixels ahead memory is asked for. The next cell usually needs the same lines.
pub const prefetch_distance = 32

// An image's pixels or a font's coverage, and where that is on the screen.
pub data Bitmap<T: Plain> { values: [T], placement: Placement }

pub spec fn Bitmap.get(self, x: Int, y: Int) -> T? { @values.get(@placement.index_of(x, y)) }

// With a u16 for `x`, the loops that blend images lose their AVX-512 versions (`stet build -v`).
pub inline fn Bitmap.value_at(self, x: Size, y: u16) -> T? {
  claim result == @get(x, y)

  @values.get(@placement.at(0, y) + x)
}

// A block that overhangs the bitmap's sides may also go past its ends, and then there's none.
pub inline fn Bitmap.block_at(self, x: Size, y: u16) -> [T]? {
  claim if result is some(values) {
    values.size == block_size and every k in 0..block_size { @get(x + k, y) == values[k] }
  }

  at = @placement.at(0, y) + x
  @values.prefetch(at + prefetch_distance)
  @values.slice(at, at + block_size)
}

pub spec type Brush =
  | fill(u32)
  | tint(Color)
  | opaque_image(Bitmap<u32>)
  | tinted_image(Bitmap<u32>, Color)
  | image(Bitmap<u32>)
  | faded_image(Bitmap<u32>, u8)
  | glyph(Bitmap<u8>, Color)

pub spec fn Brush.over(self, below: u32, x: Int, y: Int) -> u32 {
  opaque

  match self {
    :fill(argb) => argb
    :tint(color) => blended(below, color.argb, color.alpha())
    :opaque_image(image) => image.get(x, y) else opaque_alpha
    :tinted_image(image, color) =>
      blended(image.get(x, y) else opaque_alpha, color.argb, color.alpha())
    :image(image) => {
      argb = image.get(x, y) else opaque_alpha
      blended(below, argb, u8(argb >> 24))
    }
    :faded_image(image, opacity) => {
      argb = image.get(x, y) else opaque_alpha
      blended(below, argb, u8(mixed(0, argb >> 24, opacity)))
    }
    :glyph(coverage, color) => {
      ink = coverage.get(x, y) else return below
      blended(below, color.argb, u8(mixed(0, ink, color.alpha())))
    }
  }
}

// The blends of a block are only right for opaque pixels, which are all that a buffer has.
pub spec fn Brush.turns(self, below: u32, above: u32, x: Int, y: Int) -> Bool {
  below < opaque_alpha or above == @over(below, x, y)
}

pub spec fn Brush.is_done_by_block(self, of_block: fn(Block, Size, u16) -> Block?) -> Bool {
  every below: Block {
    every x: Size {
      every y: u16 { @is_done_at(of_block, below, x, y) }
    }
  }
}

pub spec fn Brush.is_done_at(
  self,
  of_block: fn(Block, Size, u16) -> Block?,
  below: Block,
  x: Size,
  y: u16,
) -> Bool {
  opaque

  if of_block(below, x, y) is some(above) {
    every k in 0..block_size { @turns(below[k], above[k], x + k, y) }
  }
}

pub spec fn Brush.is_done_by_pixel(self, of_pixel: fn(u32, Size, u16) -> u32?) -> Bool {
  every below: u32 {
    every x: Size {
      every y: u16 {
        if of_pixel(below, x, y) is some(above) { @turns(below, above, x, y) }
      }
    }
  }
}

// Pictures that a frame can draw.

import ./color { opaque_alpha }
import ./fingerprint
import ./geometry { Side }

// An image never changes, and its copies share its pixels. Comparing two copies is just as quick,
// since `==` skips a list of numbers when both sides share its memory.
pub type Image {
  pub readonly width: Side,
  pub readonly height: Side,
  internal readonly is_opaque: Bool,
  internal fingerprint: u64,
  shared_pixels: Frozen<List<u32>>,
}
  claim @shared_pixels.value.size == @width * @height
  claim @is_opaque == every pixel in @shared_pixels.value { pixel >= opaque_alpha }

pub Image is Equal

// A bitmap didn't have one value for each of its pixels.
pub data WrongSize { expected: Int, found: Int }

WrongSize is Shown {
  fn text(self) -> Text {
    "a bitmap has {@found} pixels, but its size calls for {@expected}"
  }
}

// `pixels` has the rows from top to bottom, as 0xAARRGGBB without premultiplied alpha.
pub fn Image.new(width: Side, height: Side, take pixels: List<u32>) -> Image fails WrongSize {
  claim fails == (old pixels.size != width * height)
  claim if succeeds {
    result.width == width and result.height == height and result.pixels() == old pixels
  }

  if pixels.size != width * height {
    fail WrongSize { expected: width * height, found: pixels.size }
  }

  is_opaque = are_opaque(pixels)
  Image {
    width,
    height,
    is_opaque,
    fingerprint: fingerprint.of_words(pixels),
    shared_pixels: Frozen.of(pixels),
  }
}

simd fn are_opaque(pixels: [u32]) -> Bool {
  claim result == pixels.all(pixel => (pixel >> 24) == 255)

  var least = opaque_alpha
  for pixel in pixels { least = min(least, pixel) }

  least >= opaque_alpha
}

pub fn Image.pixels(self) -> [u32] { @shared_pixels.value }

// Whether it hides what's beneath it, when it's drawn at this opacity.
internal fn Image.is_opaque_at(self, opacity: u8) -> Bool { @is_opaque and opacity == 255 }

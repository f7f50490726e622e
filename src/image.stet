// Pictures that a frame can draw.

import ./color { opaque_alpha }
import ./fingerprint { combine }
import ./geometry { Side }

// An image never changes, and its copies share its pixels. Comparing two copies is just as quick,
// since `==` skips a list of numbers when both sides share its memory.
pub type Image {
  pub readonly width: Side,
  pub readonly height: Side,
  internal is_opaque: Bool,
  internal fingerprint: u64,
  shared_pixels: Frozen<List<u32>>,
}

pub Image is Equal

// A bitmap didn't have one value for each of its pixels.
pub data WrongSize { expected: Int, found: Int }

WrongSize is Shown {
  fn text(self) -> Text {
    "a bitmap has {@found} pixels, but its size calls for {@expected}"
  }
}

// `pixels` has the rows from top to bottom, as 0xAARRGGBB without premultiplied alpha.
pub fn Image.new(width: Side, height: Side, take pixels: List<u32>) -> Image fails WrongSize {
  claim fails == (old pixels.size != width * height)

  if pixels.size != width * height {
    fail WrongSize { expected: width * height, found: pixels.size }
  }

  var fingerprint = combine(0, u64(width)), common_alpha = opaque_alpha
  for pixel in pixels {
    fingerprint = combine(fingerprint, pixel)
    common_alpha &= pixel
  }

  is_opaque = common_alpha == opaque_alpha
  Image { width, height, is_opaque, fingerprint, shared_pixels: Frozen.of(pixels) }
}

pub fn Image.pixels(self) -> [u32] { @shared_pixels.value }

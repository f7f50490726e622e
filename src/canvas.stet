// The pixel buffer, and the loops that write to it.

import ./color { Color, blend, opaque_alpha }
import ./geometry { Bounds, Side }

pub type Canvas { width: Side, pub readonly pixels: List<u32> }

pub fn Canvas.new(width: Side, height: Side) -> Canvas {
  Canvas { width, pixels: List.filled(width * height, opaque_alpha) }
}

pub simd fn Canvas.fill(edit self, area: Bounds, color: Color) {
  for y in area.top..area.bottom {
    edit row = @row(area, y)
    if color.is_opaque() {
      for edit pixel in row { pixel = color.argb }
    } else {
      for edit pixel in row { pixel = blend(pixel, color.argb, color.alpha()) }
    }
  }
}

inline fn Canvas.row(self, area: Bounds, y: u16) -> edit [u32] {
  start = Int(y) * @width
  @pixels[start + area.left..start + area.right]
}

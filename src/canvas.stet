// The pixel buffer, and the loops that write to it.

import ./assets { Assets }
import ./cell { Cell, GlyphPaint }
import ./color { Color, blend, opaque_alpha, scale_alpha }
import ./font { Font }
import ./geometry { Bounds, Side }
import ./image { Image }

pub type Canvas { width: Side, pub readonly pixels: List<u32> }

pub fn Canvas.new(width: Side, height: Side) -> Canvas {
  Canvas { width, pixels: List.filled(width * height, opaque_alpha) }
}

pub fn Canvas.paint(edit self, cell: Cell, assets: Assets) {
  for mark in cell.marks {
    match mark.paint {
      :fill(color) => @fill(mark.area, color)
      :image(paint) => @draw_image(mark.area, assets.images.get(paint.image), paint.x, paint.y)
      :glyph(paint) => @draw_glyph(mark.area, assets.fonts.get(paint.font), paint)
    }
  }
}

simd fn Canvas.fill(edit self, area: Bounds, color: Color) {
  for y in area.top..area.bottom {
    edit row = @row(area, y)
    if color.is_opaque() {
      row.fill(color.argb)
    } else {
      for edit pixel in row { pixel = blend(pixel, color.argb, color.alpha()) }
    }
  }
}

simd fn Canvas.draw_image(edit self, area: Bounds, image: Image, left: i32, top: i32) {
  for y in area.top..area.bottom {
    edit row = @row(area, y)
    start = (Int(y) - top) * image.width + (Int(area.left) - left)
    source = image.pixels()[start..][..row.size]
    if image.is_opaque {
      row.copy_from(source)
    } else {
      for x in 0..row.size { row[x] = blend(row[x], source[x], u8(source[x] >> 24)) }
    }
  }
}

simd fn Canvas.draw_glyph(edit self, area: Bounds, font: Font, paint: GlyphPaint) {
  glyph = font.metrics(paint.glyph)
  for y in area.top..area.bottom {
    edit row = @row(area, y)
    start = glyph.start + (Int(y) - paint.y) * glyph.width + (Int(area.left) - paint.x)
    coverage = font.coverage()[start..][..row.size]
    for x in 0..row.size {
      row[x] = blend(row[x], paint.color.argb, scale_alpha(paint.color.alpha(), coverage[x]))
    }
  }
}

inline fn Canvas.row(self, area: Bounds, y: u16) -> edit [u32] {
  start = Int(y) * @width
  @pixels[start + area.left..start + area.right]
}

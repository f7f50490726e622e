// The pixel buffer, which paints the marks of a cell.

import ./assets { Assets }
import ./cell { Cell }
import ./color { opaque_alpha }
import ./geometry { Bounds, Side }
import ./patch { Patch, Rows }

pub type Canvas { width: Side, pub readonly pixels: List<u32> }

pub fn Canvas.new(width: Side, height: Side) -> Canvas {
  Canvas { width, pixels: List.filled(width * height, opaque_alpha) }
}

pub fn Canvas.paint(edit self, cell: Cell, cell_area: Bounds, assets: Assets) {
  for mark in cell.marks {
    area = mark.area
    target = Patch {
      rows: rows_of(area, 0, 0, @width),
      width: area.right - area.left,
      height: area.bottom - area.top,
      left_margin: area.left - cell_area.left,
      right_margin: cell_area.right - area.right,
    }

    match mark.paint {
      :fill(color) if color.is_opaque() => patch.fill(edit @pixels, target, color)
      :fill(color) => patch.tint(edit @pixels, target, color)
      :image(paint) => {
        image = assets.images.get(paint.image)
        from = rows_of(area, paint.x, paint.y, image.width)
        if paint.is_opaque {
          patch.copy_image(edit @pixels, target, image.pixels(), from)
        } else {
          patch.blend_image(edit @pixels, target, image.pixels(), from)
        }
      }
      :glyph(paint) => {
        font = assets.fonts.get(paint.font)
        glyph = font.metrics(paint.glyph)
        from = rows_of(area, paint.x, paint.y, glyph.width, glyph.start)
        patch.blend_glyph(edit @pixels, target, paint.color, font.coverage(), from)
      }
    }
  }
}

// Finds `area` in a bitmap that begins at `start`, and has its top left corner at (x, y).
inline fn rows_of(area: Bounds, x: i32, y: i32, width: Side, start: Size = 0) -> Rows {
  Rows { start: start + (Int(area.top) - y) * width + (Int(area.left) - x), stride: u16(width) }
}

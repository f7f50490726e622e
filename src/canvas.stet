// Paints parts of a row of cells.

import ./assets { Assets }
import ./geometry { Bounds, Side }
import ./grid { Grid }
import ./mark { Paint }
import ./patch { Patch, Rows }

// Each method takes the row's part of the buffer, whose first line is at `top` on the screen.
pub data Canvas { grid: Grid, top: u16, assets: read Assets }

pub fn Canvas.paint(self, edit pixels: [u32], area: Bounds, paint: Paint) {
  target = @patch_of(area)
  match paint {
    :fill(color) if color.is_opaque() => patch.fill(edit pixels, target, color)
    :fill(color) => patch.tint(edit pixels, target, color)
    :image(placed) => {
      image = @assets.images.get(placed.image)
      from = rows_of(area, placed.x, placed.y, image.width)
      if placed.is_opaque {
        patch.copy_image(edit pixels, target, image.pixels(), from)
      } else {
        patch.blend_image(edit pixels, target, image.pixels(), from)
      }
    }
    :glyph(placed) => {
      font = @assets.fonts.get(placed.font)
      glyph = font.metrics(placed.glyph)
      from = rows_of(area, placed.x, placed.y, glyph.width, glyph.start)
      patch.blend_glyph(edit pixels, target, placed.color, font.coverage(), from)
    }
  }
}

inline fn Canvas.patch_of(self, area: Bounds) -> Patch {
  cells = @grid.widen(area)
  Patch {
    rows: rows_of(area, 0, @top, @grid.screen.right),
    width: area.right - area.left,
    height: area.bottom - area.top,
    left_margin: area.left - cells.left,
    right_margin: cells.right - area.right,
  }
}

// Finds `area` in a bitmap that begins at `start`, and has its top left corner at (x, y).
inline fn rows_of(area: Bounds, x: i32, y: i32, width: Side, start: Size = 0) -> Rows {
  Rows { start: start + (Int(area.top) - y) * width + (Int(area.left) - x), stride: u16(width) }
}

// Compares each frame with the last one, cell by cell, and repaints the cells that differ.

import ./assets { Assets }
import ./canvas { Canvas }
import ./damage
import ./frame { Frame }
import ./geometry { Bounds, Rect, Side }
import ./grid { CellSize, Grid }
import ./scene { Scene }

pub type Screen {
  pub readonly width: Side,
  pub readonly height: Side,
  canvas: Canvas,
  assets: Assets,
  last_scene: Scene? = none,
  // What each cell of the canvas was painted from. The lists start empty, while every frame's have
  // at least the background, so the first frame repaints them all.
  shown: Grid,
  // Where a new frame is sorted. It's empty between frames, and is only kept to reuse its memory.
  next: Grid,
}

// Smaller cells repaint fewer pixels around a change, but take longer to sort.
pub fn Screen.new(width: Side, height: Side, cell_size: CellSize = 32) -> Screen {
  empty = Grid(width, height, cell_size)
  Screen {
    width,
    height,
    canvas: Canvas(width, height),
    assets: Assets(),
    shown: empty,
    next: empty,
  }
}

// The buffer, as 0xFFRRGGBB pixels. The one at (x, y) has the index y * width + x.
pub fn Screen.pixels(self) -> [u32] { @canvas.pixels }

// Brings the buffer up to date with `frame`, and returns the rectangles that were repainted. They
// don't overlap, and no pixel outside them was written.
pub fn Screen.show(edit self, take frame: Frame) -> List<Rect> {
  scene = Scene(frame, edit @assets)
  match @last_scene {
    some(last) => scene.open_changed_rows(last, edit @next)
    none => @next.open_rows(@next.screen)
  }

  scene.sort_into(edit @next)
  @last_scene = scene
  changed = @repaint_changed_cells()

  // This has to come after the comparison, or a new image could get an id from the last frame.
  @assets.drop_unused()
  damage.merge(changed).map(area => area.rect())
}

// Returns the areas of those cells, in reading order.
fn Screen.repaint_changed_cells(edit self) -> List<Bounds> {
  var changed = List<Bounds>()
  for row in 0..@shown.rows {
    if not @next.is_open(row) { continue }
    for column in 0..@shown.columns {
      edit next = @next.cell(column, row)
      if not next.matches(@shown.cell(column, row)) {
        @canvas.paint(next, @shown.cell_area(column, row), @assets)
        swap(edit next, edit @shown.cell(column, row))
        changed.push(@shown.cell_area(column, row))
      }
    }

    @next.close_row(row)
  }

  changed
}

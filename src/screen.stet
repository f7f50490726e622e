// Compares each frame with the last one, cell by cell, and repaints the cells that differ.

import parallel
import ./assets { Assets }
import ./changes
import ./color { opaque_alpha }
import ./damage
import ./frame { Frame }
import ./geometry { Bounds, Rect, Side }
import ./grid { CellSize, Grid }
import ./row { Row, Update }
import ./scene { Scene }

// With fewer pixels than this in the changed rows, waking other cores costs more than it saves.
const parallel_pixels = 500_000

pub type Screen {
  pub readonly width: Side,
  pub readonly height: Side,
  grid: Grid,
  buffer: List<u32>,
  rows: List<Row>,
  assets: Assets,
  last_scene: Scene? = none,
}

// Smaller cells repaint fewer pixels around a change, but take longer to sort.
pub fn Screen.new(width: Side, height: Side, cell_size: CellSize = 32) -> Screen {
  grid = Grid(width, height, cell_size)
  Screen {
    width,
    height,
    grid,
    buffer: List.filled(width * height, opaque_alpha),
    rows: List.filled(grid.rows, Row(grid.columns)),
    assets: Assets(),
  }
}

// The buffer, as 0xFFRRGGBB pixels. The one at (x, y) has the index y * width + x.
pub fn Screen.pixels(self) -> [u32] { @buffer }

// Brings the buffer up to date with `frame`, and returns the rectangles that were repainted. They
// don't overlap, and no pixel outside them was written.
pub fn Screen.show(edit self, take frame: Frame) -> List<Rect> {
  scene = Scene(frame, @last_scene, @grid, edit @assets)
  is_changed = match @last_scene {
    some(last) => changes.changed_rows(last, scene, @grid)
    none => List.filled(@grid.rows, @width > 0)
  }

  var rects = List<Rect>()
  if is_changed.has(true) {
    rects = damage.join_down(@repaint_rows(scene, is_changed)).map(area => area.rect())
  }

  // This has to come after the comparison, or a new image could get an id from the last frame.
  @assets.drop_unused()
  @last_scene = scene
  rects
}

// Returns the runs of cells that were repainted, in reading order.
fn Screen.repaint_rows(edit self, scene: Scene, is_changed: [Bool]) -> List<Bounds> {
  update = Update { grid: @grid, assets: @assets, last: @last_scene, next: scene }
  row_size = @grid.pixels_per_row()
  if is_changed.count(flag => flag) * row_size < parallel_pixels {
    var runs = List<Bounds>()
    for index, edit row in @rows {
      if not is_changed[index] { continue }
      runs.append(row.repaint(index, update, edit @buffer.chunk_up_to(index, row_size)))
    }

    return runs
  }

  edit rows = @rows[..]
  edit buffer = @buffer[..]
  var runs_by_row = List.filled(rows.size, List<Bounds>())
  parallel.each_index(rows.size, index => {
    if not is_changed[index] { return }
    runs_by_row[index] =
      rows[index].repaint(index, update, edit buffer.chunk_up_to(index, row_size))
  })

  runs_by_row.flatten()
}

// A Screen that compares all that it does with the model.

import repaint { CellSize, Frame, Rect, Screen, Side }
import ./model { Item, Layer }
import ./recording

pub type Mismatch = wrong_pixels | wrong_rectangles | stale_display

pub type CheckedScreen {
  screen: Screen,
  cell_size: CellSize,
  // Only the repainted rectangles are copied to this.
  display: List<u32>,
  last_layers: List<Layer> = [],
}

pub fn CheckedScreen.new(width: Side, height: Side, cell_size: CellSize) -> CheckedScreen {
  screen = Screen(width, height, cell_size)
  CheckedScreen { screen, cell_size, display: List.filled(width * height, 0) }
}

// Returns how many pixels were repainted.
pub fn CheckedScreen.show(edit self, items: [Item]) -> Size {
  @show_frame(recording.record(items), items)
}

// Shows a frame that should draw just these items.
pub fn CheckedScreen.show_frame(edit self, take frame: Frame, items: [Item]) -> Size {
  area = Rect(0, 0, @screen.width, @screen.height)
  rects = @screen.show(frame)

  layers = model.layers_of(items, area)
  if @screen.pixels() != model.full_redraw(layers, area) { fail Mismatch.wrong_pixels }

  repainted = @sorted_indexes(rects.flat_map(rect => model.points_of(rect)))
  changed = @sorted_indexes(model.changed_points(@last_layers, layers, area, @cell_size))
  if repainted != changed { fail Mismatch.wrong_rectangles }

  for at in repainted { @display[at] = @screen.pixels()[at] }
  if @display != @screen.pixels() { fail Mismatch.stale_display }

  @last_layers = layers
  repainted.size
}

fn CheckedScreen.sorted_indexes(self, points: [(Int, Int)]) -> List<Int> {
  area = Rect(0, 0, @screen.width, @screen.height)
  if not points.all(((x, y)) => model.is_inside(area, x, y)) { fail Mismatch.wrong_rectangles }

  var indexes = points.map(((x, y)) => y * area.width + x)
  indexes.sort_by_int(at => at)
  indexes
}

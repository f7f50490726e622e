// Compares each frame with the last one, cell by cell, and repaints the cells that differ.

part proofs/screen

import parallel
import ./assets { Assets }
import ./changes
import ./color { opaque_alpha }
import ./damage
import ./drawing { unhidden }
import ./frame { Frame }
import ./geometry { Bounds, Rect, Side }
import ./grid { CellSize, Grid, chunk_is_row }
import ./mark { Mark }
import ./row { Row, Update, color_is_unchanged, part_is_unchanged }
import ./scene { Scene, ids_are_shared, outlasts_drop, same_drawings_same_list }

// With fewer pixels than this in the changed rows, waking other cores costs more than it saves.
const parallel_pixels = 500_000

pub type Screen {
  pub readonly width: Side,
  pub readonly height: Side,
  grid: Grid,
  buffer: List<u32>,
  rows: List<Row>,
  assets: Assets,
  last_scene: Scene? = none,
}
  claim @grid.screen == Bounds.of_size(@width, @height)
  claim @rows.size == @grid.rows
  // The buffer always equals a full redraw.
  claim @buffer.size == @width * @height
  claim every at in 0..@buffer.size {
    @buffer[at]
      == if @last_scene is some(last) {
        last.frame.color_at(@grid.x_of(at), @grid.y_of(at))
      } else {
        opaque_alpha
      }
  }
  claim if @last_scene is some(last) {
    last.grid == @grid
      and last.is_in(@assets)
      and every index, row in @rows { row.describes(last, index) }
  }

// The list of the cell that a pixel is in. There's none off the screen, or before the first frame.
spec fn Screen.list_at(self, x: Int, y: Int) -> [Mark]? {
  if @last_scene is some(last) and @grid.screen.has(x, y) {
    last.list_in(@grid.cell_at(x, y))
  } else {
    none
  }
}

// Smaller cells repaint fewer pixels around a change, but take longer to sort.
pub fn Screen.new(width: Side, height: Side, cell_size: CellSize = 32) -> Screen {
  claim result.width == width, result.height == height, result.grid.cell_size() == cell_size
  claim result.last_scene is none

  grid = Grid(width, height, cell_size)
  Screen {
    width,
    height,
    grid,
    buffer: List.filled(width * height, opaque_alpha),
    rows: List.filled(grid.rows, Row(grid.columns)),
    assets: Assets(),
  }
}

// The buffer, as 0xFFRRGGBB pixels. The one at (x, y) has the index y * width + x.
pub fn Screen.pixels(self) -> [u32] { @buffer }

// Brings the buffer up to date with `frame`, and returns the rectangles that were repainted. They
// don't overlap, and no pixel outside them was written.
pub fn Screen.show(edit self, take frame: Frame) -> List<Rect> {
  // The buffer equals a full redraw of the frame, whatever was shown before.
  claim @pixels().size == @width * @height
  claim every at, pixel in @pixels() { pixel == frame.color_at(at % @width, at / @width) }

  // Each cell whose list has changed is in one rectangle, and nothing else is in any.
  claim every x: Int {
    every y: Int {
      result.count(rect => rect.has(x, y))
        == if @list_at(x, y) == (old self).list_at(x, y) { 0 } else { 1 }
    }
  }

  // Copying just the rectangles brings a display up to date.
  claim every at, pixel in @pixels() {
    pixel == (old self).pixels()[at] or result.any(rect => rect.has(@grid.x_of(at), @grid.y_of(at)))
  }

  // An unchanged frame repaints nothing.
  claim if (old @last_scene) is some(last) and last.frame.drawings() == frame.drawings() {
    result.is_empty()
  }

  // Nor is a cell repainted for a change that's outside it, or beneath an opaque fill of all of it.
  claim if (old @last_scene) is some(last) {
    every x: Int {
      every y: Int {
        cell = @grid.cell_at(x, y)
        if unhidden(last.frame.drawings(), cell) == unhidden(frame.drawings(), cell) {
          not result.any(rect => rect.has(x, y))
        }
      }
    }
  }

  // The lists are this frame's, and their images and fonts are compared by their contents.
  claim @last_scene is some(next)
    and next.frame == frame
    and if (old @last_scene) is some(last) { last.shares_ids_with(next) }
  claim @grid == old @grid

  scene = Scene(frame, @last_scene, @grid, edit @assets)

  // Both frames' images and fonts are now in one catalog, so their ids can be compared.
  proof if @last_scene is some(last) { ids_are_shared(last, scene, @assets) }
  is_changed = match @last_scene {
    some(last) => changes.changed_rows(last, scene, @grid)
    none => List.filled(@grid.rows, @width > 0)
  }

  var rects = List<Rect>()
  update = Update { grid: @grid, assets: @assets, last: @last_scene, next: scene }
  proof skipped_rows_are_current(update, @rows, is_changed)
  proof if not is_changed.has(true) { nothing_to_paint(@grid.rows, @buffer, update) }
  if is_changed.has(true) {
    stacks = damage.join_down(repaint_rows(edit @rows, edit @buffer, update, is_changed))
    rects = rects_of(stacks)
  }

  proof {
    changed_pixels_are_in_changed_cells(update)
    hidden_changes_are_ignored(update)
  }

  prove if rects.first() is some(rect) {
    rect.has(rect.x, rect.y) and update.changes(@grid.cell_at(rect.x, rect.y))
  }

  // This has to come after the comparison, or a new image could get an id from the last frame.
  spec before_drop = @assets
  @assets.drop_unused()
  proof outlasts_drop(scene, before_drop, @assets)  // The new frame's ids are kept.
  @last_scene = scene
  rects
}

// Returns the runs of cells that were repainted, in reading order.
fn repaint_rows(
  edit rows: [Row],
  edit buffer: [u32],
  update: Update,
  is_changed: [Bool],
) -> List<Bounds> {
  proved require update.is_valid(), are_ready(rows, update, is_changed)
  proved require is_done_above(0, buffer, update)
  claim is_done_above(rows.size, buffer, update)
  claim every index, row in rows { row.describes(update.next, index) }
  claim update.is_covered_by(result, 0, rows.size)

  row_size = update.grid.pixels_per_row()
  if is_changed.count(flag => flag) * row_size < parallel_pixels {
    original: ProofOnly<List<u32>> = proof_only(buffer)
    var runs = List<Bounds>()
    for index in 0..rows.size {
      invariant every done in 0..index { rows[done].describes(update.next, done) }
      invariant every left in index..rows.size { rows[left] == (old rows)[left] }
      invariant update.is_covered_by(runs, 0, index)
      invariant is_done_above(index, buffer, update)

      // The rows that are left are untouched.
      invariant every at in index * row_size..buffer.size { buffer[at] == original[at] }

      proof row_comes_next(index, buffer, update)
      if not is_changed[index] { continue }
      runs.append(
        repaint_chunk(
          edit rows[index],
          index,
          update,
          edit buffer.chunk_up_to(index, row_size),
          original,
        )
      )
    }

    return runs
  }

  repaint_on_cores(edit rows, edit buffer, update, is_changed)
}

fn repaint_on_cores(
  edit rows: [Row],
  edit buffer: [u32],
  update: Update,
  is_changed: [Bool],
) -> List<Bounds> {
  proved require update.is_valid(), are_ready(rows, update, is_changed)
  proved require is_done_above(0, buffer, update)
  claim is_done_above(rows.size, buffer, update)
  claim every index, row in rows { row.describes(update.next, index) }
  claim update.is_covered_by(result, 0, rows.size)

  row_size = update.grid.pixels_per_row()
  original: ProofOnly<List<u32>> = proof_only(buffer)
  var runs_by_row = List.filled(rows.size, List<Bounds>())
  parallel.each_index(rows.size, index => {
    // The earlier rows are done, and each has its own runs.
    invariant every done in 0..index {
      rows[done].describes(update.next, done)
        and update.is_covered_by(runs_by_row[done], done, done + 1)
    }

    invariant every left in index..rows.size {
      rows[left] == (old rows)[left] and runs_by_row[left].is_empty()
    }

    // The buffer shows the new frame down to this row.
    invariant is_done_above(index, buffer, update)

    // The rows that are left are untouched. Unlike `is_done_above`, this holds even if the earlier
    // passes haven't run yet, so it's what meets `repaint_chunk`'s needs.
    invariant every at in index * row_size..buffer.size { buffer[at] == original[at] }

    // For the same reason, this step mustn't take `is_done_above` for granted.
    proof if is_done_above(index, buffer, update) { row_comes_next(index, buffer, update) }
    if not is_changed[index] { return }
    runs_by_row[index] = repaint_chunk(
      edit rows[index],
      index,
      update,
      edit buffer.chunk_up_to(index, row_size),
      original,
    )
  })

  proof rows_are_joined(update, runs_by_row)
  runs_by_row.flatten()
}

// A pass may run before the earlier ones, so all that it can rely on is that its own chunk of the
// buffer is still as it was in `original`.
inline fn repaint_chunk(
  edit row: Row,
  index: Side,
  update: Update,
  edit pixels: [u32],
  original: ProofOnly<List<u32>>,
) -> List<Bounds> {
  spec row_size = update.grid.pixels_per_row()

  proved require update.is_valid(), index < update.grid.rows, row.is_old(update, index)
  proved require is_done_above(0, original, update), pixels.size <= row_size
  proved require every at in 0..pixels.size { original.get(index * row_size + at) == pixels[at] }
  claim every at in index * row_size..index * row_size + pixels.size {
    pixels[at - index * row_size]
      == update.next.frame.color_at(update.grid.x_of(at), update.grid.y_of(at))
  }

  claim row.describes(update.next, index)
  claim update.is_covered_by(result, index, index + 1)

  proof chunk_is_row(update.grid, index)
  row.repaint(index, update, edit pixels)
}

fn rects_of(areas: [Bounds]) -> List<Rect> {
  claim if damage.are_nonempty(areas) {
    every rect in result { rect.has(rect.x, rect.y) }
  }

  claim every x: Int {
    every y: Int {
      result.count(rect => rect.has(x, y)) == damage.times_covered(areas, x, y)
    }
  }

  areas.map(area => area.rect())
}

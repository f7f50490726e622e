import random
import ../tests/support/model { Item, Layer }
import ../tests/support/picking { pick }
import ../tests/support/recording
import ../tests/support/scenes
import ./geometry { Rect }

test "just the changed cells are repainted, even if every fingerprint matches" (seed: u64) {
  var rng = random.new(seed)
  cell_size = pick(edit rng, [4, 8, 16])
  (area, grid) = (Rect(0, 0, 24, cell_size), Grid(24, cell_size, cell_size))

  var row = Row(grid.columns), assets = Assets(), pixels = List.filled(24 * cell_size, opaque_alpha)
  var items = List<Item>(), last_layers = List<Layer>(), last: Scene? = none
  for _ in 0..30 {
    for _ in 0..rng.below(4) { scenes.change(edit items, edit rng) }
    next = Scene(recording.record(items), last, grid, edit assets)

    // This gives each old list the fingerprint that the new one will have.
    whole_row = grid.row_area(0)
    row.fingerprints = cell.summarize(next.marks_in(0, whole_row), whole_row, grid).fingerprints
    runs = row.repaint(0, Update { grid, assets, last, next }, edit pixels)

    layers = model.layers_of(items, area)
    expect pixels == model.full_redraw(layers, area)
    expect runs.flat_map(run => model.points_of(run.rect())).sorted()
      == model.changed_points(last_layers, layers, area, cell_size).sorted()

    (last, last_layers) = (next, layers)
  }
}

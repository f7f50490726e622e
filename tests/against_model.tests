import random
import repaint { Rect, Screen }
import ./model { Item, Layer }
import ./scenes

test "each frame equals a full redraw, and repaints just the changed cells" (seed: u64) {
  var rng = random.new(seed)
  area = Rect(0, 0, 1 + rng.below(24), 1 + rng.below(24))
  cell_size = scenes.pick(edit rng, [1, 2, 4, 4, 8, 8, 16, 32])

  var screen = Screen(area.width, area.height, cell_size)
  var display = List.filled(area.width * area.height, u32(0))
  var items = List<Item>(), last_layers = List<Layer>()
  for _ in 0..30 {
    for _ in 0..rng.below(4) { scenes.change(edit items, edit rng) }
    rects = screen.show(scenes.record(items))

    layers = model.layers_of(items, area)
    expect screen.pixels() == model.full_redraw(layers, area)

    repainted = rects.flat_map(rect => model.points_of(rect))
    expect repainted.sorted() == model.changed_points(last_layers, layers, area, cell_size).sorted()

    for (x, y) in repainted {
      display[y * area.width + x] = screen.pixels()[y * area.width + x]
    }

    expect display == screen.pixels()
    last_layers = layers
  }
}

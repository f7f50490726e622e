import random
import ./support/checked_screen { CheckedScreen }
import ./support/model { Item }
import ./support/picking { pick }
import ./support/scenes

test "each frame equals a full redraw, and repaints just the changed cells" (seed: u64) {
  var rng = random.new(seed)
  (width, height) = (1 + rng.below(24), 1 + rng.below(24))
  var screen = CheckedScreen(width, height, pick(edit rng, [1, 2, 4, 4, 8, 8, 16, 32]))
  var items = List<Item>()
  for _ in 0..30 {
    for _ in 0..rng.below(4) { scenes.change(edit items, edit rng) }
    expect screen.show(items) succeeds
  }
}

// Compares the model with screens that are large enough for several cores, and with the longest
// ones. Its arguments are a seed and then the cell sizes to try. test/large_screens.sh builds and
// runs it.

import random { Rng }
import repaint { CellSize, Rect, Side }
import ../support/checked_screen { CheckedScreen }
import ../support/model { Item, Picture }
import ../support/picking { pick }
import ../support/scenes

const frames = 8

// README.md says that a repaint of this many pixels is shared among the cores.
const parallel_pixels = 500_000

fn main() {
  numbers = Env.args().map(argument => argument.to_int() else panic("each argument is a number"))
  for cell_size in numbers[1..] {
    Log.line("seed {numbers[0]}, cells of {cell_size}")
    var rng = random.new(u64(numbers[0] * 65_536 + cell_size))
    check_frames(edit rng, cell_size)
    check_far_end(edit rng, 65_535, 3, cell_size)
    check_far_end(edit rng, 3, 65_535, cell_size)
  }
}

fn check_frames(edit rng: Rng, cell_size: CellSize) {
  width = 300 + rng.below(1500)
  height = parallel_pixels * 5 / 4 / width
  var screen = CheckedScreen(width, height, cell_size)
  var items = scenes.striped_list(edit rng, width, height), large_repaints = 0
  backdrop = items[0].shape
  for frame in 0..frames {
    for _ in 0..8 {
      scenes.change(edit items, edit rng, scale: pick(edit rng, [5, 30]))
    }

    if frame % 4 == 1 { scenes.scroll(edit items, edit rng) }

    // A shade in a new color changes most of the rows, but not all of them.
    if frame % 4 == 2 {
      shade = Rect(rng.below(9), rng.below(height / 8), width - 9, height * 7 / 8)
      items.push(Item { shape: :fill(shade, 0x6010_2030 + u32(frame)), clips: [] })
    }

    if screen.show(items) >= parallel_pixels { large_repaints += 1 }
  }

  if large_repaints < 3 {
    panic("the first frame and both shades should need several cores")
  }

  // The picture that covers the screen fades in over all the rest.
  :image(picture, _, _) = backdrop else panic("a striped list starts with its picture")
  for opacity in [u8(100), 255] {
    items.push(Item { shape: :image(Picture { ..picture, opacity }, 1, 1), clips: [] })
    if screen.show(items) < parallel_pixels { panic("a fade should need several cores") }
    _ = items.pop()
  }
}

// It isn't proved that showing a frame can't panic, and here positions only just fit in 16 bits.
fn check_far_end(edit rng: Rng, width: Side, height: Side, cell_size: CellSize) {
  var screen = CheckedScreen(width, height, cell_size), items = List<Item>()
  for _ in 0..2 * frames {
    for _ in 0..8 { scenes.change(edit items, edit rng, scale: 2) }
    _ = screen.show(items.map(item => scenes.moved(item, width - 24, height - 24)))
  }
}

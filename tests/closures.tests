// A clip's closure can do more than draw. These ones also nest, fail, keep copies of their frames,
// and assign or swap in frames that were made anywhere else.

import random { Rng }
import repaint { Frame, Rect }
import ./support/checked_screen { CheckedScreen }
import ./support/model { Item }
import ./support/picking { pick }
import ./support/recording
import ./support/scenes

// What a frame should hold, and the clips that limit its next command.
data Expected { items: List<Item> = [], clips: List<Rect> = [] }

data Spare { frame: Frame, expected: Expected }
data GaveUp {}

fn act(
  edit frame: Frame,
  edit expected: Expected,
  edit spares: [Spare],
  edit rng: Rng,
  depth: Int,
) {
  max_depth 4

  for _ in 0..rng.below(8) {
    edit spare = spares[rng.below(spares.size)]
    match rng.below(12) {
      0 => spare = Spare { frame: copy frame, expected: copy expected }
      1 => {
        frame = copy spare.frame
        expected = copy spare.expected
      }
      2 => {
        swap(edit frame, edit spare.frame)
        swap(edit expected, edit spare.expected)
      }
      3 if depth > 0 => fail GaveUp {}
      4..=6 if depth < 3 => {
        rect = scenes.random_rect(edit rng, 1)
        clips = expected.clips + [rect]
        var inner = Expected { clips }, has_failed = false
        frame.clipped(rect, (edit inside) => {
          act(edit inside, edit inner, edit spares, edit rng, depth + 1)
        }) catch GaveUp(_) {
          has_failed = true
        }

        for item in inner.items {
          expected.items.push(Item { ..item, clips: item.clips + clips })
        }

        if has_failed and depth > 0 and rng.below(2) == 0 { fail GaveUp {} }
      }
      else => {
        shape = scenes.random_shape(edit rng, 1)
        recording.draw(edit frame, shape)
        expected.items.push(Item { shape, clips: expected.clips })
      }
    }
  }
}

test "whatever a closure leaves on its frame is clipped, and drawn on top" (seed: u64) {
  var rng = random.new(seed)
  var screen = CheckedScreen(16, 16, pick(edit rng, [1, 4, 8]))
  var spares = List.filled(2, Spare { frame: Frame(), expected: Expected {} })
  for _ in 0..8 {
    var frame = Frame(), expected = Expected {}
    act(edit frame, edit expected, edit spares, edit rng, 0)
    expect screen.show_frame(frame, expected.items) succeeds

    // Making the same commands directly changes nothing.
    expect screen.show(expected.items) == 0
  }
}

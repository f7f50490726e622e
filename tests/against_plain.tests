import random
import repaint { Frame, Rect, Screen }
import ../bench/kiosk/kiosk { Kiosk }
import ../src/plain_screen { PlainScreen }
import ./support/model { Item }
import ./support/picking { pick }
import ./support/recording
import ./support/scenes

fn show_on_both(edit screen: Screen, edit plain: PlainScreen, frame: Frame) {
  expect screen.show(frame) == plain.show(frame)
  expect screen.pixels().common_prefix(plain.pixels).size == plain.pixels.size
}

test "larger random frames give the plain screen's pixels and rectangles" (seed: u64) {
  var rng = random.new(seed)
  (width, height) = (1 + rng.below(140), 1 + rng.below(100))
  cell_size = pick(edit rng, [4, 8, 16, 32, 32, 32, 64, 128])

  var screen = Screen(width, height, cell_size), plain = PlainScreen(width, height, cell_size)
  var items = List<Item>()
  if rng.below(2) == 0 { items = scenes.striped_list(edit rng, width, height) }
  for _ in 0..20 {
    for _ in 0..rng.below(4) { scenes.change(edit items, edit rng, scale: 5) }
    if rng.below(3) == 0 { scenes.scroll(edit items, edit rng) }
    show_on_both(edit screen, edit plain, recording.record(items))
  }
}

test "crowded rows that lose or gain many commands match the plain screen" (seed: u64) {
  var rng = random.new(seed)
  var screen = Screen(24, 16, 8), plain = PlainScreen(24, 16, 8)
  var items = List<Item>()
  for _ in 0..6 {
    start = rng.below(items.size + 1)
    end = min(start + rng.below(40), items.size)
    items.replace_range(start, end, List.filled_by(rng.below(60), _ => speck(edit rng)))
    show_on_both(edit screen, edit plain, recording.record(items))
  }
}

fn speck(edit rng: random.Rng) -> Item {
  rect = Rect(rng.below(24), rng.below(16), 2, 2)
  Item { shape: :fill(rect, pick(edit rng, [u32(0x80ff_0000), 0x8000_00ff])), clips: [] }
}

test "the kiosk's frames give the plain screen's pixels and rectangles" {
  set_time_limit(240s)
  var airport = Kiosk()
  var screen = Screen(kiosk.width, kiosk.height), plain = PlainScreen(kiosk.width, kiosk.height, 32)

  // These have each activity, a change of status and a tick of the clock.
  shown_ticks = [0, 1, 298, 299, 300, 450, 451, 1620, 1621, 1700, 1701]
  for tick in 0..kiosk.cycle_ticks {
    airport.advance(tick)
    if shown_ticks.has(tick) { show_on_both(edit screen, edit plain, airport.frame()) }
  }
}

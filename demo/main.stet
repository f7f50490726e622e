// Runs a departures board for two seconds, and prints what a few of its ticks repaint. Given a file
// name, it also saves the display there as a PPM picture.

import io
import repaint { Rect, Screen }
import ./board { Board }

const reported_ticks = [0, 1, 2, 60, 120]

fn main() {
  departures = Board()
  var screen = Screen(board.width, board.height)
  var display = List.filled(3 * board.width * board.height, u8(0))
  for tick in 0..=2 * board.ticks_per_second {
    rects = screen.show(departures.frame_at(tick))
    for rect in rects { copy_to_display(screen, rect, edit display) }
    if reported_ticks.has(tick) { Console.print("tick {tick}: {describe(rects)}") }
  }

  if Env.args().first() is some(file) {
    io.save("{file}", concat(["P6 {board.width} {board.height} 255\n", display]))
  }
}

// A real kiosk would send the rectangle to its panel. This display is a list of RGB bytes.
fn copy_to_display(screen: Screen, rect: Rect, edit display: [u8]) {
  for y in rect.y..rect.y + rect.height {
    for x in rect.x..rect.x + rect.width {
      at = y * screen.width + x
      display[3 * at..][..3].copy_from(screen.pixels()[at].be_bytes()[1..])
    }
  }
}

fn describe(rects: [Rect]) -> Text {
  if rects.is_empty() { return "nothing" }
  rects.map(rect => "{rect.width}x{rect.height} at ({rect.x}, {rect.y})").join(", ")
}

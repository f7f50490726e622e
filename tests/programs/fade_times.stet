// Times the ticks of a fade, to show that it makes no copy of its image. test/times.sh builds and
// runs this.

import repaint { Frame, Image, Screen, Side }
import ../support/timing { Round, median_round, time_of }

fn main() {
  // Both cover this screen, so the same pixels are painted. Copying the large one's 64 MB would
  // take milliseconds.
  (small, large) = (photo(64), photo(4096))
  var small_screen = Screen(64, 64), large_screen = Screen(64, 64), opacity = u8(0)
  round = median_round(() => {
    opacity += 1
    Round {
      time: fade_time(edit large_screen, large, opacity),
      limit: fade_time(edit small_screen, small, opacity) * 4 + 100us,
    }
  })

  Console.print("Fading a corner of a large image: {round}")
  if round.is_over() { panic("a fade costs more for the pixels that don't show") }
}

fn photo(side: Side) -> Image {
  Image(side, side, List.filled_by(side * side, at => 0xff00_0000 | u32(at)))
}

fn fade_time(edit screen: Screen, image: Image, opacity: u8) -> Duration {
  time_of(() => {
    var frame = Frame()
    frame.image(image, 0, 0, opacity)
    if screen.show(frame).is_empty() { panic("each tick has a new opacity") }
  })
}

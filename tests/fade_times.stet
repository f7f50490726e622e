// Times the ticks of a fade, to show that it makes no copy of its image. test/fade_times.sh builds
// and runs this.

import repaint { Frame, Image, Screen, Side }
import ./timing { median_time }

fn main() {
  // Both cover this screen, so the same pixels are painted. Copying the large one's 64 MB would
  // take milliseconds.
  (small, large) = (fade_time(photo(64)), fade_time(photo(4096)))
  Console.print("{large} to fade a corner of a large image, and {small} for a small one")
  if large > small * 4 + 100us { panic("a fade costs more for the pixels that don't show") }
}

fn photo(side: Side) -> Image {
  Image(side, side, List.filled_by(side * side, at => 0xff00_0000 | u32(at)))
}

fn fade_time(image: Image) -> Duration {
  var screen = Screen(64, 64), opacity = u8(0)
  median_time(() => {
    opacity += 1
    var frame = Frame()
    frame.image(image, 0, 0, opacity)
    if screen.show(frame).is_empty() { panic("each tick has a new opacity") }
  })
}

// Times unchanged ticks whose fonts were made separately. A test's clock is simulated, so
// test/twin_fonts.sh builds and runs this. Each limit is a number of full comparisons, timed in the
// same run, so it doesn't depend on the machine's speed.

import repaint { Color, Font, Frame, Glyph, Rect, Screen, Side }

const white = Color(0xffffff)

fn main() {
  (heading, labels) = (large_font(26), large_font(26))
  comparison = least_time(() => if heading != labels { panic("they have the same glyphs") })
  for has_clips in [false, true] {
    shared_time = tick_time(() => departures(labels, labels, has_clips))
    time = tick_time(() => departures(heading, labels, has_clips))
    Console.print("{time} with two fonts, {shared_time} with one, and {comparison} to compare them")
    if time > shared_time + comparison * 4 { panic("a tick compares its fonts too often") }
  }
}

fn large_font(side: Side) -> Font {
  glyph = Glyph {
    width: side,
    height: side,
    coverage: List.filled(side * side, 200),
    advance: side,
  }

  var glyphs = Map<Char, Glyph>()
  for code in 32..32 + 3094 {
    glyphs[Char.of(u32(code)) else panic("it's a character")] = glyph
  }

  Font(side, glyphs, glyph)
}

fn departures(heading: Font, labels: Font, has_clips: Bool) -> Frame {
  var frame = Frame()
  frame.text("Departures", 0, 0, heading, white)
  for at in 0..150 {
    (x, y) = (at % 5 * 380, 40 + at / 5 * 32)
    if has_clips {
      frame.clipped(Rect(x, y, 380, 32), (edit inside) => inside.text("B12", x, y, labels, white))
    } else {
      frame.text("B12", x, y, labels, white)
    }
  }

  frame
}

fn tick_time(describe: fn() -> Frame) -> Duration {
  var screen = Screen(1920, 1080)
  _ = screen.show(describe())
  least_time(() => if not screen.show(describe()).is_empty() { panic("nothing has changed") })
}

// A busy machine only makes a run slower, so the quickest is the truest.
fn least_time(work: fn()) -> Duration {
  var least = 1h
  for _ in 0..30 {
    start = Clock.monotonic()
    work()
    least = min(least, Clock.monotonic() - start)
  }

  least
}

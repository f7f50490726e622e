// Times unchanged ticks whose fonts were made separately. Each limit is a number of full
// comparisons, timed in the same round, so it doesn't depend on the machine's speed. test/times.sh
// builds and runs this.

import random { Rng }
import repaint { Font, Frame, Glyph, Image, Rect, Screen, Side }
import ../support/colors { white }
import ../support/picking { pick }
import ../support/timing { Round, median_round, time_of }

const large_count = 3094

fn main() {
  check_departures()
  check_random_runs()
}

fn check_departures() {
  (heading, labels) = (font_of(large_count), font_of(large_count))
  for has_clips in [false, true] {
    var shared = screen_showing(departures(labels, labels, has_clips))
    var twins = screen_showing(departures(heading, labels, has_clips))
    round = median_round(() => {
      comparison = comparison_time(heading, labels)
      time = tick_time(edit twins, () => departures(heading, labels, has_clips))
      shared_time = tick_time(edit shared, () => departures(labels, labels, has_clips))
      Round { time, limit: shared_time + comparison * 4 }
    })

    Console.print("A tick with two fonts: {round}")
    if round.is_over() { panic("a tick compares its fonts too often") }
  }
}

// `advance` and `coverage` only change the fallback glyph, which is the last to be compared.
fn font_of(count: Size, advance: Side = 26, coverage: u8 = 200) -> Font {
  glyph = Glyph { width: 26, height: 26, coverage: List.filled(26 * 26, 200), advance: 26 }
  var glyphs = Map<Char, Glyph>()
  for code in 32..32 + count {
    glyphs[Char.of(u32(code)) else panic("it's a character")] = glyph
  }

  Font(26, glyphs, Glyph { ..glyph, advance, coverage: List.filled(26 * 26, coverage) })
}

fn departures(heading: Font, labels: Font, has_clips: Bool) -> Frame {
  var frame = Frame()
  frame.text("Departures", 0, 0, heading, white)
  for at in 0..150 {
    (x, y) = (at % 5 * 380, 40 + at / 5 * 32)
    if has_clips {
      frame.clipped(Rect(x, y, 380, 32), (edit inside) => inside.text("B12", x, y, labels, white))
    } else {
      frame.text("B12", x, y, labels, white)
    }
  }

  frame
}

data Style { font: Font, icon: Image }

// The first two are equal. The others' fonts differ only in one glyph's advance, or its pixels.
fn styles_of(count: Size) -> List<Style> {
  fonts = [font_of(count), font_of(count), font_of(count, advance: 25), font_of(count, coverage: 9)]
  fonts.map(font => Style { font, icon: Image(count, 32, List.filled(count * 32, white.argb)) })
}

type Placing = direct | clipped | clipped_twice | assigned | boxed | boxed_in_clip

// Many lines in one style.
data Run { style: Size, placing: Placing, shares_a_clip: Bool }

const run_length = 1000

// A tick may pay for each run, but not for each line. Tiny styles show what the lines should cost.
fn check_random_runs() {
  (large, tiny) = (styles_of(large_count), styles_of(1))
  var rng = random.new(1)
  for _ in 0..150 {
    runs = List.filled_by(1 + rng.below(4), _ => random_run(edit rng))
    var large_screen = screen_showing(with_runs(runs, large))
    var tiny_screen = screen_showing(with_runs(runs, tiny))
    round = median_round(() => {
      comparison = comparison_time(large[0], large[1])
      time = tick_time(edit large_screen, () => with_runs(runs, large))
      tiny_time = tick_time(edit tiny_screen, () => with_runs(runs, tiny))
      Round { time, limit: tiny_time * 2 + comparison * 2 * runs.size }
    })

    if round.is_over() {
      Console.print("{runs}: {round}")
      panic("a tick pays for each line")
    }
  }
}

fn random_run(edit rng: Rng) -> Run {
  Run {
    style: rng.below(4),
    placing: pick(edit rng, Placing.all),
    shares_a_clip: rng.below(2) == 0,
  }
}

const everywhere = Rect(0, 0, 1920, 1080)

fn with_runs(runs: [Run], styles: [Style]) -> Frame {
  var frame = Frame()
  for run in runs {
    if run.shares_a_clip {
      frame.clipped(
        everywhere,
        (edit inside) => draw_run(edit inside, run.placing, styles[run.style]),
      )
    } else {
      draw_run(edit frame, run.placing, styles[run.style])
    }
  }

  frame
}

fn draw_run(edit frame: Frame, placing: Placing, style: Style) {
  var panel = Frame()
  draw_line(edit panel, style)
  for _ in 0..run_length {
    match placing {
      :direct => draw_line(edit frame, style)
      :clipped => frame.clipped(everywhere, (edit inside) => draw_line(edit inside, style))
      :clipped_twice => frame.clipped(everywhere, (edit outer) => {
        outer.clipped(everywhere, (edit inner) => draw_line(edit inner, style))
      })
      :assigned => frame.clipped(everywhere, (edit inside) => { inside = copy panel })
      :boxed => draw_box(edit frame, style)
      :boxed_in_clip => frame.clipped(everywhere, (edit inside) => draw_box(edit inside, style))
    }
  }
}

fn draw_line(edit frame: Frame, style: Style) {
  frame.image(style.icon, 1919, 0)
  frame.text("B12", 0, 0, style.font, white)
}

fn draw_box(edit frame: Frame, style: Style) {
  frame.text_box("B12 C3", Rect(0, 0, 100, 60), style.font, white)
}

fn comparison_time<T: Equal>(one: T, other: T) -> Duration {
  time_of(() => if one != other { panic("they were made alike") })
}

fn screen_showing(take frame: Frame) -> Screen {
  var screen = Screen(1920, 1080)
  _ = screen.show(frame)
  screen
}

fn tick_time(edit screen: Screen, describe: fn() -> Frame) -> Duration {
  time_of(() => if not screen.show(describe()).is_empty() { panic("nothing has changed") })
}

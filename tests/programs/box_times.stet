// Times the fitting of long texts, and boxes that can't be seen. test/times.sh builds and runs
// this.

import repaint { Font, Frame, Glyph, Rect }
import ../support/colors { white }
import ../support/timing { Round, median_round, time_of }

fn main() {
  font = repaint.builtin_font()
  check_a_million_letters(font)
  check_growth(font)
  check_growth(Font(0, Map(), Glyph { width: 0, height: 0, coverage: [], advance: 0 }))
  check_hidden_boxes(font)
}

fn check_a_million_letters(font: Font) {
  text = "a".repeat(1_000_000)
  round = median_round(() => {
    time = time_of(() => {
      fitted = font.fit(text, 60, 1_000_000)
      is_right = fitted.lines.size == 100_000 and fitted.lines.all(line => line == "aaaaaaaaaa")
      if fitted.is_cut_short or not is_right { panic("the lines are wrong") }
    })

    Round { time, limit: 250ms }
  })

  Console.print("Fitting a million letters: {round}")
  if round.is_over() { panic("fitting is too slow") }
}

// A text that's 32 times as long would take 1,024 times as long if each line read all the rest.
fn check_growth(font: Font) {
  words: List<Text> = ["a", "東", "-", "a ", "a aaaaaaaaa"]
  numbers: List<Text> = ["1", " -1", "a a1111111111"]
  blanks: List<Text> = [" ", "\t", "\r", "\n", "\r\n", " \n"]
  for piece in words + numbers + blanks {
    (short, long) = ("a{piece.repeat(1000)}a", "a{piece.repeat(32_000)}a")
    for width in [1, 60, 3000, Int.max_value()] {
      for height in [10, Int.max_value()] {
        round = median_round(() => Round {
          time: fitting_time(font, long, width, height),
          limit: fitting_time(font, short, width, height) * 128 + 1ms,
        })

        if round.is_over() {
          Console.print("{[piece]} in {width} by {height}: {round}")
          panic("fitting takes more than linear time")
        }
      }
    }
  }
}

fn fitting_time(font: Font, text: Str, width: Int, height: Int) -> Duration {
  time_of(() => if font.fit(text, width, height).lines.is_empty() { panic("it has a line") })
}

const hidden_count = 20_000

// Fitting one of these notices takes microseconds, so there's no room in the limit for that.
fn check_hidden_boxes(font: Font) {
  notice = "Flight KL 1008 is cancelled. ".repeat(100)
  for (x, y) in [(100, -900), (100, 900), (-900, 100), (900, 100)] {
    round = median_round(() => {
      plain = hidden_time((edit frame, at) => frame.text("B12", x, y + at % 9, font, white))
      boxed = hidden_time((edit frame, at) => {
        frame.text_box(notice, Rect(x, y + at % 9, 600, 600), font, white)
      })

      Round { time: boxed, limit: plain * 2 + 1us * hidden_count / 50 }
    })

    Console.print("Boxes at ({x}, {y}): {round}")
    if round.is_over() { panic("a hidden box costs too much") }
  }
}

fn hidden_time(draw: fn(edit Frame, Int)) -> Duration {
  time_of(() => {
    var frame = Frame()
    frame.clipped(Rect(100, 100, 600, 600), (edit inside) => {
      for at in 0..hidden_count { draw(edit inside, at) }
    })
  })
}

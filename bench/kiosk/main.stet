// Times ten minutes of an airport kiosk, at 60 ticks a second. With the argument `check`, its
// checksum also covers the repainted pixels, for comparing two versions of the package.

import repaint { Rect, Screen }
import ./kiosk { Activity, Kiosk }

const ticks = 36_000

type Total { ticks: Int = 0, time: Duration = 0s }

fn main() {
  checks_pixels = Env.args().any(argument => "{argument}" == "check")
  var airport = Kiosk(), screen = Screen(kiosk.width, kiosk.height)
  var totals = List.filled(Activity.all.size, Total {}), checksum = u64(0)
  for tick in 0..ticks {
    start = Clock.monotonic()
    airport.advance(tick)
    rects = screen.show(airport.frame())

    edit total = totals[Int(kiosk.activity_at(tick))]
    total.time += Clock.monotonic() - start
    total.ticks += 1

    for rect in rects {
      for number in [tick, rect.x, rect.y, rect.width, rect.height] {
        checksum = mix(checksum, u64(number))
      }

      if checks_pixels { checksum = mix_pixels(checksum, screen, rect) }
    }
  }

  report(totals)
  Console.print("checksum {mix_pixels(checksum, screen, Rect(0, 0, kiosk.width, kiosk.height))}")
}

// The times go to standard error, so that two runs' outputs can be compared.
fn report(totals: [Total]) {
  for activity in Activity.all {
    Total { ticks: count, time } = totals[Int(activity)]
    Log.line("{activity}: {count} ticks of {time.micros() * 1000 / count} ns, {time.ms()} ms")
  }

  Log.line("all ticks: {totals.sum(total => total.time.micros()) / 1000} ms")
}

fn mix_pixels(checksum: u64, screen: Screen, rect: Rect) -> u64 {
  var mixed = checksum
  for y in rect.y..rect.y + rect.height {
    for pixel in screen.pixels()[y * screen.width + rect.x..][..rect.width] {
      mixed = mix(mixed, pixel)
    }
  }

  mixed
}

fn mix(checksum: u64, word: u64) -> u64 { (checksum.rotate_left(5) ^ word) *% 0x100_0000_01b3 }

// Times whole ticks, from describing a frame to getting its rectangles. It takes a cell size as an
// optional argument.

import repaint { CellSize, Color, Font, Frame, Image, Rect, Screen }
import ../demo/board { Board }

const ticks = 200

fn main() -> u8 {
  cell_size = requested_cell_size() else {
    Log.line("the cell size has to be a power of two")
    return 2
  }

  departures = Board()
  hd = Screen(1920, 1080, cell_size)
  report("board, unchanged", hd, _ => departures.frame_at(0))
  report("board, notice scrolling", hd, tick => departures.frame_at(2 * tick))
  report(
    "board, every cell changed",
    hd,
    tick => with_hairlines(departures.frame_at(0), tick, cell_size),
  )

  photos = [photo(1), photo(2)]
  report("photo, unchanged", hd, _ => showing(photos[0]))
  report("photo, replaced", hd, tick => showing(photos[tick % 2]))
  report("photo, fading", hd, tick => showing(photos[0], opacity: u8(tick)))
  report(
    "photo, made on each tick",
    hd,
    tick => showing(Image(1920, 1080, photos[tick % 2].pixels())),
  )

  font = repaint.builtin_font(2)
  uhd = Screen(3840, 2160, cell_size)
  report("4K table, unchanged", uhd, _ => dense_table(font, 0, Color(0)))
  report("4K table, one entry changed", uhd, tick => dense_table(font, tick, Color(0)))
  report("4K table, every cell changed", uhd, tick => dense_table(font, 0, Color(u32(tick))))
  0
}

fn requested_cell_size() -> CellSize? {
  argument = Env.args().first() else return 32
  CellSize.of(try argument.to_int())
}

// Prints the median time for a tick, and how much of the screen was repainted on average.
fn report<E>(name: Str, take screen: Screen, frame_at: fn(Size) -> Frame fails E) fails E {
  _ = screen.show(frame_at(0))

  var times = List<Duration>(), repainted = 0
  for tick in 1..=ticks {
    start = Clock.monotonic()
    rects = screen.show(frame_at(tick))
    times.push(Clock.monotonic() - start)
    repainted += rects.sum(rect => rect.width * rect.height)
  }

  micros = times.sorted()[ticks / 2].micros().with_commas()
  percent = (100.0 * F64(repainted) / F64(ticks * screen.pixels().size)).to_fixed(1)
  Console.print("{name.pad_end(30)}{micros.pad_start(7)} us{percent.pad_start(7)}% repainted")
}

// A changing line through each cell forces a full redraw, and adds almost no drawing of its own.
fn with_hairlines(take frame: Frame, tick: Size, cell_size: CellSize) -> Frame {
  for row in 0..board.height.ceil_div(cell_size) {
    frame.fill(Rect(0, row * cell_size, board.width, 1), Color(u32(tick)))
  }

  frame
}

fn photo(seed: u32) -> Image {
  Image(1920, 1080, List.filled_by(1920 * 1080, at => 0xff00_0000 | (u32(at) * seed)))
}

fn showing(image: Image, opacity: u8 = 255) -> Frame {
  var frame = Frame()
  frame.image(image, 0, 0, opacity)
  frame
}

// Has 4,320 entries of 7 digits each, the first of which is `counter`.
fn dense_table(font: Font, counter: Size, background: Color) -> Frame {
  var frame = Frame()
  frame.fill(Rect(0, 0, 3840, 2160), background)
  frame.text(counter.zero_pad(7), 0, 0, font, Color(0xffffff))
  for at in 1..40 * 108 {
    frame.text("8264937", at % 40 * 96, at / 40 * 20, font, Color(0xffffff))
  }

  frame
}

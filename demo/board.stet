// A departures board. It describes the whole screen on each tick, and never asks what changed.

import repaint { Color, Font, Frame, Image, Rect }

pub const width = 1920
pub const height = 1080
pub const ticks_per_second = 60

const navy = Color(0x0b1a33)
const white = Color(0xf4f7fb)
const amber = Color(0xffc533)
const green = Color(0x168a4f)

const margin = 48
const row_height = 64

// How far the bar behind a boarding flight's status reaches to the left of its column.
const bar_padding = 16

const cancellation_box = Rect(margin, 960, width - 2 * margin, 64)

// The board has a column for each row here, and `Flight.field` says what goes in it.
table Column  | title: Str    | left: Int | width: Int {
  time        | "Time"        | margin    | 192
  destination | "Destination" | 264       | 576
  flight      | "Flight"      | 864       | 336
  gate        | "Gate"        | 1224      | 200
  status      | "Status"      | 1464      | 408
}

data Flight { time: Str, destination: Str, number: Str, gate: Str }

const flights: List<Flight> = [
  Flight { time: "09:45", destination: "Amsterdam", number: "KL 1008", gate: "B12" },
  Flight { time: "09:50", destination: "Singapore", number: "SQ 305", gate: "C3" },
  Flight { time: "10:05", destination: "Nairobi", number: "KQ 101", gate: "A7" },
  Flight { time: "10:10", destination: "Reykjavik", number: "FI 451", gate: "B4" },
  Flight { time: "10:25", destination: "Buenos Aires", number: "AR 1133", gate: "C18" },
  Flight { time: "10:30", destination: "Tokyo Haneda", number: "NH 212", gate: "C9" },
  Flight { time: "10:40", destination: "Santiago de Compostela", number: "IB 3875", gate: "A21" },
  Flight { time: "10:55", destination: "Vancouver", number: "AC 861", gate: "C6" },
  Flight { time: "11:00", destination: "Copenhagen", number: "SK 502", gate: "B8" },
  Flight { time: "11:15", destination: "Johannesburg", number: "SA 235", gate: "C14" },
  Flight { time: "11:20", destination: "Istanbul", number: "TK 1980", gate: "A2" },
]

const notice = "Please keep your bags with you. Gates close 15 minutes before departure.   "

const cancellation =
  "Flight LH 921 to Frankfurt is cancelled. Please collect your bags from belt 6, "
    + "and then go to transfer desk T4, where our staff will book you on the next flight."

// Fonts and images are made once, and drawn in every frame.
pub type Board { large: Font, medium: Font, small: Font, logo: Image }

pub fn Board.new() -> Board {
  Board {
    large: repaint.builtin_font(8),
    medium: repaint.builtin_font(5),
    small: repaint.builtin_font(3),
    logo: rising_sun(),
  }
}

pub fn Board.frame_at(self, tick: Size) -> Frame {
  seconds = tick / ticks_per_second
  var frame = Frame()
  frame.fill(Rect(0, 0, width, height), navy)
  @draw_heading(edit frame, seconds)
  @draw_flights(edit frame, boarding_count: 1 + seconds / 2)
  frame.text_box(cancellation, cancellation_box, @small, amber, :center, :middle)
  @draw_notice(edit frame, tick)
  frame
}

fn Board.draw_heading(self, edit frame: Frame, seconds: Size) {
  frame.fill(Rect(0, 0, width, 160), Color(0x14305e))
  frame.image(@logo, margin, 32)
  frame.text("Departures", 184, 48, @large, white)

  now = 9 * 3600 + 20 * 60 + seconds
  clock = "{(now / 3600 % 24).zero_pad(2)}:{(now / 60 % 60).zero_pad(2)}:{(now % 60).zero_pad(2)}"
  frame.text_box(clock, Rect(width / 2, 48, width / 2 - margin, 80), @large, amber, :right)
}

fn Board.draw_flights(self, edit frame: Frame, boarding_count: Size) {
  for column in Column.all {
    frame.text_box(column.title, column.box_at(204), @small, white.with_alpha(150))
  }

  for row, flight in flights {
    top = 256 + row * row_height
    if row % 2 == 0 {
      frame.fill(Rect(0, top, width, row_height), white.with_alpha(16))
    }

    is_boarding = row < boarding_count
    if is_boarding { frame.fill(Column.status.bar_at(top), green) }

    for column in Column.all {
      color = if column is :destination { amber } else { white }
      frame.text_box(flight.field(column, is_boarding), column.box_at(top + 14), @medium, color)
    }
  }
}

fn Flight.field(self, column: Column, is_boarding: Bool) -> Str {
  match column {
    :time => @time
    :destination => @destination
    :flight => @number
    :gate => @gate
    :status => if is_boarding { "Boarding" } else { "On time" }
  }
}

// This holds one line, so a field that's too long is cut short before the next column.
fn Column.box_at(self, top: Int) -> Rect { Rect(@left, top, @width, 50) }

// The bar that's behind this column's field, in the row that starts at `top`.
fn Column.bar_at(self, top: Int) -> Rect {
  Rect(@left - bar_padding, top + 4, @width + bar_padding, row_height - 6)
}

// The notice scrolls by a pixel on every other tick.
fn Board.draw_notice(self, edit frame: Frame, tick: Size) {
  frame.fill(Rect(0, 1024, width, 56), amber)
  x = margin - tick / 2 % @small.width_of(notice)
  frame.clipped(Rect(margin, 1024, width - 2 * margin, 56), (edit strip) => {
    strip.text(notice.repeat(3), x, 1040, @small, navy)
  })
}

// A striped disc with a soft edge, on a transparent square.
fn rising_sun() -> Image {
  side = 96
  pixels = List.filled_by(side * side, at => {
    (x, y) = (F64(at % side) - 47.5, F64(at / side) - 47.5)
    is_gap = y > 0.0 and at / side % 12 < 4
    alpha = ((48.0 - (x * x + y * y).sqrt()) * 255.0).to_int_clamped(0, 255)
    amber.with_alpha(if is_gap { 0 } else { u8(alpha) }).argb
  })

  Image(side, side, pixels)
}

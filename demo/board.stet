// A departures board. It describes the whole screen on each tick, and never asks what changed.

import repaint { Color, Font, Frame, Image, Rect }

pub const width = 1920
pub const height = 1080
pub const ticks_per_second = 60

const navy = Color(0x0b1a33)
const white = Color(0xf4f7fb)
const amber = Color(0xffc533)
const green = Color(0x168a4f)

const margin = 48
const columns = [margin, 264, 864, 1224, 1464]
const column_widths = [192, 576, 336, 200, 408]
const row_height = 64
const cancellation_box = Rect(margin, 960, width - 2 * margin, 64)

const flights: List<[Str; 4]> = [
  ["09:45", "Amsterdam", "KL 1008", "B12"],
  ["09:50", "Singapore", "SQ 305", "C3"],
  ["10:05", "Nairobi", "KQ 101", "A7"],
  ["10:10", "Reykjavik", "FI 451", "B4"],
  ["10:25", "Buenos Aires", "AR 1133", "C18"],
  ["10:30", "Tokyo Haneda", "NH 212", "C9"],
  ["10:40", "Santiago de Compostela", "IB 3875", "A21"],
  ["10:55", "Vancouver", "AC 861", "C6"],
  ["11:00", "Copenhagen", "SK 502", "B8"],
  ["11:15", "Johannesburg", "SA 235", "C14"],
  ["11:20", "Istanbul", "TK 1980", "A2"],
]

const notice = "Please keep your bags with you. Gates close 15 minutes before departure.   "

const cancellation =
  "Flight LH 921 to Frankfurt is cancelled. Please collect your bags from belt 6, "
    + "and then go to transfer desk T4, where our staff will book you on the next flight."

// Fonts and images are made once, and drawn in every frame.
pub type Board { large: Font, medium: Font, small: Font, logo: Image }

pub fn Board.new() -> Board {
  Board {
    large: repaint.builtin_font(8),
    medium: repaint.builtin_font(5),
    small: repaint.builtin_font(3),
    logo: rising_sun(),
  }
}

pub fn Board.frame_at(self, tick: Size) -> Frame {
  seconds = tick / ticks_per_second
  var frame = Frame()
  frame.fill(Rect(0, 0, width, height), navy)
  @draw_heading(edit frame, seconds)
  @draw_flights(edit frame, boarding_count: 1 + seconds / 2)
  frame.text_box(cancellation, cancellation_box, @small, amber, :center, :middle)
  @draw_notice(edit frame, tick)
  frame
}

fn Board.draw_heading(self, edit frame: Frame, seconds: Size) {
  frame.fill(Rect(0, 0, width, 160), Color(0x14305e))
  frame.image(@logo, margin, 32)
  frame.text("Departures", 184, 48, @large, white)

  now = 9 * 3600 + 20 * 60 + seconds
  clock = "{(now / 3600 % 24).zero_pad(2)}:{(now / 60 % 60).zero_pad(2)}:{(now % 60).zero_pad(2)}"
  frame.text_box(clock, Rect(width / 2, 48, width / 2 - margin, 80), @large, amber, :right)
}

fn Board.draw_flights(self, edit frame: Frame, boarding_count: Size) {
  for column, title in ["Time", "Destination", "Flight", "Gate", "Status"] {
    frame.text_box(title, field_box(column, 204), @small, white.with_alpha(150))
  }

  for row, flight in flights {
    top = 256 + row * row_height
    if row % 2 == 0 {
      frame.fill(Rect(0, top, width, row_height), white.with_alpha(16))
    }

    for column, field in flight {
      color = if column == 1 { amber } else { white }
      frame.text_box(field, field_box(column, top + 14), @medium, color)
    }

    is_boarding = row < boarding_count
    if is_boarding {
      frame.fill(Rect(columns[4] - 16, top + 4, 424, row_height - 6), green)
    }

    status = if is_boarding { "Boarding" } else { "On time" }
    frame.text_box(status, field_box(4, top + 14), @medium, white)
  }
}

// This holds one line, so a field that's too long is cut short before the next column.
fn field_box(column: Size, top: Int) -> Rect {
  Rect(columns[column], top, column_widths[column], 50)
}

// The notice scrolls by a pixel on every other tick.
fn Board.draw_notice(self, edit frame: Frame, tick: Size) {
  frame.fill(Rect(0, 1024, width, 56), amber)
  x = margin - tick / 2 % @small.width_of(notice)
  frame.clipped(Rect(margin, 1024, width - 2 * margin, 56), (edit strip) => {
    strip.text(notice.repeat(3), x, 1040, @small, navy)
  })
}

// A striped disc with a soft edge, on a transparent square.
fn rising_sun() -> Image {
  side = 96
  pixels = List.filled_by(side * side, at => {
    (x, y) = (F64(at % side) - 47.5, F64(at / side) - 47.5)
    is_gap = y > 0.0 and at / side % 12 < 4
    alpha = ((48.0 - (x * x + y * y).sqrt()) * 255.0).to_int_clamped(0, 255)
    amber.with_alpha(if is_gap { 0 } else { u8(alpha) }).argb
  })

  Image(side, side, pixels)
}

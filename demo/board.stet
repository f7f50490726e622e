// A departures board. It describes the whole screen on each tick, and never asks what changed.

import repaint { Color, Font, Frame, Image, Rect }

pub const width = 1920
pub const height = 1080
pub const ticks_per_second = 60

const navy = Color(0x0b1a33)
const white = Color(0xf4f7fb)
const amber = Color(0xffc533)
const green = Color(0x168a4f)

const margin = 48
const columns = [margin, 264, 864, 1224, 1464]
const row_height = 64

const flights: List<[Str; 4]> = [
  ["09:45", "Amsterdam", "KL 1008", "B12"],
  ["09:50", "Singapore", "SQ 305", "C3"],
  ["10:05", "Nairobi", "KQ 101", "A7"],
  ["10:10", "Reykjavik", "FI 451", "B4"],
  ["10:25", "Buenos Aires", "AR 1133", "C18"],
  ["10:30", "Tokyo Haneda", "NH 212", "C9"],
  ["10:40", "Lisbon", "TP 1351", "A21"],
  ["10:55", "Vancouver", "AC 861", "C6"],
  ["11:00", "Copenhagen", "SK 502", "B8"],
  ["11:15", "Johannesburg", "SA 235", "C14"],
  ["11:20", "Istanbul", "TK 1980", "A2"],
]

const notice = "Please keep your bags with you. Gates close 15 minutes before departure.   "

// Fonts and images are made once, and drawn in every frame.
pub type Board { large: Font, medium: Font, small: Font, logo: Image }

pub fn Board.new() -> Board {
  Board {
    large: repaint.builtin_font(8),
    medium: repaint.builtin_font(5),
    small: repaint.builtin_font(3),
    logo: rising_sun(),
  }
}

pub fn Board.frame_at(self, tick: Size) -> Frame {
  seconds = tick / ticks_per_second
  var frame = Frame()
  frame.fill(Rect(0, 0, width, height), navy)
  @draw_heading(edit frame, seconds)
  @draw_flights(edit frame, boarding_count: 1 + seconds / 2)
  @draw_notice(edit frame, tick)
  frame
}

fn Board.draw_heading(self, edit frame: Frame, seconds: Size) {
  frame.fill(Rect(0, 0, width, 160), Color(0x14305e))
  frame.image(@logo, margin, 32)
  frame.text("Departures", 184, 48, @large, white)

  now = 9 * 3600 + 20 * 60 + seconds
  clock = "{(now / 3600 % 24).zero_pad(2)}:{(now / 60 % 60).zero_pad(2)}:{(now % 60).zero_pad(2)}"
  frame.text(clock, width - margin - @large.width_of(clock), 48, @large, amber)
}

fn Board.draw_flights(self, edit frame: Frame, boarding_count: Size) {
  for column, title in ["Time", "Destination", "Flight", "Gate", "Status"] {
    frame.text(title, columns[column], 204, @small, white.with_alpha(150))
  }

  for row, flight in flights {
    top = 256 + row * row_height
    if row % 2 == 0 {
      frame.fill(Rect(0, top, width, row_height), white.with_alpha(16))
    }

    for column, field in flight {
      frame.text(field, columns[column], top + 14, @medium, if column == 1 { amber } else { white })
    }

    is_boarding = row < boarding_count
    if is_boarding {
      frame.fill(Rect(columns[4] - 16, top + 4, 424, row_height - 6), green)
    }

    frame.text(
      if is_boarding { "Boarding" } else { "On time" },
      columns[4],
      top + 14,
      @medium,
      white,
    )
  }
}

// The notice scrolls by a pixel on every other tick.
fn Board.draw_notice(self, edit frame: Frame, tick: Size) {
  frame.fill(Rect(0, 1024, width, 56), amber)
  x = margin - tick / 2 % @small.width_of(notice)
  frame.clipped(Rect(margin, 1024, width - 2 * margin, 56), (edit strip) => {
    strip.text(notice.repeat(3), x, 1040, @small, navy)
  })
}

// A striped disc with a soft edge, on a transparent square.
fn rising_sun() -> Image {
  side = 96
  pixels = List.filled_by(side * side, at => {
    (x, y) = (F64(at % side) - 47.5, F64(at / side) - 47.5)
    is_gap = y > 0.0 and at / side % 12 < 4
    alpha = ((48.0 - (x * x + y * y).sqrt()) * 255.0).to_int_clamped(0, 255)
    amber.with_alpha(if is_gap { 0 } else { u8(alpha) }).argb
  })

  Image(side, side, pixels)
}

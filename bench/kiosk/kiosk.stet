// An airport kiosk, which describes its whole screen on every tick.

import random { Rng }
import repaint { Color, Font, Frame, Image, Rect }
import ./artwork

pub const width = 1920
pub const height = 1080

const white = Color(0xf4f7fb)
const amber = Color(0xffc533)
const navy = Color(0x0b1a33)

const flight_count = 200
const row_height = 36
const list_area = Rect(24, 108, 1388, 900)
const columns = [150, 270, 440, 860, 1020, 1120]

const cities: List<Str> = [
  "Amsterdam", "Singapore", "Nairobi", "Reykjavík", "Buenos Aires", "Tokyo Haneda", "Lisbon",
  "Vancouver", "Copenhagen", "Johannesburg", "São Paulo", "Shanghai Pudong", "Zürich",
]

const statuses: List<Str> = ["On time", "Boarding", "Delayed", "Gate closed", "Final call"]

// What the kiosk is doing in a tick.
pub type Activity = idle | notices | scrolling | turning_page | fading | dialog

// The same half minute repeats: 30% idle, 45% notices, 15% moving the list and 10% with a dialog.
pub const cycle_ticks = 1800
const dialog_start = 1620
const fade_ticks = 30

pub fn activity_at(tick: Size) -> Activity {
  at = tick % cycle_ticks
  if at >= dialog_start {
    return if fade_step(tick) < fade_ticks { :fading } else { :dialog }
  }

  match at % 540 {
    0..=179 => :idle
    180..=449 => :notices
    450 | 495 | 539 => :turning_page
    else => :scrolling
  }
}

// Counts up from the dialog's first tick, and down to its last.
fn fade_step(tick: Size) -> Int {
  min(tick % cycle_ticks - dialog_start, cycle_ticks - 1 - tick % cycle_ticks)
}

type Flight { logo: Size, fields: List<Text> }

pub type Kiosk {
  rng: Rng,
  font: Font,
  background: Image,
  logos: List<Image>,
  advertisements: List<Image>,
  marker: Image,
  title: Text,
  notices: Text,
  flights: List<Flight>,
  seconds: Int = 0,
  // How many ticks the notices and the marker have moved for.
  motion: Int = 0,
  scroll: Int = 0,
  shade: u8? = none,
}

pub fn Kiosk.new() -> Kiosk {
  var rng = random.new(2027)
  Kiosk {
    font: artwork.font(edit rng),
    background: artwork.photograph(edit rng, width, height),
    logos: List.filled_by(30, _ => artwork.badge(edit rng, 90, 30, 255)),
    advertisements: List.filled_by(3, _ => artwork.photograph(edit rng, 460, 400)),
    marker: artwork.badge(edit rng, 48, 48, 160),
    title: "International Departures {artwork.chinese_word(edit rng, 4)}",
    notices: List.filled_by(4, _ => notice(edit rng)).join(""),
    flights: List.filled_by(flight_count, index => flight(edit rng, index)),
    rng,
  }
}

fn notice(edit rng: Rng) -> Text {
  "Please keep your bags with you at all times. {artwork.chinese_word(edit rng, 14)}   "
}

fn flight(edit rng: Rng, index: Int) -> Flight {
  minutes = 9 * 60 + 4 * index
  airline = rng.below(30)
  code = "{Char('A' + u8(airline % 26))}{Char('A' + u8(airline * 7 % 26))}"
  fields: List<Text> = [
    "{(minutes / 60).zero_pad(2)}:{(minutes % 60).zero_pad(2)}",
    "{code} {100 + rng.below(2000)}",
    "{cities[rng.below(cities.size)]} {artwork.chinese_word(edit rng, 2 + index % 4)}",
    "Terminal {1 + rng.below(3)}",
    "{Char('A' + u8(rng.below(5)))}{1 + rng.below(40)}",
    status(edit rng),
  ]

  Flight { logo: airline, fields }
}

fn status(edit rng: Rng) -> Text {
  "{statuses[rng.below(statuses.size)]} {artwork.chinese_word(edit rng, 3)}"
}

pub fn Kiosk.advance(edit self, tick: Size) {
  activity = activity_at(tick)
  @shade = if activity is :fading | :dialog {
    u8(160 * min(fade_step(tick) + 1, fade_ticks) / fade_ticks)
  } else {
    none
  }

  if activity is :idle { return }

  @motion += 1
  @seconds = tick / 60
  if @motion % 120 == 0 {
    in_view = @scroll / row_height + @rng.below(25)
    @flights[in_view].fields[5] = status(edit @rng)
  }

  step = match activity {
    :scrolling => 2 + tick % 3
    :turning_page => list_area.height
    else => 0
  }

  @scroll = (@scroll + step) % (flight_count * row_height - list_area.height)
}

pub fn Kiosk.frame(self) -> Frame {
  var frame = Frame()
  frame.image(@background, 0, 0)
  @draw_heading(edit frame)
  frame.clipped(list_area, (edit list) => @draw_flights(edit list))
  frame.image(@advertisements[@motion / 600 % @advertisements.size], 1436, 108)
  @draw_notices(edit frame)
  frame.image(@marker, 40 + @motion * 3 % 1800, 120 + @motion % 840)
  if @shade is some(alpha) { @draw_dialog(edit frame, alpha) }
  frame
}

fn Kiosk.draw_heading(self, edit frame: Frame) {
  frame.fill(Rect(0, 0, width, 88), navy.with_alpha(200))
  frame.text(@title, 40, 28, @font, white)

  now = 9 * 3600 + @seconds
  clock = "{(now / 3600 % 24).zero_pad(2)}:{(now / 60 % 60).zero_pad(2)}:{(now % 60).zero_pad(2)}"
  frame.text(clock, width - 40 - @font.width_of(clock), 28, @font, amber)
}

// Every flight is described, and the clip decides which of them show.
fn Kiosk.draw_flights(self, edit frame: Frame) {
  for row, flight in @flights {
    top = list_area.y + row * row_height - @scroll
    stripe = navy.with_alpha(if row % 2 == 0 { 190 } else { 140 })
    frame.fill(Rect(list_area.x, top, list_area.width, row_height), stripe)
    frame.image(@logos[flight.logo], 36, top + 3)
    for column, field in flight.fields {
      frame.text(field, columns[column], top + 2, @font, if column == 5 { amber } else { white })
    }
  }
}

fn Kiosk.draw_notices(self, edit frame: Frame) {
  frame.fill(Rect(0, 1028, width, 52), navy.with_alpha(220))
  frame.text(@notices, -(@motion * 2 % 1800), 1038, @font, amber)
}

fn Kiosk.draw_dialog(self, edit frame: Frame, shade: u8) {
  frame.fill(Rect(0, 0, width, height), Color(0x000000).with_alpha(shade))
  frame.fill(Rect(560, 300, 800, 480), white)
  frame.text(@title, 600, 330, @font, navy)
  frame.text("Scan your boarding pass\nto find your gate.", 600, 440, @font, navy)
  frame.fill(Rect(1120, 690, 200, 56), navy)
  frame.text("Close", 1184, 702, @font, white)
}

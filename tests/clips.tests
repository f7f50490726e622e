import repaint { Color, Frame, Image, Rect, Screen }
import ./support/colors { black, blue, green, red, white }

fn columns(left: Int, right: Int) -> Rect { Rect(left, 0, right - left, 1) }

fn filled(rect: Rect, color: Color) -> Frame {
  var frame = Frame()
  frame.fill(rect, color)
  frame
}

// Spells each pixel as the first letter of its color.
fn colors_on(screen: Screen) -> Text {
  letters = screen.pixels().map(pixel => match pixel {
    0xffff_0000 => "R"
    0xff00_ff00 => "G"
    0xff00_00ff => "B"
    else => "?"
  })

  letters.join("")
}

fn colors_of(frame: Frame) -> Text {
  var screen = Screen(12, 1, 4)
  _ = screen.show(frame)
  colors_on(screen)
}

fn with_panel(color: Color) -> Frame {
  panel = filled(columns(0, 8), color)
  var frame = filled(columns(0, 12), red)
  frame.clipped(columns(2, 5), (edit inside) => { inside = copy panel })
  frame
}

test "a frame that's assigned in a clip is clipped, and drawn over what came before" {
  expect colors_of(with_panel(green)) == "RRGGGRRRRRRR"
}

test "an assigned frame is repainted as if the closure had drawn it" {
  var screen = Screen(12, 1, 4), direct = filled(columns(0, 12), red)
  direct.clipped(columns(2, 5), (edit inside) => inside.fill(columns(0, 8), green))

  _ = screen.show(with_panel(green))
  expect screen.show(direct).is_empty()
  expect screen.show(with_panel(blue)) == [columns(0, 8)]
  expect colors_on(screen) == "RRBBBRRRRRRR"
}

test "what's drawn after an assignment goes on top, and is clipped too" {
  var frame = filled(columns(0, 12), red)
  frame.clipped(columns(2, 5), (edit inside) => {
    inside = filled(columns(0, 3), green)
    inside.fill(columns(4, 12), blue)
  })

  expect colors_of(frame) == "RRGRBRRRRRRR"
}

test "assigning an empty frame only undoes what the closure drew" {
  var frame = filled(columns(0, 12), red)
  frame.clipped(columns(2, 5), (edit inside) => {
    inside.fill(columns(0, 12), blue)
    inside = Frame()
  })

  expect colors_of(frame) == "RRRRRRRRRRRR"
}

test "assigning back a saved copy doesn't draw the earlier commands twice" {
  var screen = Screen(12, 1, 4), frame = filled(columns(0, 12), white.with_alpha(128))
  frame.clipped(columns(2, 5), (edit inside) => {
    saved = copy inside
    inside.fill(columns(0, 12), green)
    inside = saved
  })

  _ = screen.show(frame)
  expect screen.pixels() == List.filled(12, u32(0xff80_8080))
}

test "a copy that's saved in one clip keeps it, even when it's assigned in another" {
  var frame = Frame(), saved = Frame(), screen = Screen(16, 8, 8)
  frame.clipped(columns(0, 4), (edit inside) => { saved = copy inside })
  frame.clipped(columns(6, 10), (edit inside) => {
    inside = copy saved
    inside.fill(Rect(0, 0, 16, 8), white)
  })

  _ = screen.show(frame)
  expect screen.pixels().all(pixel => pixel == black.argb)
}

data NoFlights {}

test "an assigned frame is limited to every clip around it, even if the closure fails" {
  should_fail = each(false, true)
  var frame = filled(columns(0, 12), red), has_failed = false
  frame.clipped(columns(2, 8), (edit outer) => {
    outer.clipped(columns(6, 12), (edit inner) => {
      inner = filled(columns(0, 12), green)
      if should_fail { fail NoFlights {} }
    })
  }) catch _ {
    has_failed = true
  }

  frame.fill(columns(11, 12), blue)
  expect has_failed == should_fail
  expect colors_of(frame) == "RRRRRRGGRRRB"
}

fn draw_gate(edit frame: Frame) {
  frame.image(Image(40, 40, List.filled(1600, red.argb)), 4, 4)
  frame.text("Gate B12", 10, 2, repaint.builtin_font(2), green)
}

fn draw_boarding(edit frame: Frame) {
  frame.image(Image(90, 10, List.filled(900, blue.argb)), 20, 20)
  frame.text("Boarding", 6, 28, repaint.builtin_font(3), green)
}

test "an assigned frame keeps its own images and fonts" {
  left_half = Rect(0, 0, 80, 64)
  var direct = Frame(), assigned = Frame(), panel = Frame()
  draw_gate(edit direct)
  direct.clipped(left_half, (edit inside) => draw_boarding(edit inside))
  draw_gate(edit assigned)
  draw_boarding(edit panel)
  assigned.clipped(left_half, (edit inside) => { inside = copy panel })

  var screen = Screen(160, 64, 8)
  _ = screen.show(direct)
  before = copy screen.pixels()
  expect screen.show(assigned).is_empty()
  expect screen.pixels() == before
}

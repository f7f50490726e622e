import repaint { Color, Frame, Image, Rect, Screen }

const red = Color(0xff0000)
const green = Color(0x00ff00)
const blue = Color(0x0000ff)

fn span(left: Int, right: Int) -> Rect { Rect(left, 0, right - left, 1) }

fn filled(rect: Rect, color: Color) -> Frame {
  var frame = Frame()
  frame.fill(rect, color)
  frame
}

fn letters_on(screen: Screen) -> Text {
  letters = screen.pixels().map(pixel => match pixel {
    0xffff_0000 => "R"
    0xff00_ff00 => "G"
    0xff00_00ff => "B"
    else => "?"
  })

  letters.join("")
}

fn letters_of(frame: Frame) -> Text {
  var screen = Screen(12, 1, 4)
  _ = screen.show(frame)
  letters_on(screen)
}

fn with_panel(color: Color) -> Frame {
  panel = filled(span(0, 8), color)
  var frame = filled(span(0, 12), red)
  frame.clipped(span(2, 5), (edit inside) => { inside = copy panel })
  frame
}

test "a frame that's assigned in a clip is clipped, and drawn over what came before" {
  expect letters_of(with_panel(green)) == "RRGGGRRRRRRR"
}

test "an assigned frame is repainted as if the closure had drawn it" {
  var screen = Screen(12, 1, 4), direct = filled(span(0, 12), red)
  direct.clipped(span(2, 5), (edit inside) => inside.fill(span(0, 8), green))

  _ = screen.show(with_panel(green))
  expect screen.show(direct).is_empty()
  expect screen.show(with_panel(blue)) == [span(0, 8)]
  expect letters_on(screen) == "RRBBBRRRRRRR"
}

test "what's drawn after an assignment goes on top, and is clipped too" {
  var frame = filled(span(0, 12), red)
  frame.clipped(span(2, 5), (edit inside) => {
    inside = filled(span(0, 3), green)
    inside.fill(span(4, 12), blue)
  })

  expect letters_of(frame) == "RRGRBRRRRRRR"
}

test "assigning an empty frame only undoes what the closure drew" {
  var frame = filled(span(0, 12), red)
  frame.clipped(span(2, 5), (edit inside) => {
    inside.fill(span(0, 12), blue)
    inside = Frame()
  })

  expect letters_of(frame) == "RRRRRRRRRRRR"
}

test "assigning back a saved copy doesn't draw the earlier commands twice" {
  var screen = Screen(12, 1, 4), frame = filled(span(0, 12), Color(0xffffff).with_alpha(128))
  frame.clipped(span(2, 5), (edit inside) => {
    saved = copy inside
    inside.fill(span(0, 12), green)
    inside = saved
  })

  _ = screen.show(frame)
  expect screen.pixels() == List.filled(12, u32(0xff80_8080))
}

test "a copy that's saved in one clip keeps it, even when it's assigned in another" {
  var frame = Frame(), saved = Frame(), screen = Screen(16, 8, 8)
  frame.clipped(span(0, 4), (edit inside) => { saved = copy inside })
  frame.clipped(span(6, 10), (edit inside) => {
    inside = copy saved
    inside.fill(Rect(0, 0, 16, 8), Color(0xffffff))
  })

  _ = screen.show(frame)
  expect screen.pixels().all(pixel => pixel == 0xff00_0000)
}

data NoFlights {}

test "an assigned frame is limited to every clip around it, even if the closure fails" {
  should_fail = each(false, true)
  var frame = filled(span(0, 12), red), has_failed = false
  frame.clipped(span(2, 8), (edit outer) => {
    outer.clipped(span(6, 12), (edit inner) => {
      inner = filled(span(0, 12), green)
      if should_fail { fail NoFlights {} }
    })
  }) catch _ {
    has_failed = true
  }

  frame.fill(span(11, 12), blue)
  expect has_failed == should_fail
  expect letters_of(frame) == "RRRRRRGGRRRB"
}

fn draw_gate(edit frame: Frame) {
  frame.image(Image(40, 40, List.filled(1600, red.argb)), 4, 4)
  frame.text("Gate B12", 10, 2, repaint.builtin_font(2), green)
}

fn draw_boarding(edit frame: Frame) {
  frame.image(Image(90, 10, List.filled(900, blue.argb)), 20, 20)
  frame.text("Boarding", 6, 28, repaint.builtin_font(3), green)
}

test "an assigned frame keeps its own images and fonts" {
  left_half = Rect(0, 0, 80, 64)
  var direct = Frame(), assigned = Frame(), panel = Frame()
  draw_gate(edit direct)
  direct.clipped(left_half, (edit inside) => draw_boarding(edit inside))
  draw_gate(edit assigned)
  draw_boarding(edit panel)
  assigned.clipped(left_half, (edit inside) => { inside = copy panel })

  var screen = Screen(160, 64, 8)
  _ = screen.show(direct)
  before = copy screen.pixels()
  expect screen.show(assigned).is_empty()
  expect screen.pixels() == before
}

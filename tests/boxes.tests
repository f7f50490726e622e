import random { Rng }
import repaint { Font, Frame, Glyph, Horizontal, Rect, Screen, Vertical }
import ./support/box_model { TextBox }
import ./support/checked_screen { CheckedScreen }
import ./support/colors { black, white }
import ./support/model { Item }
import ./support/picking { pick }
import ./support/prose { random_prose, random_prose_typeface }
import ./support/recording
import ./support/scenes

fn boxed(text: Str, box: Rect, horizontal: Horizontal, vertical: Vertical) -> Frame {
  var frame = Frame()
  frame.text_box(text, box, repaint.builtin_font(), white, horizontal, vertical)
  frame
}

// Expects a frame to show something, and to be the same as these texts in a clip of `box`.
fn expect_lines(frame: Frame, box: Rect, lines: [(Str, Int, Int)]) {
  font = repaint.builtin_font()
  var plain = Frame(), screen = Screen(112, 64, 8)
  plain.clipped(box, (edit inside) => {
    for (line, x, y) in lines { inside.text(line, x, y, font, white) }
  })

  _ = screen.show(plain)
  expect screen.pixels().has(white.argb)
  expect screen.show(frame).is_empty()
}

test "a box draws its lines from its top left corner, unless it's told otherwise" {
  (notice, box) = ("Flight KL 1008 is cancelled. Go to desk T4.", Rect(10, 20, 90, 30))
  var frame = Frame()
  frame.text_box(notice, box, repaint.builtin_font(), white)
  expect_lines(frame, box, [
    ("Flight KL 1008", 10, 20),
    ("is cancelled.", 10, 30),
    ("Go to desk T4.", 10, 40),
  ])
}

test "each line is aligned by itself, and an odd spare pixel goes on the right or below" {
  (text, box) = ("Go to gate B12", Rect(10, 20, 59, 35))
  var unaligned = Frame()
  unaligned.text_box(text, box, repaint.builtin_font(), white)
  expect_lines(unaligned, box, [("Go to", 10, 20), ("gate B12", 10, 30)])
  expect_lines(boxed(text, box, :center, :middle), box, [("Go to", 24, 27), ("gate B12", 15, 37)])
  expect_lines(boxed(text, box, :right, :bottom), box, [("Go to", 39, 35), ("gate B12", 21, 45)])
}

test "what's too large starts at the top left, and changes no pixel outside its box" {
  box = Rect(10, 20, 3, 4)
  frame = boxed("A", box, each(Horizontal.all), each(Vertical.all))
  expect_lines(frame, box, [("A", 10, 20)])

  var screen = Screen(32, 32)
  _ = screen.show(frame)
  for at, pixel in screen.pixels() {
    expect pixel == black.argb or model.is_inside(box, at % 32, at / 32)
  }
}

test "a line is drawn in the same way whether or not it overflows" {
  box = Rect(10, 20, 48, each(6, 9, 10))
  expect_lines(boxed("Gate E", box, :left, :top), box, [("Gate E", 10, 20)])
}

test "ink that sticks out of a box is clipped, though its text doesn't overflow" {
  solid = Glyph { width: 4, height: 5, coverage: List.filled(20, 255), advance: 3, top: -1 }
  font = Font(4, Map(), solid)
  fitted = font.fit("A", 8, 4)
  expect fitted.lines == ["A"] and not fitted.is_cut_short and not fitted.overflows

  var frame = Frame(), screen = Screen(16, 8, 8)
  frame.text_box("A", Rect(2, 2, 8, 4), font, white, :right)
  _ = screen.show(frame)
  expect screen.pixels().count(pixel => pixel == white.argb) == 12
}

test "the ellipsis is invisible in a font that has no dots and a blank fallback" {
  capital = Glyph { width: 5, height: 7, coverage: List.filled(35, 255), advance: 6 }
  blank = Glyph { width: 0, height: 0, coverage: [], advance: 6 }
  font = Font(10, Map.of("ABCDEFGHIJKLMNOPQRSTUVWXYZ".char_list(), char => (char, capital)), blank)
  fitted = font.fit("LONDON CITY", 54, 10)
  expect fitted.lines == ["LONDON..."] and fitted.is_cut_short

  var cut = Frame(), whole = Frame(), screen = Screen(54, 10)
  cut.text_box("LONDON CITY", Rect(0, 0, 54, 10), font, white)
  whole.text_box("LONDON", Rect(0, 0, 54, 10), font, white)
  _ = screen.show(cut)
  shown = copy screen.pixels()
  _ = screen.show(whole)
  expect screen.pixels() == shown and shown.has(white.argb)
}

test "only the letters that a box shows are repainted" {
  box = Rect(0, 0, 120, 10)
  var screen = Screen(128, 32, 32)
  _ = screen.show(boxed("Gate B12", box, :right, :top))
  expect screen.show(boxed("Gate B14", box, :right, :top)) == [Rect(96, 0, 32, 32)]

  _ = screen.show(boxed("Santiago de Compostela", box, :right, :top))
  expect screen.show(boxed("Santiago de Composition", box, :right, :top)).is_empty()
}

test "blanks around a text, or a tab for its space, repaint nothing" {
  box = Rect(0, 0, 120, 30)
  var screen = Screen(128, 32)
  _ = screen.show(boxed("Gate B12", box, :center, :middle))
  expect screen.show(boxed("\r\n Gate\tB12\r", box, :center, :middle)).is_empty()
}

test "a box may start far off the screen" {
  far = 1 << 62
  (wide, tall) = (Rect(-far, 0, far + 60, 10), Rect(0, -far, 18, far + 60))
  expect_lines(boxed("B12", wide, :right, :top), wide, [("B12", 42, 0)])
  expect_lines(boxed("B12 C3", tall, :left, :bottom), tall, [("B12", 0, 40), ("C3", 0, 50)])
}

test "a box whose position and size are the largest integer draws nothing" {
  most = Int.max_value()
  frame = boxed("B12", Rect(most, most, most, most), each(Horizontal.all), each(Vertical.all))
  var screen = Screen(32, 32)
  _ = screen.show(Frame())
  expect screen.show(frame).is_empty()
}

test "lines that are aligned past the largest integer don't wrap around" {
  box = Rect(30, 30, Int.max_value(), Int.max_value())
  (horizontal, vertical) = (each(Horizontal.all), each(Vertical.all))
  var screen = Screen(64, 64)
  _ = screen.show(boxed("A\nB\nC", box, horizontal, vertical))
  expect screen.pixels().has(white.argb) == (horizontal is :left and vertical is :top)
}

test "random boxes give the pixels and rectangles of their lines in a clip" (seed: u64) {
  var rng = random.new(seed)
  var screen = CheckedScreen(24, 24, pick(edit rng, [1, 4, 8]))
  for _ in 0..10 {
    var frame = Frame(), items = List<Item>()
    for _ in 0..=rng.below(3) {
      (box, clips) = (random_box(edit rng), scenes.random_clips(edit rng, 1))
      recording.in_clips(edit frame, clips, (edit inside) => recording.draw_box(edit inside, box))
      items.append(box_model.items_of(box, clips))

      // The box's clip mustn't limit what comes after it.
      shape = scenes.random_shape(edit rng, 1)
      recording.draw(edit frame, shape)
      items.push(Item { shape, clips: [] })
    }

    expect screen.show_frame(frame, items) succeeds
    expect screen.show(items) == 0
  }
}

fn random_box(edit rng: Rng) -> TextBox {
  TextBox {
    text: random_prose(edit rng),
    rect: scenes.random_rect(edit rng, 1),
    typeface: random_prose_typeface(edit rng),
    argb: scenes.random_color(edit rng),
    horizontal: pick(edit rng, Horizontal.all),
    vertical: pick(edit rng, Vertical.all),
  }
}

import ../tests/support/colors { red }
import ./font { Glyph }

const everywhere = Rect(0, 0, 100, 100)

fn Frame.areas(self) -> List<Rect> { @commands.map(command => command.area.rect()) }

test "clips nest, and each ends with its closure" {
  var frame = Frame()
  frame.clipped(Rect(10, 10, 50, 50), (edit outer) => {
    outer.clipped(Rect(40, 0, 50, 20), (edit inner) => inner.fill(everywhere, red))
    outer.fill(everywhere, red)
  })

  frame.fill(everywhere, red)
  expect frame.areas() == [Rect(40, 10, 20, 10), Rect(10, 10, 50, 50), everywhere]
}

test "a fill that can't be seen isn't recorded" {
  var frame = Frame()
  frame.fill(everywhere, red.with_alpha(0))
  frame.fill(Rect(5, 5, -1, 9), red)
  frame.clipped(Rect(200, 200, 9, 9), (edit inside) => inside.fill(everywhere, red))
  expect frame.commands.is_empty()
}

data NoFlights {}

test "a clip also ends when its closure fails" {
  var frame = Frame()
  expect frame.clipped(Rect(0, 0, 1, 1), (edit _inside) => fail NoFlights {}) fails NoFlights {}
  frame.fill(everywhere, red)
  expect frame.areas() == [everywhere]
}

test "a frame that's assigned into the next one on every tick doesn't grow" {
  font = Font(1, Map(), Glyph { width: 1, height: 1, coverage: [255], advance: 1 })
  var frame = Frame()
  frame.image(Image(1, 1, [red.argb]), 0, 0)
  frame.text("Gate", 50, 0, font, red)
  for _ in 0..5 {
    last = replace(edit frame, Frame())
    for x in [0, 50] {
      frame.clipped(Rect(x, 0, 50, 9), (edit half) => { half = copy last })
    }
  }

  expect (frame.commands.size, frame.images.size, frame.fonts.size) == (2, 1, 1)
  expect frame.all_text == "Gate"
}

import ./geometry { Rect }

// Cuts a rectangle up among the cells, in reading order.
fn Grid.parts_of(self, rect: Rect) -> List<Rect> {
  area = Bounds.of_size(max_side, max_side).crop(rect)
  (first, end) = @rows_touching(area)
  var parts = List<Rect>()
  for row in first..end {
    @each_part(area.intersection(@row_area(row)), (_, part) => parts.push(part.rect()))
  }

  parts
}

test "an area is cut up among just the cells that it touches" {
  expect Grid(24, 16, 8).parts_of(Rect(6, 7, 10, 2))
    == [Rect(6, 7, 2, 1), Rect(8, 7, 8, 1), Rect(6, 8, 2, 1), Rect(8, 8, 8, 1)]
}

test "the last cells stop at the edge of the screen" {
  grid = Grid(10, 3, 8)
  expect grid.parts_of(Rect(0, 0, 99, 99)) == [Rect(0, 0, 8, 3), Rect(8, 0, 2, 3)]
  expect grid.parts_of(Rect(10, 0, 2, 2)).is_empty()
}

test "in a large cell, a slice has several lines" {
  grid = Grid(192, 128, 64)
  area = grid.screen.crop(Rect(5, 65, 180, 6))
  expect grid.slices_touching(area) == 0b1111
  expect grid.whole_slices_in(area).rect() == Rect(64, 66, 64, 4)

  var lines = List<u16>(), slices: Slices = 0b1011
  while slices != 0 {
    (top, bottom) = grid.take_lines(area, edit slices)
    for y in top..bottom { lines.push(y) }
  }

  expect lines == [65, 66, 67, 70]
}

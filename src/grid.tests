import ./color { Color }
import ./geometry { Rect }

const red = Color(0xff0000)

fn Grid.fill(edit self, rect: Rect, color: Color) {
  @add(Bounds.of_size(max_side, max_side).crop(rect), :fill(color))
}

fn Grid.areas(self) -> List<List<Rect>> {
  @cells.map(cell => cell.marks.map(mark => mark.area.rect()))
}

test "paint is cut up among just the cells that it touches" {
  var grid = Grid(24, 16, 8)
  grid.open_rows(grid.screen)
  grid.fill(Rect(6, 7, 10, 2), red)
  expect grid.areas()
    == [[Rect(6, 7, 2, 1)], [Rect(8, 7, 8, 1)], [], [Rect(6, 8, 2, 1)], [Rect(8, 8, 8, 1)], []]
}

test "the last cells stop at the edge of the screen" {
  var grid = Grid(10, 3, 8)
  grid.open_rows(grid.screen)
  grid.fill(Rect(0, 0, 99, 99), red)
  grid.fill(Rect(10, 0, 2, 2), red)
  expect grid.areas() == [[Rect(0, 0, 8, 3)], [Rect(8, 0, 2, 3)]]
}

test "only open rows take marks, and closing one empties it" {
  var grid = Grid(8, 24, 8)
  grid.open_rows(grid.screen.crop(Rect(3, 8, 1, 8)))
  grid.fill(Rect(0, 0, 8, 24), red)
  expect grid.areas() == [[], [Rect(0, 8, 8, 8)], []]

  grid.close_row(1)
  expect grid.areas() == [[], [], []] and not grid.has_open_row(grid.screen)
}

import repaint { Screen }

test "at its real size, the board equals a redraw from scratch in one cell" {
  set_time_limit(120s)
  board = Board()
  var screen = Screen(width, height)
  for tick in [0, 2, 120, 2699, 2700, 0] {
    _ = screen.show(board.frame_at(tick))

    var fresh = Screen(width, height, cell_size: 2048)
    _ = fresh.show(board.frame_at(tick))
    expect screen.pixels().common_prefix(fresh.pixels()).size == width * height
  }
}

test "just one field is cut short, and the cancellation is wrapped in full" {
  (board, is_boarding) = (Board(), each(false, true))
  var cut_lines = List<Text>()
  for flight in flights {
    for column in Column.all {
      box = column.box_at(0)
      fitted = board.medium.fit(flight.field(column, is_boarding), box.width, box.height)
      if fitted.is_cut_short { cut_lines.append(fitted.lines) }
    }
  }

  expect cut_lines == ["Santiago de Comp..."]

  lines = board.small.fit(cancellation, cancellation_box.width, cancellation_box.height).lines
  expect lines.size == 2 and lines.join(" ") == cancellation
}

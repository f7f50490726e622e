import repaint { Screen }

test "at its real size, the board equals a redraw from scratch in one cell" {
  set_time_limit(120s)
  board = Board()
  var screen = Screen(width, height)
  for tick in [0, 2, 120, 2699, 2700, 0] {
    _ = screen.show(board.frame_at(tick))

    var fresh = Screen(width, height, cell_size: 2048)
    _ = fresh.show(board.frame_at(tick))
    expect screen.pixels().common_prefix(fresh.pixels()).size == width * height
  }
}

import ./geometry { Bounds }
import ./patch { Patch }

test "a cell is painted without touching its neighbors, even if it's narrower than a block" {
  (size, column) = (each(8, 16, 32), each(0..4))
  grid = Grid(4 * size, 1, size)
  selected = List.filled_by(4, at => Slices(if at == column { 1 } else { 0 }))

  // The buffer has only the selected cell, so a write beside it would panic.
  var buffer = Layout(grid, 0, proof_only(selected)), pixels = List.filled(size, u32(0))
  buffer.placement = Placement(i32(column * size), 0, u16(size))

  area = Bounds { ..grid.screen, left: u16(column * size + 3) }
  patch.fill(edit pixels, Patch(grid, buffer, area, selected), 7)
  expect pixels == List.filled(3, u32(0)) + List.filled(size - 3, u32(7))
}

import ./geometry { Rect }

// Merges the cells that are drawn as #.
fn merged(rows: [Str]) -> List<Rect> {
  var cells = List<Bounds>()
  for y, row in rows {
    for x, symbol in row.bytes {
      if symbol == '#' { cells.push(Bounds.of_size(9, 9).crop(Rect(x, y, 1, 1))) }
    }
  }

  join_down(join_across(cells)).map(area => area.rect())
}

test merged {
  ["...", "..."]        => []
  ["###", "###"]        => [Rect(0, 0, 3, 2)]
  ["#.#", "#.#"]        => [Rect(0, 0, 1, 2), Rect(2, 0, 1, 2)]
  ["#..", ".#."]        => [Rect(0, 0, 1, 1), Rect(1, 1, 1, 1)]
  ["##.", "...", "##."] => [Rect(0, 0, 2, 1), Rect(0, 2, 2, 1)]
  ["#..", "#..", "###"] => [Rect(0, 0, 1, 2), Rect(0, 2, 3, 1)]
}

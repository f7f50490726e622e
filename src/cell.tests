const whole = Bounds.of_size(8, 8)

// Each color fills one corner, so none of them hides the cell.
fn cell_of(colors: [u32]) -> Cell {
  var cell = Cell()
  for argb in colors {
    cell.add(Mark { area: Bounds.of_size(4, 4), paint: :fill(Color { argb }) }, whole)
  }

  cell
}

test "two cells match just when their lists are the same" (first: List<u32>, second: List<u32>) {
  expect cell_of(first).matches(cell_of(first))
  expect cell_of(first).matches(cell_of(second)) == (first == second)
}

test "a fingerprint depends on the order of the marks" {
  expect cell_of([1, 2]).fingerprint != cell_of([2, 1]).fingerprint
}

test "a cleared cell matches a new one" {
  var cell = cell_of([1, 2])
  cell.clear()
  expect cell.matches(Cell())
}

// These colors were found by searching for a collision.
test "different lists with the same fingerprint don't match" {
  first = cell_of([0xff000000, 0x415b1f3b, 0x40ffffff])
  second = cell_of([0xff000000, 0xc05b9273, 0x650bcb47])
  expect first.fingerprint == second.fingerprint
  expect not first.matches(second)
}

test "cells match under the same opaque fill" (first: List<u32>, second: List<u32>) {
  var cells = [cell_of(first), cell_of(second)]
  for edit cell in cells {
    cell.add(Mark { area: whole, paint: :fill(Color(0x123456)) }, whole)
  }

  expect cells[0].matches(cells[1])
}

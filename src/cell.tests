import ./color { Color }

const whole = Bounds.of_size(8, 8)

// Each color fills one corner, so none of them hides the cell.
fn corners(colors: [u32]) -> List<Mark> {
  colors.map(argb => Mark { area: Bounds.of_size(4, 4), paint: :fill(Color { argb }) })
}

fn cell_of(marks: [Mark]) -> Cell { sort(marks, whole, Grid(8, 8, 8))[0] }

fn fingerprint_of(marks: [Mark]) -> u32 { summarize(marks, whole, Grid(8, 8, 8)).fingerprints[0] }

test "two cells match just when their lists are the same" (first: List<u32>, second: List<u32>) {
  expect (cell_of(corners(first)) == cell_of(corners(second))) == (first == second)
}

test "a fingerprint depends on the order of the marks" {
  expect fingerprint_of(corners([1, 2])) != fingerprint_of(corners([2, 1]))
}

// These colors were found by searching for a collision.
test "different lists with the same fingerprint don't match" {
  first = corners([0xff000000, 0x8c3afde0, 0xb86b1264])
  second = corners([0xff000000, 0x5b7024a0, 0x69b6bf65])
  expect fingerprint_of(first) == fingerprint_of(second)
  expect cell_of(first) != cell_of(second)
}

test "cells match under the same opaque fill" (first: List<u32>, second: List<u32>) {
  cover = Mark { area: whole, paint: :fill(Color(0x123456)) }
  (one, other) = (corners(first) + [cover], corners(second) + [cover])
  expect fingerprint_of(one) == fingerprint_of(other)
  expect cell_of(one) == cell_of(other)
}

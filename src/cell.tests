import ./color { Color }

const whole = Bounds.of_size(8, 8)

// Each color fills one corner, so none of them hides the cell.
fn corners(colors: [u32]) -> List<Mark> {
  colors.map(argb => Mark { area: Bounds.of_size(4, 4), paint: :fill(Color { argb }) })
}

fn list_of(marks: [Mark]) -> List<Mark> { build_lists(marks, whole, Grid(8, 8, 8))[0] }

fn fingerprint_of(marks: [Mark]) -> u32 { summarize(marks, whole, Grid(8, 8, 8)).fingerprints[0] }

test "two cells' lists are equal just when their marks are" (first: List<u32>, second: List<u32>) {
  expect (list_of(corners(first)) == list_of(corners(second))) == (first == second)
}

test "a fingerprint depends on the order of the marks" {
  expect fingerprint_of(corners([1, 2])) != fingerprint_of(corners([2, 1]))
}

// These colors were found by searching for a collision.
test "different lists can have the same fingerprint" {
  first = corners([0xff000000, 0x8c3afde0, 0xb86b1264])
  second = corners([0xff000000, 0x5b7024a0, 0x69b6bf65])
  expect fingerprint_of(first) == fingerprint_of(second)
  expect list_of(first) != list_of(second)
}

test "marks under an opaque fill are in no list or fingerprint" (
  first: List<u32>,
  second: List<u32>,
) {
  cover = Mark { area: whole, paint: :fill(Color(0x123456)) }
  (one, other) = (corners(first) + [cover], corners(second) + [cover])
  expect fingerprint_of(one) == fingerprint_of(other)
  expect list_of(one) == list_of(other)
}

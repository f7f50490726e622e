expect Image(2, 2, [1, 2, 3]) fails WrongSize { expected: 4, found: 3 }
expect Image(0, 5, []).pixels().is_empty()

test "an image is opaque only if every pixel is" {
  expect Image(2, 1, [0xff00_0000, 0xffff_ffff]).is_opaque
  expect not Image(2, 1, [0xff00_0000, 0xfeff_ffff]).is_opaque
}

test "images are equal when their shapes and pixels are" {
  expect Image(2, 1, [1, 2]) == Image(2, 1, [1, 2])
  expect Image(2, 1, [1, 2]) != Image(1, 2, [1, 2])
  expect Image(2, 1, [1, 2]) != Image(2, 1, [1, 3])
}

const screen = Bounds.of_size(100, 50)

test "a rectangle is cropped at each edge" {
  expect screen.crop(Rect(10, 20, 5, 6)).rect() == Rect(10, 20, 5, 6)
  expect screen.crop(Rect(-3, -4, 5, 6)).rect() == Rect(0, 0, 2, 2)
  expect screen.crop(Rect(98, 47, 5, 6)).rect() == Rect(98, 47, 2, 3)
}

test "a rectangle that's outside, or has no area, is cropped to nothing" {
  rect = each(Rect(100, 0, 5, 5), Rect(0, -5, 5, 5), Rect(9, 9, 0, 5), Rect(9, 9, -5, -5))
  expect screen.crop(rect).is_empty()
}

test "a rectangle's far edge may be beyond the range of an Int" {
  (low, high) = (Int.min_value(), Int.max_value())
  expect screen.crop(Rect(1, 2, high, high)).rect() == Rect(1, 2, 99, 48)
  expect screen.crop(Rect(low, low, low, low)).is_empty()
  expect screen.crop(Rect(low + 8, 0, high, 1)).rect() == Rect(0, 0, 7, 1)
}

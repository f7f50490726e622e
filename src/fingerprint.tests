test "every pixel counts toward a fingerprint" {
  blank = List.filled(37, u32(0))
  var marked = copy blank
  marked[each(0..37)] = 1
  expect of_words(marked) != of_words(blank)
}

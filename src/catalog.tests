type Value = Int where 0 <= it < 6

// Half of the values share each fingerprint.
test "across two frames, ids are equal just when values are" (frames: List<List<Value>>) {
  var catalog = Catalog<Int>.new(), last = List<(Id, Int)>()
  for values in frames {
    current = values.map(value => (catalog.intern(u64(value % 2), value), Int(value)))
    for (id, value) in current {
      expect catalog.get(id) == value
      for (other_id, other) in last + current { expect (id == other_id) == (value == other) }
    }

    catalog.drop_unused()
    last = current
  }
}

test "a new value in every frame needs no more memory" {
  var catalog = Catalog<Int>.new()
  for value in 0..1000 {
    _ = catalog.intern(u64(value), value)
    catalog.drop_unused()
  }

  expect catalog.entries.size == 2 and catalog.ids_by_fingerprint.size == 1
}

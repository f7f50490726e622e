// Gives ids to large values such as images, so that each cell can compare a number in their place.

pub type Id = u32

type Entry<T: Owned> { value: T, fingerprint: u64, is_used: Bool }

pub type Catalog<T: Owned + Equal> {
  entries: List<Entry<T>?>,
  vacant: List<Id>,
  ids_by_fingerprint: Map<u64, List<Id>>,
}
  // A vacant id isn't in use, and can't be given out twice.
  claim every id in @vacant { id < @entries.size and @entries[id] is none }
  claim every j in 0..@vacant.size {
    every i in 0..j { @vacant[i] != @vacant[j] }
  }
  // Each fingerprint lists just the entries that have it.
  claim every id, slot in @entries {
    if slot is some(entry) {
      @ids_by_fingerprint.get(entry.fingerprint) is some(ids) and any listed in ids { listed == id }
    }
  }
  claim every fingerprint, ids in @ids_by_fingerprint {
    every id in ids {
      id < @entries.size and @entries[id] is some(entry) and entry.fingerprint == fingerprint
    }
  }
  // No value has two ids.
  claim every i, one in @entries {
    every j, other in @entries {
      if one is some(a)
          and other is some(b)
          and a.fingerprint == b.fingerprint
          and a.value == b.value {
        i == j
      }
    }
  }

pub spec fn Catalog.holds(self, id: Id, fingerprint: u64, value: T) -> Bool {
  id < @entries.size
    and @entries[id] is some(entry)
    and entry.fingerprint == fingerprint
    and entry.value == value
}

// Whether an id has been given out since the last `drop_unused`.
pub spec fn Catalog.is_used(self, id: Id) -> Bool {
  id < @entries.size and @entries[id] is some(entry) and entry.is_used
}

pub spec fn Catalog.value_of(self, id: Id) -> T? {
  if id < @entries.size and @entries[id] is some(entry) { entry.value } else { none }
}

// Whether an id still stands for what it did in `earlier`.
pub spec fn Catalog.agrees_on(self, id: Id, earlier: Catalog<T>) -> Bool {
  if id < earlier.entries.size and earlier.entries[id] is some(entry) {
    @holds(id, entry.fingerprint, entry.value)
  }
}

pub spec fn Catalog.extends(self, earlier: Catalog<T>) -> Bool {
  every id: Id {
    @agrees_on(id, earlier) and (@is_used(id) or not earlier.is_used(id))
  }
}

pub fn Catalog.new() -> Catalog<T> {
  Catalog { entries: [], vacant: [], ids_by_fingerprint: Map() }
}

// Returns the id of an equal value if there is one, and otherwise an id that isn't in use.
pub fn Catalog.intern(edit self, fingerprint: u64, take value: T) -> Id {
  claim @holds(result, fingerprint, value), @is_used(result)
  claim @extends(old self)

  edit candidates = @ids_by_fingerprint.get_or_insert(fingerprint, [])
  known = candidates.find_where(id => @entries[id] is some(entry) and entry.value == value)
  id = if known is some(at) { candidates[at] } else { @vacant.pop() else u32(@entries.size) }
  if known is none { candidates.push(id) }
  if id == @entries.size { @entries.push(none) }

  // This replaces even an equal value. The caller will probably draw the newer one again, and a
  // value is quickest to compare with its own copy.
  @entries[id] = Entry { value, fingerprint, is_used: true }
  id
}

pub fn Catalog.intern_all<T: Owned + Equal + Copy>(
  edit self,
  values: [T],
  fingerprint_of: pure fn(T) -> u64,
) -> List<Id> {
  claim result.size == values.size, @extends(old self)
  claim every at, id in result {
    @holds(id, fingerprint_of(values[at]), values[at]) and @is_used(id)
  }

  var ids = List<Id>()
  ids.reserve(values.size)
  for done, value in values {
    invariant ids.size == done, @extends(old self)

    ids.push(@intern(fingerprint_of(value), value))
  }

  ids
}

pub fn Catalog.get(self, id: Id) -> read T {
  claim @value_of(id) == result

  entry = @entries[id] else panic("a value is kept for as long as a frame draws it")
  entry.value
}

// Drops the values that haven't been interned since the last call, and frees their ids.
pub fn Catalog.drop_unused(edit self) {
  claim every id: Id {
    if (old self).is_used(id) { @agrees_on(id, old self) }
  }

  for index in 0..@entries.size {
    edit entry = @entries[index] else continue
    if replace(edit entry.is_used, false) { continue }

    fingerprint = entry.fingerprint
    edit ids = @ids_by_fingerprint.get(fingerprint) else panic("every entry is indexed")
    ids.retain(id => id != index)
    if ids.is_empty() { _ = @ids_by_fingerprint.swap_remove(fingerprint) }
    @entries[index] = none
    @vacant.push(u32(index))
  }
}

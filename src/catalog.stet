// Gives ids to large values such as images, so that each cell can compare a number in their place.

pub type Id = u32

type Entry<T: Owned> { value: T, fingerprint: u64, is_used: Bool }

pub type Catalog<T: Owned + Equal> {
  entries: List<Entry<T>?>,
  vacant: List<Id>,
  ids_by_fingerprint: Map<u64, List<Id>>,
}

pub fn Catalog.new() -> Catalog<T> {
  Catalog { entries: [], vacant: [], ids_by_fingerprint: Map() }
}

// Returns the id of an equal value if there is one, and otherwise an id that isn't in use.
pub fn Catalog.intern(edit self, fingerprint: u64, take value: T) -> Id {
  edit candidates = @ids_by_fingerprint.get_or_insert(fingerprint, [])
  known = candidates.find_where(id => @entries[id] is some(entry) and entry.value == value)
  id = if known is some(at) { candidates[at] } else { @vacant.pop() else u32(@entries.size) }
  if known is none { candidates.push(id) }
  if id == @entries.size { @entries.push(none) }

  // This replaces even an equal value. The caller will probably draw the newer one again, and a
  // value is quickest to compare with its own copy.
  @entries[id] = Entry { value, fingerprint, is_used: true }
  id
}

pub fn Catalog.get(self, id: Id) -> read T {
  entry = @entries[id] else panic("a value is kept for as long as a frame draws it")
  entry.value
}

// Drops the values that haven't been interned since the last call, and frees their ids.
pub fn Catalog.drop_unused(edit self) {
  for index in 0..@entries.size {
    edit entry = @entries[index] else continue
    if replace(edit entry.is_used, false) { continue }

    fingerprint = entry.fingerprint
    edit ids = @ids_by_fingerprint.get(fingerprint) else panic("every entry is indexed")
    ids.retain(id => id != index)
    if ids.is_empty() { _ = @ids_by_fingerprint.swap_remove(fingerprint) }
    @entries[index] = none
    @vacant.push(u32(index))
  }
}

// A set of pairs of costs, in which lower is better and no pair is as good as another in both. So
// in order of their first costs, their second ones fall, and one lookup finds a rival.

import sorted { SortedMap }

// `treads` is keyed by the first cost.
internal type Staircase { internal readonly treads: SortedMap<Int, Tread> }
  claim @treads.is_valid()
  claim every a in @treads.entries() {
    every b in @treads.entries() {
      if a.key < b.key { a.value.second > b.value.second }
    }
  }

internal data Tread { second: Int, id: Size }

internal fn Staircase.new() -> Staircase {
  claim result.treads.entries().is_empty()

  Staircase { treads: SortedMap.new() }
}

// Returns the id of a pair that's at least as good as this one in both costs, if there is one.
internal fn Staircase.find_rival(self, first: Int, second: Int) -> Size? {
  claim (result is not none) == @has_rival(first, second)
  claim if result is some(id) {
    any entry in @treads.entries() {
      entry.value.id == id and entry.key <= first and entry.value.second <= second
    }
  }

  for entry in @treads.iter().at_most(first).descending() {
    return if entry.value.second <= second { entry.value.id } else { none }
  }

  none
}

// Adds a pair that has no rival, and removes the pairs that it beats.
internal fn Staircase.add(edit self, id: Size, first: Int, second: Int) {
  proved require not @has_rival(first, second)
  claim @has_rival(first, second)
  claim every x: Int {
    every y: Int {
      if (old self).has_rival(x, y) { @has_rival(x, y) }
    }
  }

  claim every entry in @treads.entries() {
    if first <= entry.key and second <= entry.value.second {
      entry.key == first and entry.value == Tread { second, id }
    } else {
      (old @treads).entries().has(entry)
    }
  }

  while @first_beaten(first, second) is some(key) {
    invariant every entry in @treads.entries() { (old @treads).entries().has(entry) }
    invariant every entry in (old @treads).entries() {
      @treads.entries().has(entry) or (first <= entry.key and second <= entry.value.second)
    }

    _ = @treads.remove(key)
  }

  _ = @treads.put(first, Tread { second, id })
}

fn Staircase.first_beaten(self, first: Int, second: Int) -> Int? {
  claim if result is some(key) {
    first <= key
      and any entry in @treads.entries() { entry.key == key and second <= entry.value.second }
  } else {
    every entry in @treads.entries() { entry.key < first or entry.value.second < second }
  }

  for entry in @treads.iter().at_least(first) {
    return if second <= entry.value.second { entry.key } else { none }
  }

  none
}

internal spec fn Staircase.has_rival(self, first: Int, second: Int) -> Bool {
  any entry in @treads.entries() { entry.key <= first and entry.value.second <= second }
}

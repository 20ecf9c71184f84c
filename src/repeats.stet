// Returns the first key that two of the items share.
pub fn first_repeat<T, K: Key + Copy + Owned>(items: [T], key: pure fn(T) -> K) -> K? {
  claim if result is none {
    every later in 0..items.size {
      every earlier in 0..later { key(items[earlier]) != key(items[later]) }
    }
  }

  claim if result is some(repeated) {
    any later in 0..items.size {
      key(items[later]) == repeated and any earlier in 0..later { key(items[earlier]) == repeated }
    }
  }

  var seen = Set<K>()
  for at, item in items {
    invariant every each in seen {
      any earlier in 0..at { key(items[earlier]) == each }
    }

    if seen.has(key(item)) { return key(item) }
    seen.add(key(item))
  }

  none
}

// Returns the first key that two of the items share.
pub fn first_repeat<T, K: Key + Copy + Owned>(items: [T], key: pure fn(T) -> K) -> K? {
  claim if result is none {
    every later in 0..items.size {
      every earlier in 0..later { key(items[earlier]) != key(items[later]) }
    }
  }

  var seen = Set<K>()
  for item in items {
    if seen.has(key(item)) { return key(item) }
    seen.add(key(item))
  }

  none
}

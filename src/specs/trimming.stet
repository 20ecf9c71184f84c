// Says what trimming leaves out of an edition.
part of trimming

pub spec fn are_trimmed(indexes: Indexes, trimmed: Indexes) -> Bool {
  every name: Text {
    trimmed.has(name) == indexes.has(name)
      and is_trimmed(indexes.get(name) else [], trimmed.get(name) else [])
  }
}

pub spec fn is_trimmed(editions: [Edition], trimmed: [Edition]) -> Bool {
  opaque

  has_same_marks(editions, trimmed)
    and every at, edition in trimmed { has_just_changes(editions, at, edition.levels) }
}

spec fn has_same_marks(editions: [Edition], trimmed: [Edition]) -> Bool {
  trimmed.size == editions.size and every at, edition in editions {
    trimmed[at].published == edition.published and trimmed[at].rebased == edition.rebased
  }
}

spec fn has_just_changes(editions: [Edition], at: Int, levels: Map<Date, Level>) -> Bool {
  opaque

  0 <= at < editions.size
    and levels.entry_list()
      == editions[at].levels.entry_list().filter(entry => not is_repeat(editions, entry.key, at))
}

// Whether a date's figure was given before the edition at `at`, and is still the same after it.
spec fn is_repeat(editions: [Edition], date: Date, at: Int) -> Bool {
  opaque

  any earlier in 0..editions.size { repeats(editions, date, earlier, at) }
}

spec fn repeats(editions: [Edition], date: Date, earlier: Int, at: Int) -> Bool {
  comes_before(editions, earlier, at)
    and editions[earlier].levels.get(date) is some(level)
    and every n, edition in editions {
      if comes_before(editions, earlier, n) and not comes_before(editions, at, n) {
        leaves_alone(edition, date, level)
      }
    }
}

spec fn leaves_alone(edition: Edition, date: Date, level: Level) -> Bool {
  edition.rebased is none and (edition.levels.get(date) else level) == level
}

spec fn comes_before(editions: [Edition], a: Int, b: Int) -> Bool {
  0 <= a < editions.size
    and 0 <= b < editions.size
    and (editions[a].published < editions[b].published
      or editions[a].published == editions[b].published and a < b)
}

// Whether `order` has each edition's position, from the earliest to the latest.
spec fn is_order(editions: [Edition], order: [Int]) -> Bool {
  (every at in 0..editions.size { order.has(at) }) and every n, at in order {
    0 <= at < editions.size and every m in 0..n { comes_before(editions, order[m], at) }
  }
}

// A date's level after the earliest `count` editions, if it has been listed since the last mark.
spec fn standing_level(editions: [Edition], order: [Int], count: Int, date: Date) -> Level? {
  if not 0 < count <= order.size { return none }
  edition = try editions.get(order[count - 1])
  if edition.levels.has(date) or edition.rebased is not none { return edition.levels.get(date) }
  standing_level(editions, order, count - 1, date)
}

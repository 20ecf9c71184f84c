// Shows that src/trimming.stet meets its specs, and that trimming changes no figure on any day.
part of trimming

spec fn stands_since(
  editions: [Edition],
  order: [Int],
  first: Int,
  count: Int,
  date: Date,
  level: Level,
) -> Bool {
  require is_order(editions, order), 0 <= first < count <= order.size

  editions[order[first]].levels.get(date) == level
    and every n in first + 1..count { leaves_alone(editions[order[n]], date, level) }
}

proof fn what_stands_was_listed(
  editions: [Edition],
  order: [Int],
  count: Int,
  date: Date,
  level: Level,
) {
  require is_order(editions, order), 0 <= count <= order.size
  claim (standing_level(editions, order, count, date) == level)
    == any first in 0..count { stands_since(editions, order, first, count, date, level) }

  if count == 0 { return }
  what_stands_was_listed(editions, order, count - 1, date, level)
}

proof fn what_stands_is_a_repeat(
  editions: [Edition],
  order: [Int],
  n: Int,
  date: Date,
  level: Level,
) {
  require is_order(editions, order),
    0 <= n < order.size,
    editions[order[n]].levels.get(date) == level
  claim is_repeat(editions, date, order[n])
    == (editions[order[n]].rebased is none and standing_level(editions, order, n, date) == level)

  what_stands_was_listed(editions, order, n, date, level)
}

// The positions of the editions that were published by `day`.
spec fn timely_positions(editions: [Edition], day: Date) -> [Int] {
  claim result.size == timely(editions, day).size
  claim every at in result { 0 <= at < editions.size and editions[at].published <= day }
  claim every n, at in result { identical(timely(editions, day).get(n), editions.get(at)) }
  claim every n, at in result {
    every m in 0..n { result[m] < at }
  }

  claim every at, edition in editions {
    if edition.published <= day { result.has(at) }
  }

  last = editions.last() else return []
  before = timely_positions(editions[..editions.size - 1], day)
  if last.published <= day { before + [editions.size - 1] } else { before }
}

proof fn same_positions(editions: [Edition], trimmed: [Edition], day: Date) {
  require has_same_marks(editions, trimmed)
  claim timely_positions(editions, day) == timely_positions(trimmed, day)

  if editions.size > 0 {
    same_positions(editions[..editions.size - 1], trimmed[..trimmed.size - 1], day)
  }
}

// How an edition is trimmed doesn't depend on any later one.
pub proof fn trimming_is_timely(editions: [Edition], trimmed: [Edition], day: Date) {
  require is_trimmed(editions, trimmed)
  claim is_trimmed(timely(editions, day), timely(trimmed, day))

  same_positions(editions, trimmed, day)
  spec seen = timely(editions, day)
  spec positions = timely_positions(editions, day)

  prove every n, edition in timely(trimmed, day) { has_just_changes(seen, n, edition.levels) } by {
    prove every date: Date {
      is_repeat(seen, date, n) == is_repeat(editions, date, positions[n])
    } by {
      same_repeats(editions, day, date, n)
    }

    filter_same(
      seen[n].levels.entry_list(),
      entry => not is_repeat(seen, entry.key, n),
      entry => not is_repeat(editions, entry.key, positions[n]),
    )
  }
}

proof fn same_repeats(editions: [Edition], day: Date, date: Date, n: Int) {
  spec seen = timely(editions, day)
  spec positions = timely_positions(editions, day)

  require 0 <= n < positions.size

  claim is_repeat(seen, date, n) == is_repeat(editions, date, positions[n])

  prove every m, at in positions { identical(seen[m], editions[at]) }
  prove every a in 0..seen.size {
    every b in 0..seen.size {
      comes_before(seen, a, b) == comes_before(editions, positions[a], positions[b])
    }
  }

  prove every m, earlier in positions {
    repeats(seen, date, m, n) == repeats(editions, date, earlier, positions[n])
  }
}

pub proof fn trimming_is_unique(editions: [Edition], a: [Edition], b: [Edition]) {
  require is_trimmed(editions, a), is_trimmed(editions, b)
  claim identical(a, b)

  maps_go_by_entries()
  prove every at in 0..editions.size { identical(a[at], b[at]) } by {
    prove has_just_changes(editions, at, a[at].levels)
      and has_just_changes(editions, at, b[at].levels)
    prove a[at].levels.entry_list() == b[at].levels.entry_list()
  }
}

pub proof fn trimming_keeps_each_figure(editions: [Edition], trimmed: [Edition], date: Date) {
  require is_trimmed(editions, trimmed)
  claim figure(trimmed, date) == figure(editions, date)

  prove every at, edition in editions {
    trimmed[at].levels.get(date)
      == if is_repeat(editions, date, at) { none } else { edition.levels.get(date) }
  }

  spec latest = source(editions, date)
  spec kept = source(trimmed, date)
  if latest < 0 { return }
  prove kept < 0 or not comes_before(editions, latest, kept)
  repeats_lead_back(editions, date, kept, latest)
  same_weight(editions, trimmed, kept, latest, editions.size)
}

// If every listing after the one at `kept` is a repeat, each of them repeats that one.
proof fn repeats_lead_back(editions: [Edition], date: Date, kept: Int, at: Int) {
  require 0 <= at < editions.size,
    editions[at].levels.has(date),
    not comes_before(editions, at, kept)
  require kept == -1 or 0 <= kept < editions.size and editions[kept].levels.has(date)
  require every n, edition in editions {
    if edition.levels.has(date) and (kept == -1 or comes_before(editions, kept, n)) {
      is_repeat(editions, date, n)
    }
  }

  claim at == kept or repeats(editions, date, kept, at)
  decreases (epoch_day(editions[at].published) - epoch_day(Date { year: 0, month: 1, day: 1 }), at)

  if at == kept { return }
  prove every earlier in 0..editions.size {
    if repeats(editions, date, earlier, at) { repeats(editions, date, kept, at) }
  } by {
    if not comes_before(editions, earlier, kept) {
      repeats_lead_back(editions, date, kept, earlier)
    }
  }
}

// Two editions with no mark between them are on the same base.
proof fn same_weight(editions: [Edition], trimmed: [Edition], kept: Int, latest: Int, count: Int) {
  require has_same_marks(editions, trimmed), 0 <= kept < editions.size, 0 <= latest < editions.size
  require every n, edition in editions {
    edition.rebased is none or comes_before(editions, kept, n) == comes_before(editions, latest, n)
  }

  claim weight(trimmed, kept, count) == weight(editions, latest, count)

  if count > 0 { same_weight(editions, trimmed, kept, latest, count - 1) }
}

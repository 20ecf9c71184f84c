// The editions of an index, and what they said on a given day.
import big { Integer }
import time { Date }
import ./amounts { Level }
import ./repeats { first_repeat }

// An edition only has to list the figures that it adds or revises. If it's `rebased`, it and the
// later editions are on a new base.
pub data Edition { published: Date, levels: Map<Date, Level>, rebased: BaseChange? = none }

// A level of `from` on the old base is one of `to` on the new.
pub data BaseChange { from: Level, to: Level }

// Every edition of each index, by the index's name. Their order matters only within a day.
pub type Indexes = Map<Text, List<Edition>>

pub fn published_by(editions: [Edition], cutoff: Date) -> List<Edition> {
  claim identical(result, timely(editions, cutoff))

  editions.filter(edition => edition.published <= cutoff)
}

// Returns the earliest day on which two editions were marked `rebased`.
pub fn day_marked_twice(editions: [Edition]) -> Date? {
  claim match result {
    some(day) => marks_on(editions, day) > 1
    none => every day: Date { marks_on(editions, day) <= 1 }
  }

  days = editions.filter_map(edition => edition.rebased.map(_ => edition.published)).sorted()
  prove every day: Date { days.count_of(day) == marks_on(editions, day) } by {
    marks_are_listed(editions, day)
  }

  prove every day: Date { (days.count_of(day) > 1) == is_repeated(days, day) } by {
    repeats_are_counted(days, day)
  }

  first_repeat(days, day => day)
}

// Returns each date's level from the latest edition that lists that date, all on one scale.
pub fn latest_levels(editions: [Edition]) -> Map<Date, Integer> {
  claim every edition in editions {
    every date, _ in edition.levels { result.has(date) }
  }

  claim every date, level in result { level.value() == figure(editions, date) > 0 }

  weights = weights_of(editions)
  sources = sources_of(editions)
  var levels = Map<Date, Integer>()
  levels.reserve(sources.size)
  for date, at in sources {
    levels[date] = weights[at].mul_int(editions[at].levels[date].units)
  }

  levels
}

// Returns, for each date, the position of the latest edition that lists it.
fn sources_of(editions: [Edition]) -> Map<Date, Size> {
  claim every date, at in result { is_latest(editions, date, at) }
  claim every date: Date { (result.get(date) else -1) == source(editions, date) }

  var sources = Map<Date, Size>()
  for at, edition in editions {
    invariant every date: Date { (sources.get(date) else -1) == source(editions[..at], date) }

    for date, _ in edition.levels {
      invariant every other: Date {
        (sources.get(other) else -1)
          == source(editions[..if _rest.has(other) { at } else { at + 1 }], other)
      }

      edit latest = sources.get_or_insert(date, at)
      if editions[latest].published <= edition.published { latest = at }
    }
  }

  sources
}

// Returns what each edition's levels are multiplied by. At each new base, the earlier editions are
// multiplied by `to` and the rest by `from`, since dividing by `from` would have to round.
pub fn weights_of(editions: [Edition]) -> List<Integer> {
  claim result.size == editions.size
  claim every at, each in result { each.value() == weight(editions, at, editions.size) }

  var weights = List.filled(editions.size, Integer.from_int(1))
  for marked, edition in editions {
    invariant every at, each in weights { each.value() == weight(editions, at, marked) }

    change = edition.rebased else continue
    for at, other in editions {
      invariant every n, each in weights {
        each.value() == weight(editions, n, if n < at { marked + 1 } else { marked })
      }

      is_earlier = (other.published, at) < (edition.published, marked)
      weights[at] =
        weights[at].mul_int(if is_earlier { change.to.units } else { change.from.units })
    }
  }

  weights
}

// Whether the edition at `at` lists this date, and no later one does.
spec fn is_latest(editions: [Edition], date: Date, at: Int) -> Bool {
  0 <= at < editions.size and editions[at].levels.has(date) and every other in editions {
    if other.levels.has(date) { other.published <= editions[at].published }
  }
}

// The level that counts for a date, or 0 if no edition lists that date. It's in millionths if no
// edition is rebased.
pub spec fn figure(editions: [Edition], date: Date) -> Int {
  claim result >= 0
  claim (result > 0) == any edition in editions { edition.levels.has(date) }

  at = source(editions, date)
  if at < 0 {
    0
  } else {
    editions[at].level_on(date) * weight(editions, at, editions.size)
  }
}

// What the marks on the first `count` editions multiply the levels of the one at `at` by.
pub spec fn weight(editions: [Edition], at: Int, count: Int) -> Int {
  claim result > 0

  if not (0 <= at < editions.size and 0 < count <= editions.size) { return 1 }
  marked = editions[count - 1]
  is_earlier = editions[at].published < marked.published
    or editions[at].published == marked.published and at < count - 1
  weight(editions, at, count - 1) * if is_earlier { marked.to() } else { marked.from() }
}

internal spec fn Edition.level_on(self, date: Date) -> Int { @levels.get(date)?.units else 0 }

// An edition with no mark counts as rebased from 1 to 1.
internal spec fn Edition.from(self) -> Int { @rebased?.from.units else 1 }
internal spec fn Edition.to(self) -> Int { @rebased?.to.units else 1 }

pub spec fn marks_on(editions: [Edition], day: Date) -> Int {
  editions.count(edition => edition.rebased is not none and edition.published == day)
}

// The position of the latest edition that lists a date, or -1. In a tie, it's the last of them.
pub spec fn source(editions: [Edition], date: Date) -> Int {
  claim -1 <= result < editions.size
  claim if result >= 0 { editions[result].levels.has(date) }
  claim every at, edition in editions {
    if edition.levels.has(date) {
      result >= 0
        and edition.published <= editions[result].published
        and (edition.published < editions[result].published or at <= result)
    }
  }

  last = editions.last() else return -1
  before = source(editions[..editions.size - 1], date)
  if last.levels.has(date) and (before < 0 or editions[before].published <= last.published) {
    editions.size - 1
  } else {
    before
  }
}

// The editions that were published by `cutoff`, in the order in which they're listed.
pub spec fn timely(editions: [Edition], cutoff: Date) -> [Edition] {
  editions.filter(edition => edition.published <= cutoff)
}

pub proof fn timely_grows(editions: [Edition], cutoff: Date, fewer: Int, more: Int) {
  require 0 <= fewer <= more <= editions.size
  claim timely(editions[..fewer], cutoff).size <= timely(editions[..more], cutoff).size

  if fewer < more { timely_grows(editions, cutoff, fewer, more - 1) }
}

pub proof fn timely_twice(editions: [Edition], cutoff: Date, day: Date) {
  require day <= cutoff
  claim identical(timely(timely(editions, cutoff), day), timely(editions, day))
}

proof fn marks_are_listed(editions: [Edition], day: Date) {
  claim editions.filter_map(edition => edition.rebased.map(_ => edition.published)).count_of(day)
    == marks_on(editions, day)
}

spec fn is_repeated(days: [Date], day: Date) -> Bool {
  any at, each in days {
    each == day and any earlier in 0..at { days[earlier] == day }
  }
}

proof fn repeats_are_counted(days: [Date], day: Date) {
  claim (days.count_of(day) > 1) == is_repeated(days, day)
}

// Whether the editions were published on the same days, and the same ones are marked.
pub spec fn are_marked_alike(a: [Edition], b: [Edition]) -> Bool {
  a.size == b.size and every at, edition in a {
    edition.published == b[at].published and (edition.rebased is none) == (b[at].rebased is none)
  }
}

pub proof fn same_marks(a: [Edition], b: [Edition], cutoff: Date, day: Date) {
  require are_marked_alike(a, b)
  claim marks_on(timely(a, cutoff), day) == marks_on(timely(b, cutoff), day)

  if a.size > 0 { same_marks(a[..a.size - 1], b[..b.size - 1], cutoff, day) }
}

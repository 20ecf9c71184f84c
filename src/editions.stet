// The editions of an index, and what they said on a given day.
import time { Date }
import ./amounts { Level }

// An edition only has to list the figures that it adds or revises. If it's `rebased`, it and the
// later editions are on a new base.
pub data Edition { published: Date, levels: Map<Date, Level>, rebased: BaseChange? = none }

// A level of `from` on the old base is one of `to` on the new.
pub data BaseChange { from: Level, to: Level }

// Every edition of each index, by the index's name. Their order matters only within a day.
pub type Indexes = Map<Text, List<Edition>>

pub fn published_by(editions: [Edition], cutoff: Date) -> List<Edition> {
  claim identical(result, editions.filter(edition => edition.published <= cutoff))

  editions.filter(edition => edition.published <= cutoff)
}

// Returns each date's level from the latest edition that lists that date.
pub fn latest_levels(editions: [Edition]) -> Map<Date, Level> {
  claim every edition in editions {
    every date, _ in edition.levels { result.has(date) }
  }

  claim every date, level in result { is_latest(editions, date, level) }
  claim every date: Date { (result.get(date)?.units else 0) == figure(editions, date) }

  in_order = editions.sorted_by(edition => edition.published)
  var levels = Map<Date, Level>()
  for at, edition in in_order {
    invariant every date: Date {
      (levels.get(date)?.units else 0) == figure(in_order[..at], date)
    }

    revise(edit levels, edition)
  }

  levels
}

fn revise(edit levels: Map<Date, Level>, edition: Edition) {
  claim every date: Date {
    levels.get(date) == (edition.levels.get(date) else (old levels).get(date))
  }

  for date, level in edition.levels { levels[date] = level }
}

// Whether an edition gives this level for this date, and no later one lists the date.
pub spec fn is_latest(editions: [Edition], date: Date, level: Level) -> Bool {
  any edition in editions {
    edition.levels.get(date) == level and every other in editions {
      if other.levels.has(date) { other.published <= edition.published }
    }
  }
}

// The level that counts for a date, in millionths, or 0 if no edition lists that date.
pub spec fn figure(editions: [Edition], date: Date) -> Int {
  claim result >= 0
  claim (result > 0) == any edition in editions { edition.levels.has(date) }

  at = source(editions, date)
  if at < 0 { 0 } else { editions[at].level_on(date) }
}

internal spec fn Edition.level_on(self, date: Date) -> Int { @levels.get(date)?.units else 0 }

// An edition with no mark counts as rebased from 1 to 1.
internal spec fn Edition.from(self) -> Int { @rebased?.from.units else 1 }
internal spec fn Edition.to(self) -> Int { @rebased?.to.units else 1 }

// The position of the latest edition that lists a date, or -1. In a tie, it's the last of them.
spec fn source(editions: [Edition], date: Date) -> Int {
  claim -1 <= result < editions.size
  claim if result >= 0 { editions[result].levels.has(date) }
  claim every at, edition in editions {
    if edition.levels.has(date) {
      result >= 0
        and edition.published <= editions[result].published
        and (edition.published < editions[result].published or at <= result)
    }
  }

  last = editions.last() else return -1
  before = source(editions[..editions.size - 1], date)
  if last.levels.has(date) and (before < 0 or editions[before].published <= last.published) {
    editions.size - 1
  } else {
    before
  }
}

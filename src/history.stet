// What an index's editions said about any one date, as of any day.
import big { Integer }
import time { Date }
import ./editions { Edition, figure, source, timely, timely_grows, weight, weights_of }

// `listings` has, for each date, the positions of the editions that list it. So a reset can look up
// the few figures that it averages, and needn't go through every edition.
pub type History {
  pub readonly editions: [Edition],
  weights: List<Integer>,
  listings: Map<Date, List<Size>>,
}
  claim @weights.size == @editions.size
  claim every at, each in @weights { each.value() == weight(@editions, at, @editions.size) }
  claim every date: Date, at: Size {
    (@listings.get(date) else []).has(at)
      == (at < @editions.size and @editions[at].levels.has(date))
  }

pub fn History.of(editions: [Edition]) -> History {
  claim identical(result.editions, editions)

  var listings = Map<Date, List<Size>>()
  for at, edition in editions {
    invariant every date: Date, n: Size {
      (listings.get(date) else []).has(n) == (n < at and editions[n].levels.has(date))
    }

    for date, _ in edition.levels {
      invariant every other: Date, n: Size {
        (listings.get(other) else []).has(n)
          == ((n < at or n == at and not _rest.has(other)) and editions[n].levels.has(other))
      }

      listings.get_or_insert(date, []).push(at)
    }
  }

  History { editions, weights: weights_of(editions), listings }
}

// Returns a date's level from the latest edition that lists it and was published by `day`. The
// levels for one day are all on one scale, since a later new base multiplies them all alike.
pub fn History.level(self, date: Date, day: Date) -> Integer? {
  claim if result is some(level) { level.value() > 0 }
  claim (result?.value() else 0)
    == figure(timely(@editions, day), date) * late_weight(@editions, day, @editions.size)

  proof late_marks_scale(@editions, date, day)
  at = try @source(date, day)
  @weights[at].mul_int(@editions[at].levels[date].units)
}

fn History.source(self, date: Date, day: Date) -> Size? {
  claim (result else -1) == source_by(@editions, date, day)

  prove every at: Size {
    if at == source_by(@editions, date, day) { (@listings.get(date) else []).has(at) }
  }

  positions = try @listings.get(date)
  var latest: Size? = none
  for n, at in positions {
    invariant if latest is some(other) {
      positions.has(other) and @editions[other].published <= day
    }

    invariant if positions[..n].any(each => each == source_by(@editions, date, day)) {
      (latest else -1) == source_by(@editions, date, day)
    }

    published = @editions[at].published
    if published > day { continue }
    if latest is some(other) and (published, at) < (@editions[other].published, other) { continue }
    latest = at
  }

  latest
}

// Returns the day on which a date's figure first came out.
pub fn History.first_release(self, date: Date) -> Date? {
  claim if result is some(first) {
    any edition in @editions { edition.published == first }
  }

  claim every day: Date {
    (result is some(first) and first <= day) == (figure(timely(@editions, day), date) > 0)
  }

  positions = try @listings.get(date)
  @editions[try positions.min_by(at => @editions[at].published)].published
}

// What the marks that came after `day`, among the first `count` editions, multiply its levels by.
pub spec fn late_weight(editions: [Edition], day: Date, count: Int) -> Int {
  claim result > 0

  if not 0 < count <= editions.size { return 1 }
  marked = editions[count - 1]
  late_weight(editions, day, count - 1) * if marked.published > day { marked.to() } else { 1 }
}

// The position of the latest edition that lists a date and was published by `day`, or -1.
spec fn source_by(editions: [Edition], date: Date, day: Date) -> Int {
  claim -1 <= result < editions.size
  claim if result >= 0 {
    editions[result].levels.has(date) and editions[result].published <= day
  }

  claim every at, edition in editions {
    if edition.levels.has(date) and edition.published <= day {
      result >= 0
        and edition.published <= editions[result].published
        and (edition.published < editions[result].published or at <= result)
    }
  }

  last = editions.last() else return -1
  before = source_by(editions[..editions.size - 1], date, day)
  is_later = before < 0 or editions[before].published <= last.published
  if last.levels.has(date) and last.published <= day and is_later {
    editions.size - 1
  } else {
    before
  }
}

// How many of the editions before the one at `at` were published by `day`.
spec fn place(editions: [Edition], day: Date, at: Int) -> Int {
  if 0 <= at <= editions.size { timely(editions[..at], day).size } else { -1 }
}

// Leaving the later editions in only multiplies each of a day's figures by the same number.
proof fn late_marks_scale(editions: [Edition], date: Date, day: Date) {
  spec at = source_by(editions, date, day)
  claim figure(timely(editions, day), date) * late_weight(editions, day, editions.size)
    == if at < 0 {
      0
    } else {
      editions[at].level_on(date) * weight(editions, at, editions.size)
    }

  same_source(editions, date, day)
  if at >= 0 {
    keeps_its_place(editions, day, at)
    same_weight(editions, day, at, editions.size)
  }
}

proof fn keeps_its_place(editions: [Edition], day: Date, at: Int) {
  require 0 <= at < editions.size, editions[at].published <= day
  claim place(editions, day, at + 1) == place(editions, day, at) + 1
  claim 0 <= place(editions, day, at) < timely(editions, day).size
  claim identical(timely(editions, day)[place(editions, day, at)], editions[at])
}

proof fn same_source(editions: [Edition], date: Date, day: Date) {
  claim source(timely(editions, day), date) == place(editions, day, source_by(editions, date, day))

  last = editions.last() else return
  spec rest = editions[..editions.size - 1]
  same_source(rest, date, day)
  spec before = source_by(rest, date, day)
  if before >= 0 {
    keeps_its_place(rest, day, before)
    prove identical(rest[..before], editions[..before])
  }

  if last.published <= day {
    prove identical(timely(editions, day), timely(rest, day) + [last])
    prove identical(timely(editions, day)[..timely(editions, day).size - 1], timely(rest, day))
  } else {
    prove identical(timely(editions, day), timely(rest, day))
  }
}

proof fn same_weight(editions: [Edition], day: Date, at: Int, count: Int) {
  require 0 <= at < editions.size, editions[at].published <= day, 0 <= count <= editions.size
  claim weight(editions, at, count)
    == weight(timely(editions, day), place(editions, day, at), place(editions, day, count))
      * late_weight(editions, day, count)

  if count == 0 { return }
  last = count - 1
  same_weight(editions, day, at, last)
  keeps_its_place(editions, day, at)
  if editions[last].published <= day {
    keeps_its_place(editions, day, last)
    if at < last {
      timely_grows(editions, day, at + 1, last)
    } else {
      timely_grows(editions, day, last, at)
    }
  }
}

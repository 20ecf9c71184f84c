// What an index's editions said about any one date, as of any day.
import big { Integer }
import time { Date }
import ./editions { Edition, weights_of }

// `listings` has, for each date, the positions of the editions that list it. So a reset can look up
// the few figures that it averages, and needn't go through every edition.
pub type History { editions: [Edition], weights: List<Integer>, listings: Map<Date, List<Size>> }

pub fn History.of(editions: [Edition]) -> History {
  var listings = Map<Date, List<Size>>()
  for at, edition in editions {
    for date, _ in edition.levels { listings.get_or_insert(date, []).push(at) }
  }

  History { editions, weights: weights_of(editions), listings }
}

// Returns a date's level from the latest edition that lists it and was published by `day`. The
// levels for one day are all on one scale, since a later new base multiplies them all alike.
pub fn History.level(self, date: Date, day: Date) -> Integer? {
  at = try @source(date, day)
  @weights[at].mul_int(@editions[at].levels[date].units)
}

fn History.source(self, date: Date, day: Date) -> Size? {
  var latest: Size? = none
  for at in try @listings.get(date) {
    published = @editions[at].published
    if published > day { continue }
    if latest is some(other) and (published, at) < (@editions[other].published, other) { continue }
    latest = at
  }

  latest
}

// Returns the first day after `day` on which an edition was published.
pub fn History.next_edition(self, day: Date) -> Date? {
  @editions.map(edition => edition.published).filter(published => published > day).min()
}

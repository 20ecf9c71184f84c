// Trims each edition to the figures that it adds or revises. A publisher may list its whole series
// every day, and each contract would otherwise go through all of those listings.
import time { Date }
import ./amounts { Level }
import ./editions { Edition, Indexes }

pub fn trim(indexes: Indexes) -> Indexes {
  var trimmed = Indexes()
  for name, editions in indexes { trimmed[name] = trim_editions(editions) }

  trimmed
}

fn trim_editions(editions: [Edition]) -> List<Edition> {
  var trimmed = editions.map(edition => Edition { ..edition, levels: Map() })
  var standing = Map<Date, Level>()
  for at in publication_order(editions) {
    // On a new base, the same number is another figure.
    if editions[at].rebased is not none { standing = Map() }
    trimmed[at].levels = revise(edit standing, editions[at].levels)
  }

  trimmed
}

// Returns the editions' positions, from the earliest to the latest.
fn publication_order(editions: [Edition]) -> List<Int> {
  List.filled_by(editions.size, at => at).sorted_by(at => editions[at].published)
}

// Puts `levels` in `standing`, and returns those that weren't there already.
fn revise(edit standing: Map<Date, Level>, levels: Map<Date, Level>) -> Map<Date, Level> {
  var changed = Map<Date, Level>()
  for date, level in levels {
    if standing.get(date) == level { continue }
    standing[date] = level
    changed[date] = level
  }

  changed
}

// Trims each edition to the figures that it adds or revises. A publisher may list its whole series
// every day, and each contract would otherwise go through all of those listings.
part specs/trimming, lemmas/trimming

import time { Date, epoch_day }
import ./amounts { Level }
import ./editions { Edition, Indexes, figure, source, timely, weight }

pub fn trim(indexes: Indexes) -> Indexes {
  claim are_trimmed(indexes, result)

  var trimmed = Indexes()
  for name, editions in indexes {
    invariant every other: Text {
      trimmed.has(other) == (indexes.has(other) and not _rest.has(other))
    }

    invariant every other, each in trimmed { is_trimmed(indexes.get(other) else [], each) }

    trimmed[name] = trim_editions(editions)
  }

  trimmed
}

fn trim_editions(editions: [Edition]) -> List<Edition> {
  claim is_trimmed(editions, result)

  order = publication_order(editions)
  var trimmed = editions.map(edition => Edition { ..edition, levels: Map() })
  var standing = Map<Date, Level>()
  for n, at in order {
    invariant every done in 0..n {
      has_just_changes(editions, order[done], trimmed[order[done]].levels)
    }

    invariant every date: Date {
      standing.get(date) == standing_level(editions, order, n, date)
    }

    // On a new base, the same number is another figure.
    if editions[at].rebased is not none { standing = Map() }
    prove every date, level in editions[at].levels {
      is_repeat(editions, date, at) == (standing.get(date) == level)
    } by {
      what_stands_is_a_repeat(editions, order, n, date, level)
    }

    trimmed[at].levels = revise(edit standing, editions[at].levels)
  }

  trimmed
}

// Returns the editions' positions, from the earliest to the latest.
fn publication_order(editions: [Edition]) -> List<Int> {
  claim is_order(editions, result)

  List.filled_by(editions.size, at => at).sorted_by(at => editions[at].published)
}

// Puts `levels` in `standing`, and returns those that weren't there already.
fn revise(edit standing: Map<Date, Level>, levels: Map<Date, Level>) -> Map<Date, Level> {
  claim every date: Date {
    standing.get(date) == (levels.get(date) else (old standing).get(date))
  }

  claim result.entry_list()
    == levels.entry_list().filter(entry => (old standing).get(entry.key) != entry.value)

  var changed = Map<Date, Level>()
  for date, level in levels {
    spec done = levels.entry_list()[..levels.size - _rest.size()]

    invariant changed.entry_list()
      == done.filter(entry => (old standing).get(entry.key) != entry.value)
    invariant every other, _ in changed { not _rest.has(other) }
    invariant every other: Date {
      standing.get(other)
        == if _rest.has(other) {
          (old standing).get(other)
        } else {
          levels.get(other) else (old standing).get(other)
        }
    }

    if standing.get(date) == level { continue }
    standing[date] = level
    changed[date] = level
  }

  changed
}

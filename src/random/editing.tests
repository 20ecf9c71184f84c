// Ways to rewrite an index's editions, for the tests in this folder.
import time { Date }
import ../amounts { Level, Points }
import ../editions { BaseChange, Edition }

pub fn rescaled(take edition: Edition, factor: u32) -> Edition {
  for date in edition.levels.keys() { edition.levels[date] *= Int(factor) + 1 }
  edition
}

// Multiplies the levels by `to` from the edition at `first` on, and by `from` before it. That's a
// move by `to / from`, and a rescaling by `from` that keeps the levels whole.
pub fn moved_to_a_new_base(
  take editions: List<Edition>,
  first: Int,
  from: u16,
  to: u16,
) -> List<Edition> {
  start = (editions[first].published, first)
  for at, edit edition in editions {
    edition = rescaled(edition, if (edition.published, at) < start { from } else { to })
  }

  mark = editions[first].rebased else BaseChange { from: 1, to: 1 }
  editions[first].rebased = BaseChange {
    from: mark.from * (Int(from) + 1),
    to: mark.to * (Int(to) + 1),
  }

  editions
}

// Has each edition also list every earlier figure. At a new base, those are converted or left as
// they were written. The levels are first rescaled, so that converting them is exact.
pub fn listed_whole(take editions: List<Edition>, converts: Bool) -> List<Edition> {
  for mark in editions.filter_map(edition => edition.rebased) {
    for edit edition in editions { edition = rescaled(edition, u32(mark.from.units - 1)) }
  }

  var standing = Map<Date, Level>()
  for at in List.filled_by(editions.size, at => at).sorted_by(at => editions[at].published) {
    if converts and editions[at].rebased is some(mark) {
      for date in standing.keys() {
        standing[date] = Points.units(standing[date].units / mark.from.units * mark.to.units)
      }
    }

    for date, level in editions[at].levels { standing[date] = level }
    editions[at].levels = standing
  }

  editions
}

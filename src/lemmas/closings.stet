// Shows that src/closings.stet meets its specs.
part of contracts

// What the marks that came after `day` multiply that day's linked levels by.
spec fn late_scale(editions: [List<Edition>], day: Date, links: Int) -> Int {
  claim result > 0

  if not 0 <= links < editions.size { return 1 }
  late_scale(editions, day, links - 1) * late_weight(editions[links], day, editions[links].size)
}

proof fn one_more_link(
  contract: Contract,
  editions: [List<Edition>],
  day: Date,
  at: Int,
  date: Date,
) {
  require 0 <= at < contract.replacements.size < editions.size

  spec seen = as_of(editions, day)
  spec overlap = contract.replacements[at].overlap
  spec next = editions[at + 1]
  claim contract.level(seen, at + 1, date) * late_scale(editions, day, at + 1)
    == (figure_at(seen, at + 1, max(date, overlap)) * late_weight(next, day, next.size))
      * (contract.level(seen, at, min(date, overlap)) * late_scale(editions, day, at))
}

// What can be averaged on `day` can be on `other`, if that's later or nothing came out in between.
proof fn figures_stay(contract: Contract, editions: [List<Edition>], day: Date, other: Date) {
  require every each in editions {
    every edition in each {
      if edition.published <= day { edition.published <= other }
    }
  }

  claim every fixing: Fixing {
    if contract.can_average(as_of(editions, day), fixing) {
      contract.can_average(as_of(editions, other), fixing)
    }
  }

  more_figures_do_no_harm(contract, as_of(editions, day), as_of(editions, other))
}

// The next reset only has to wait for the last one, and for its own two averages.
proof fn it_closes_then(
  contract: Contract,
  editions: [List<Edition>],
  fixings: [Fixing],
  path: [Reset],
  earliest: Date,
  day: Date,
) {
  require 0 < path.size < fixings.size, contract.begins_path(editions, fixings, path)

  spec at = path.size
  spec opening = fixings[0]
  spec last = path[at - 1]

  require contract.close_after is not none, fixings[at - 1].date < fixings[at].date
  require every other: Date {
    (other >= earliest)
      == (contract.is_due(fixings[at].date, other) and other >= (last.closes else other))
  }

  require earliest <= day <= max(earliest, contract.cutoff)
  require contract.can_compare(as_of(editions, day), opening, fixings[at])
  require every other: Date {
    if earliest <= other < day {
      not contract.can_compare(as_of(editions, other), opening, fixings[at])
    }
  }

  claim contract.is_closing_day(editions, fixings, at, day)

  if at > 1 {
    prove last.closes is some(closed) and contract.is_closing_day(editions, fixings, at - 1, closed)
    if last.closes is some(closed) { figures_stay(contract, editions, closed, day) }
  }

  prove every other: Date {
    if other < day and contract.is_due(fixings[at].date, other) {
      not contract.is_ready(editions, fixings, at, other)
    }
  }
}

proof fn all_is_out_by_the_cutoff(contract: Contract, editions: [List<Edition>]) {
  require contract.are_timely(editions)
  claim identical(as_of(editions, contract.cutoff), editions)
}

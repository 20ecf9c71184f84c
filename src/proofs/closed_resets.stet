// Proves that what has closed stays as it was, and that resets close in order.
import time { Date }
import ../contracts { Anchor, Contract, Repriced, anchor_at, as_of }
import ../deliveries { Correction }
import ../editions { Edition, Indexes, timely_twice }
import ../lemmas/figures { the_earlier_day_decides }
import ../lemmas/kept_ratios { begin_alike, same_prefix }
import ../lemmas/proportions { no_change_scales_by_one, ratio_is_kept }
import ../prices { Reset }
import ../schedule { Fixing, Period, every_reset_has_a_fixing, fixings_are_in_order }
import ../series { Fraction, Series }
import ../specs/changes { Change }
import ./late_editions { agree_up_to }

// A contract and its indexes, as they're entered for one statement.
pub spec data Entry { contract: Contract, indexes: Indexes }

// Whether the entries differ only in their deliveries, and in editions published after `today`.
pub spec fn differ_after(today: Date, first: Entry, next: Entry) -> Bool {
  has_same_terms(first.contract, next.contract) and agree_up_to(today, first.indexes, next.indexes)
}

spec fn has_same_terms(first: Contract, next: Contract) -> Bool {
  identical(next, Contract { ..first, deliveries: next.deliveries })
}

spec fn has_closed(closes: Date?, today: Date) -> Bool { closes is some(day) and day <= today }

// A reset that has closed keeps its price and its closing day, and so does each of its deliveries.
pub proof fn what_has_closed_is_final(today: Date, first: Entry, next: Entry) {
  require differ_after(today, first, next)
  claim if first.contract.reprice(first.indexes) returns a
      and next.contract.reprice(next.indexes) returns b {
    keeps_closed_resets(today, a.path, b.path) and keeps_closed_charges(today, a, b)
  }

  if first.contract.reprice(first.indexes) returns a
      and next.contract.reprice(next.indexes) returns b {
    spec change = Change {
      contract: first.contract,
      before: first.contract.known(first.indexes),
      after: next.contract.known(next.indexes),
    }

    prove every day: Date {
      if day <= today and day <= first.contract.cutoff { change.on(day).scales_indexes() }
    } by {
      same_editions(today, first, next, day)
      no_change_scales_by_one(change.on(day))
    }

    prove every a_fixings: List<Fixing>, a_series: Series, b_fixings: List<Fixing>, b_series: Series {
      if first.contract.is_path_on(change.before, a_fixings, a_series, a.path)
          and next.contract.is_path_on(change.after, b_fixings, b_series, b.path) {
        keeps_closed_resets(today, a.path, b.path) and keeps_closed_charges(today, a, b)
      }
    } by {
      same_closed_resets(today, change, next.contract, a_fixings, b_fixings, a.path, b.path)
      same_closed_charges(today, first.contract, next.contract, a_fixings, b_fixings, a, b)
    }
  }
}

// A path ends at its last delivery, so `b` is shorter if deliveries were taken out.
spec fn keeps_closed_resets(today: Date, a: [Reset], b: [Reset]) -> Bool {
  every at, reset in a {
    if has_closed(reset.closes, today) and at < b.size { b[at] == reset }
  }
}

spec fn keeps_closed_charges(today: Date, a: Repriced, b: Repriced) -> Bool {
  every before in a.corrections {
    every after in b.corrections { keeps_closed_charge(today, before, after) }
  }
}

spec fn keeps_closed_charge(today: Date, before: Correction, after: Correction) -> Bool {
  if has_closed(before.closes, today) and after.date == before.date {
    after.price == before.price
      and after.closes == before.closes
      and if after.quantity == before.quantity { after.corrected == before.corrected }
  }
}

// With `close_after`, each reset but the opening closes by the cutoff, and none before an earlier
// one.
pub proof fn resets_close_in_order(contract: Contract, indexes: Indexes) {
  claim if contract.reprice(indexes) returns repriced { closes_in_order(contract, repriced.path) }

  if contract.reprice(indexes) returns repriced {
    prove every fixings: List<Fixing>, series: Series {
      if contract.is_path_on(contract.known(indexes), fixings, series, repriced.path) {
        closes_in_order(contract, repriced.path)
      }
    } by {
      path_closes_in_order(contract, contract.known(indexes), fixings, repriced.path)
    }
  }
}

spec fn closes_in_order(contract: Contract, path: [Reset]) -> Bool {
  every at, reset in path {
    (reset.closes is none) == (at == 0 or contract.close_after is none)
      and if reset.closes is some(day) {
        day <= contract.cutoff and every earlier in 1..at { has_closed(path[earlier].closes, day) }
      }
  }
}

proof fn path_closes_in_order(
  contract: Contract,
  editions: [List<Edition>],
  fixings: [Fixing],
  path: [Reset],
) {
  require contract.are_fixings(fixings), contract.begins_path(editions, fixings, path)
  claim closes_in_order(contract, path)

  fixings_are_in_order(
    contract.formula.schedule,
    contract.formula.start,
    contract.last_day(),
    fixings,
  )
  prove every at, reset in path {
    match reset.closes {
      none => at == 0 or contract.close_after is none
      some(day) => contract.is_closing_day(editions, fixings, at, day)
    }
  }

  // An earlier reset was due and ready by then too.
  prove every at, reset in path {
    every earlier in 1..at {
      if reset.closes is some(day) {
        contract.is_due(fixings[earlier].date, day)
          and contract.is_ready(editions, fixings, earlier, day)
      }
    }
  }
}

proof fn same_editions(today: Date, first: Entry, next: Entry, day: Date) {
  spec contract = first.contract

  require differ_after(today, first, next), day <= today, day <= contract.cutoff
  require contract.has_indexes(first.indexes), next.contract.has_indexes(next.indexes)

  claim identical(
    as_of(contract.known(first.indexes), day),
    as_of(next.contract.known(next.indexes), day),
  )

  // Each side has just the editions up to `day`, and those are among the ones up to `today`.
  the_earlier_day_decides(contract, first.indexes, day)
  the_earlier_day_decides(next.contract, next.indexes, day)
  prove every link in 0..=contract.replacements.size {
    identical(
      contract.known_by(first.indexes, day)[link],
      next.contract.known_by(next.indexes, day)[link],
    )
  } by {
    timely_twice(first.indexes.get(contract.index_at(link)) else [], today, day)
    timely_twice(next.indexes.get(contract.index_at(link)) else [], today, day)
  }
}

proof fn same_closed_resets(
  today: Date,
  change: Change,
  next: Contract,
  a_fixings: [Fixing],
  b_fixings: [Fixing],
  a: [Reset],
  b: [Reset],
) {
  spec contract = change.contract

  require has_same_terms(contract, next), change.is_proportional_until(min(today, contract.cutoff))
  require contract.are_fixings(a_fixings), contract.begins_path(change.before, a_fixings, a)
  require next.are_fixings(b_fixings), next.begins_path(change.after, b_fixings, b)

  claim keeps_closed_resets(today, a, b)

  path_closes_in_order(contract, change.before, a_fixings, a)
  if contract.close_after is none { return }
  prove every at in 1..b.size {
    contract.is_reset(
      change.after,
      b_fixings,
      at,
      anchor_at(b, next.formula.anchor(b, at)),
      b[at - 1],
      b[at],
    )
  } by {
    deliveries_move_no_reset(
      contract,
      next,
      change.after,
      b_fixings,
      at,
      anchor_at(b, next.formula.anchor(b, at)),
    )
  }

  prove contract.begins_path(change.after, b_fixings, b)
  prove every at, reset in a {
    if has_closed(reset.closes, today) and at < b.size { b[at] == reset }
  } by {
    prove begin_alike(a_fixings, b_fixings, at + 1)
    prove every earlier in 0..at + 1 {
      change.keeps_ratio(a_fixings, b_fixings, earlier, a[earlier].closes)
    } by {
      ratio_is_kept(change, a_fixings, b_fixings, earlier, a[earlier].closes)
    }

    same_prefix(change, a_fixings, b_fixings, a, b, at + 1)
  }
}

// With `close_after`, nothing about a reset depends on how far the path goes.
proof fn deliveries_move_no_reset(
  first: Contract,
  next: Contract,
  editions: [List<Edition>],
  fixings: [Fixing],
  at: Int,
  anchor: Anchor,
) {
  require has_same_terms(first, next), first.close_after is not none
  claim every last: Reset, reset: Reset {
    if next.is_reset(editions, fixings, at, anchor, last, reset) {
      first.is_reset(editions, fixings, at, anchor, last, reset)
    }
  }

  deliveries_move_no_ratio(first, next, editions, fixings, at)
  deliveries_move_no_ratio(first, next, editions, fixings, anchor.at)
}

proof fn deliveries_move_no_ratio(
  first: Contract,
  next: Contract,
  editions: [List<Edition>],
  fixings: [Fixing],
  at: Int,
) {
  require has_same_terms(first, next), first.close_after is not none
  claim every closes: Date?, ratio: Fraction {
    if next.is_ratio(editions, fixings, at, closes, ratio) {
      first.is_ratio(editions, fixings, at, closes, ratio)
    }
  }

  prove every day: Date, links: Int, date: Date {
    first.level(as_of(editions, day), links, date) == next.level(as_of(editions, day), links, date)
  } by {
    same_level(first, next, as_of(editions, day), links, date)
  }

  prove every day: Date, fixing: Fixing {
    first.can_average(as_of(editions, day), fixing)
      == next.can_average(as_of(editions, day), fixing)
  } by {
    same_needs(first, next, as_of(editions, day), fixing)
  }

  prove every day: Date {
    first.is_closing_day(editions, fixings, at, day)
      == next.is_closing_day(editions, fixings, at, day)
  }

  prove every closes: Date?, series: Series {
    if next.is_source(editions, fixings, at, closes, series) {
      first.is_source(editions, fixings, at, closes, series)
    }
  }
}

proof fn same_level(
  first: Contract,
  next: Contract,
  seen: [List<Edition>],
  links: Int,
  date: Date,
) {
  require has_same_terms(first, next)
  claim first.level(seen, links, date) == next.level(seen, links, date)

  if not 1 <= links <= first.replacements.size { return }
  same_level(first, next, seen, links - 1, date)
  same_level(first, next, seen, links - 1, first.replacements[links - 1].overlap)
}

proof fn same_needs(first: Contract, next: Contract, seen: [List<Edition>], fixing: Fixing) {
  require has_same_terms(first, next)
  claim first.can_average(seen, fixing) == next.can_average(seen, fixing)

  prove every period: Period { first.is_blank(seen, period) == next.is_blank(seen, period) }
}

proof fn same_closed_charges(
  today: Date,
  first: Contract,
  next: Contract,
  a_fixings: [Fixing],
  b_fixings: [Fixing],
  a: Repriced,
  b: Repriced,
) {
  require has_same_terms(first, next), keeps_closed_resets(today, a.path, b.path)
  require first.are_fixings(a_fixings), first.is_repriced_by(a), is_on(a_fixings, a.path)
  require next.are_fixings(b_fixings), next.is_repriced_by(b), is_on(b_fixings, b.path)
  claim keeps_closed_charges(today, a, b)

  prove every at, before in a.corrections {
    every other, after in b.corrections { keeps_closed_charge(today, before, after) }
  } by {
    prove first.deliveries[at].is_corrected_by(before, a.path)
    prove next.deliveries[other].is_corrected_by(after, b.path)
    if after.date == before.date {
      prove every n in 0..a.path.size {
        every m in 0..b.path.size {
          if prices(a_fixings, n, before.date) and prices(b_fixings, m, before.date) { n == m }
        }
      } by {
        same_reset_in_force(first, next, a_fixings, b_fixings, n, m, before.date)
      }

      prove if has_closed(before.closes, today) {
        after.price == before.price and after.closes == before.closes
      }
    }
  }
}

spec fn is_on(fixings: [Fixing], path: [Reset]) -> Bool {
  path.size == fixings.size and every at, reset in path { reset.date == fixings[at].date }
}

// Whether the fixing at `at` is the last one on or before `date`.
spec fn prices(fixings: [Fixing], at: Int, date: Date) -> Bool {
  0 <= at < fixings.size
    and fixings[at].date <= date
    and (at + 1 == fixings.size or date < fixings[at + 1].date)
}

proof fn same_reset_in_force(
  first: Contract,
  next: Contract,
  a: [Fixing],
  b: [Fixing],
  n: Int,
  m: Int,
  date: Date,
) {
  require has_same_terms(first, next), first.are_fixings(a), next.are_fixings(b)
  require date <= first.last_day(), date <= next.last_day()
  require prices(a, n, date), prices(b, m, date)
  claim n == m

  spec formula = first.formula
  fixings_are_in_order(formula.schedule, formula.start, first.last_day(), a)
  fixings_are_in_order(formula.schedule, formula.start, next.last_day(), b)
  every_reset_has_a_fixing(formula.schedule, formula.start, first.last_day(), a, m, b[m].date)
  every_reset_has_a_fixing(formula.schedule, formula.start, next.last_day(), b, n, a[n].date)
}

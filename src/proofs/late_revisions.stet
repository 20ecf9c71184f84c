// Proves that revising a figure changes no price once every reset that averages it has closed,
// unless it's in the opening average or is an overlap's.
import time { Date }
import ../../repricing { Book, reprice }
import ../contracts { Contract, figure_at }
import ../lemmas/figures { figures_decide_the_level, more_figures_do_no_harm }
import ../lemmas/fractions { rescaling_changes_no_ratio }
import ../lemmas/kept_ratios { same_prefix }
import ../prices { Reset }
import ../schedule { Fixing, fixings_are_unique }
import ../series { Fraction, Series, days_of }
import ../specs/changes { Change, change_for }
import ../specs/factors { Factor }

pub proof fn late_revisions_change_no_price(before: Book, after: Book, at: Size) {
  require identical(before.contracts, after.contracts), at < before.contracts.size

  spec change = change_for(before.contracts[at], before, after)
  claim if reprice(before) returns a
      and reprice(after) returns b
      and is_too_late(change, a.contracts[at].path) {
    a.contracts[at].path == b.contracts[at].path
  }

  if reprice(before) returns a
      and reprice(after) returns b
      and is_too_late(change, a.contracts[at].path) {
    same_path(change, a.contracts[at].path, b.contracts[at].path)
  }
}

// Whether the same dates have figures on each day, and those that are still open are unchanged.
spec fn is_too_late(change: Change, path: [Reset]) -> Bool {
  change.contract.close_after is not none
    and every day: Date { revises_only_closed(change.on(day), path, day) }
}

spec fn revises_only_closed(seen: Change, path: [Reset], day: Date) -> Bool {
  opaque

  every link in 0..=seen.contract.replacements.size {
    every date: Date {
      (figure_at(seen.before, link, date) > 0) == (figure_at(seen.after, link, date) > 0)
        and if is_open(seen.contract, path, date, day) {
          figure_at(seen.before, link, date) == figure_at(seen.after, link, date)
        }
    }
  }
}

// Whether a date is an overlap, or is averaged by the opening or by a reset that hadn't closed
// before `day`.
spec fn is_open(contract: Contract, path: [Reset], date: Date, day: Date) -> Bool {
  (any each in contract.replacements { each.overlap == date }) or any reset in path {
    reset.averaged.first <= date <= reset.averaged.last and day <= (reset.closes else day)
  }
}

proof fn same_path(change: Change, a: [Reset], b: [Reset]) {
  spec contract = change.contract

  require is_too_late(change, a),
    contract.is_path(change.before, a),
    contract.is_path(change.after, b)

  claim a == b

  spec formula = contract.formula
  prove every fixings: List<Fixing>, a_series: Series, others: List<Fixing>, b_series: Series {
    if contract.is_path_on(change.before, fixings, a_series, a)
        and contract.is_path_on(change.after, others, b_series, b) {
      a == b
    }
  } by {
    fixings_are_unique(formula.schedule, formula.start, contract.last_day(), fixings, others)
    prove every at, reset in a { reset.averaged == fixings[at].averaged }
    prove every at, reset in a { change.keeps_ratio(fixings, fixings, at, reset.closes) } by {
      same_ratio(change, fixings, a, at)
    }

    same_prefix(change, fixings, fixings, a, b, a.size)
  }
}

proof fn same_ratio(change: Change, fixings: [Fixing], path: [Reset], at: Int) {
  require is_too_late(change, path), 0 <= at < path.size, path.size == fixings.size

  spec contract = change.contract
  spec from = fixings[0].averaged
  spec to = fixings[at].averaged

  require path[0].averaged == from, path[0].closes is none, path[at].averaged == to

  claim change.keeps_ratio(fixings, fixings, at, path[at].closes)

  if at == 0 { return }

  prove every a_series: Series, a: Fraction, closes: Date?, b_series: Series, b: Fraction {
    if contract.is_source(change.before, fixings, at, path[at].closes, a_series)
        and contract.is_source(change.after, fixings, at, closes, b_series)
        and a_series.has_ratio(from, to, a)
        and b_series.has_ratio(from, to, b) {
      closes == path[at].closes and a.equals(b)
    }
  } by {
    if path[at].closes is some(day) and closes is some(other) {
      // Both have the same dates, so both are ready on the earlier of their closing days.
      spec earlier = change.on(min(day, other))
      prove revises_only_closed(earlier, path, min(day, other))
      more_figures_do_no_harm(contract, earlier.before, earlier.after)
      more_figures_do_no_harm(contract, earlier.after, earlier.before)
      prove other == day
      same_comparison(change.on(day), path, at, day, a_series, a, b_series, b)
    }
  }
}

proof fn same_comparison(
  seen: Change,
  path: [Reset],
  at: Int,
  day: Date,
  a_series: Series,
  a: Fraction,
  b_series: Series,
  b: Fraction,
) {
  require revises_only_closed(seen, path, day), 0 < at < path.size

  spec contract = seen.contract
  spec from = path[0].averaged
  spec to = path[at].averaged

  require path[0].closes is none, path[at].closes == day
  require contract.compares(seen.before, from, to, a_series), a_series.has_ratio(from, to, a)
  require contract.compares(seen.after, from, to, b_series), b_series.has_ratio(from, to, b)

  claim a.equals(b)

  spec links = contract.links_for(to.last)
  prove every date: Date {
    if from.first <= date <= from.last or to.first <= date <= to.last {
      contract.level(seen.before, links, date) == contract.level(seen.after, links, date)
    }
  } by {
    prove is_open(contract, path, date, day)
    figures_decide_the_level(contract, seen.before, seen.after, links, date)
  }

  prove every a_scale: Factor, b_scale: Factor {
    if contract.shows(seen.before, links, from, a_scale, a_series)
        and contract.shows(seen.before, links, to, a_scale, a_series)
        and contract.shows(seen.after, links, from, b_scale, b_series)
        and contract.shows(seen.after, links, to, b_scale, b_series) {
      a.equals(b)
    }
  } by {
    spec factor = b_scale.and_then(a_scale.inverse())
    prove factor.scales_days(a_series, b_series, days_of(from))
    prove factor.scales_days(a_series, b_series, days_of(to))
    rescaling_changes_no_ratio(factor, a_series, b_series, from, to, a, b)
  }
}

// Shows that a change that leaves each index's figures in proportion keeps every reset's ratio and
// closing day, and so the whole path.
import time { Date }
import ../../repricing { Book }
import ../contracts { Contract, last_averaged }
import ../prices { Reset }
import ../schedule { Fixing, Period, fixings_are_unique }
import ../series { Fraction, Series, days_of }
import ../specs/changes { Change, change_by, change_for }
import ../specs/factors { Factor }
import ./figures { keeps_figures, more_figures_do_no_harm, the_earlier_day_decides }
import ./fractions { rescaling_changes_no_ratio }
import ./kept_ratios { begin_alike, same_prefix }

pub proof fn no_change_is_proportional(change: Change) {
  require identical(change.before, change.after)
  claim change.is_proportional()

  no_change_scales_by_one(change)
}

pub proof fn no_change_scales_by_one(change: Change) {
  require identical(change.before, change.after)
  claim change.scales_indexes()

  prove every link: Int { change.scales_figures(link, Factor { times: 1, over: 1 }) }
}

pub proof fn proportion_goes_both_ways(change: Change) {
  require change.is_proportional()
  claim Change {
    contract: change.contract,
    before: change.after,
    after: change.before,
  }.is_proportional()

  scaling_goes_both_ways(change)
  prove every day: Date {
    if change.on(day).scales_indexes() { change.undone().on(day).scales_indexes() }
  }
}

// It's undone by the reciprocal of each factor.
proof fn scaling_goes_both_ways(change: Change) {
  require change.scales_indexes()

  spec back = change.undone()
  claim back.scales_indexes()

  prove every link: Int, factor: Factor {
    if change.scales_figures(link, factor) { back.scales_figures(link, factor.inverse()) }
  }
}

pub proof fn proportion_on_each_day_is_enough(contract: Contract, before: Book, after: Book) {
  require every day: Date { change_by(day, contract, before, after).scales_indexes() }
  claim change_for(contract, before, after).is_proportional()

  prove every day: Date {
    if day <= contract.cutoff { change_for(contract, before, after).on(day).scales_indexes() }
  } by {
    the_earlier_day_decides(contract, before.indexes, day)
    the_earlier_day_decides(contract, after.indexes, day)
  }
}

pub proof fn proportion_keeps_the_path(change: Change, a: [Reset], b: [Reset]) {
  require change.is_proportional()
  require change.contract.is_path(change.before, a), change.contract.is_path(change.after, b)
  claim a == b

  spec contract = change.contract
  prove every a_fixings: List<Fixing>, a_series: Series, b_fixings: List<Fixing>, b_series: Series {
    if contract.is_path_on(change.before, a_fixings, a_series, a)
        and contract.is_path_on(change.after, b_fixings, b_series, b) {
      a == b
    }
  } by {
    fixings_are_unique(
      contract.formula.schedule,
      contract.formula.start,
      contract.last_day(),
      a_fixings,
      b_fixings,
    )
    proportion_keeps_every_ratio(change, a_fixings, a)
    same_prefix(change, a_fixings, b_fixings, a, b, a.size)
  }
}

pub proof fn proportion_keeps_every_ratio(change: Change, fixings: [Fixing], path: [Reset]) {
  require change.is_proportional(), change.contract.begins_path(change.before, fixings, path)
  claim every at, reset in path { change.keeps_ratio(fixings, fixings, at, reset.closes) } by {
    ratio_is_kept(change, fixings, fixings, at, reset.closes)
  }
}

pub proof fn ratio_is_kept(
  change: Change,
  a_fixings: [Fixing],
  b_fixings: [Fixing],
  at: Int,
  closes: Date?,
) {
  spec contract = change.contract

  require at == 0 or at > 0 and change.is_proportional_for(closes),
    begin_alike(a_fixings, b_fixings, at + 1)

  claim change.keeps_ratio(a_fixings, b_fixings, at, closes)

  if at == 0 { return }
  spec from = a_fixings[0].averaged
  spec to = a_fixings[at].averaged
  prove every a_series: Series, a: Fraction, other: Date?, b_series: Series, b: Fraction {
    if contract.is_source(change.before, a_fixings, at, closes, a_series)
        and contract.is_source(change.after, b_fixings, at, other, b_series)
        and a_series.has_ratio(from, to, a)
        and b_series.has_ratio(from, to, b) {
      other == closes and a.equals(b)
    }
  } by {
    sources_are_rescaled(
      change,
      at,
      Source { fixings: a_fixings, closes, series: a_series },
      Source { fixings: b_fixings, closes: other, series: b_series },
    )
    prove every factor: Factor {
      if factor.scales_periods(a_series, b_series, from, to) { a.equals(b) }
    } by {
      rescaling_changes_no_ratio(factor, a_series, b_series, from, to, a, b)
    }
  }
}

// What one reset is priced from.
spec data Source { fixings: [Fixing], closes: Date?, series: Series }

// A reset closes on the same day, with levels that differ by a single factor.
proof fn sources_are_rescaled(change: Change, at: Int, a: Source, b: Source) {
  spec contract = change.contract

  require change.is_proportional_for(a.closes), 0 < at, begin_alike(a.fixings, b.fixings, at + 1)
  require contract.is_source(change.before, a.fixings, at, a.closes, a.series)
  require contract.is_source(change.after, b.fixings, at, b.closes, b.series)

  spec from = a.fixings[0].averaged
  spec to = a.fixings[at].averaged
  claim a.closes == b.closes
  claim any factor: Factor { factor.scales_periods(a.series, b.series, from, to) }

  if a.closes is some(day) and b.closes is some(other) {
    same_closing_day(change, a.fixings, b.fixings, at, day, other)
    comparisons_are_rescaled(change.on(day), from, to, a.series, b.series)
  } else {
    bases_are_rescaled(change, a.fixings, a.series, b.fixings, b.series)
  }
}

proof fn same_closing_day(
  change: Change,
  a_fixings: [Fixing],
  b_fixings: [Fixing],
  at: Int,
  a: Date,
  b: Date,
) {
  spec contract = change.contract

  require change.is_proportional_until(a), begin_alike(a_fixings, b_fixings, at + 1)
  require contract.is_closing_day(change.before, a_fixings, at, a)
  require contract.is_closing_day(change.after, b_fixings, at, b)

  claim a == b

  // Rescaling neither adds a figure nor takes one away, so both are ready on the earlier day.
  spec day = min(a, b)
  spec seen = change.on(day)
  scaling_keeps_each_figure(seen)
  more_figures_do_no_harm(contract, seen.before, seen.after)
  more_figures_do_no_harm(contract, seen.after, seen.before)
}

pub proof fn scaling_keeps_each_figure(change: Change) {
  require change.scales_indexes()
  claim keeps_figures(change.contract, change.before, change.after)
  claim keeps_figures(change.contract, change.after, change.before)
}

proof fn comparisons_are_rescaled(change: Change, from: Period, to: Period, a: Series, b: Series) {
  spec contract = change.contract

  require change.scales_indexes()
  require contract.compares(change.before, from, to, a),
    contract.compares(change.after, from, to, b)

  claim any factor: Factor { factor.scales_periods(a, b, from, to) }

  spec links = contract.links_for(to.last)
  levels_are_rescaled(change, links)
  prove every factor: Factor, a_scale: Factor, b_scale: Factor {
    if change.scales_levels(links, factor)
        and contract.shows(change.before, links, from, a_scale, a)
        and contract.shows(change.before, links, to, a_scale, a)
        and contract.shows(change.after, links, from, b_scale, b)
        and contract.shows(change.after, links, to, b_scale, b) {
      factor.and_then(b_scale.and_then(a_scale.inverse())).scales_periods(a, b, from, to)
    }
  } by {
    period_is_rescaled(change, links, from, factor, a_scale, a, b_scale, b)
    period_is_rescaled(change, links, to, factor, a_scale, a, b_scale, b)
  }
}

proof fn period_is_rescaled(
  change: Change,
  links: Int,
  period: Period,
  factor: Factor,
  a_scale: Factor,
  a: Series,
  b_scale: Factor,
  b: Series,
) {
  require change.scales_levels(links, factor)
  require change.contract.shows(change.before, links, period, a_scale, a)
  require change.contract.shows(change.after, links, period, b_scale, b)

  spec whole = factor.and_then(b_scale.and_then(a_scale.inverse()))
  claim whole.scales_days(a, b, days_of(period))

  prove every day in days_of(period) { whole.takes(a.on_day(day), b.on_day(day)) }
}

// The formula is given the same days, and levels that differ by a single factor.
pub proof fn bases_are_rescaled(
  change: Change,
  a_fixings: [Fixing],
  a: Series,
  b_fixings: [Fixing],
  b: Series,
) {
  require change.scales_indexes()
  require change.contract.is_basis(change.before, a_fixings, a)
  require change.contract.is_basis(change.after, b_fixings, b)
  claim a_fixings == b_fixings
  claim any factor: Factor { factor.scales_series(a, b) }

  spec formula = change.contract.formula
  fixings_are_unique(
    formula.schedule,
    formula.start,
    change.contract.last_day(),
    a_fixings,
    b_fixings,
  )
  spec links = change.contract.links_for(last_averaged(a_fixings))
  levels_are_rescaled(change, links)
}

// The linked levels are multiplied by the product of the factors.
proof fn levels_are_rescaled(change: Change, links: Int) {
  require change.scales_indexes(), 0 <= links <= change.contract.replacements.size
  claim any factor: Factor { change.scales_levels(links, factor) }

  if links == 0 {
    prove every factor: Factor {
      if change.scales_figures(0, factor) { change.scales_levels(0, factor) }
    }

    return
  }

  levels_are_rescaled(change, links - 1)
  prove every so_far: Factor, next: Factor {
    if change.scales_levels(links - 1, so_far) and change.scales_figures(links, next) {
      change.scales_levels(links, so_far.and_then(next))
    }
  }
}

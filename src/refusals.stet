// Proves that a contract that can be priced has no problem, even once its indexes are rescaled. So
// a contract is refused just when it has one. None of this code runs.
import big { is_rounded_quotient }
import time { Date }
import ./amounts { Price }
import ./contracts { Repriced, last_averaged }
import ./deliveries { Correction, Delivery }
import ./gap_limits { GapLimit }
import ./prices { Formula, Reset, has_no_long_gap, is_formula_price, names_a_long_gap }
import ./problems { Problem }
import ./rebasing {
  Factor, Rebasing, Source, bases_are_rescaled, by_factor, rebasing_keeps_the_path,
  rebasing_reaches_every_reset, same_prefix, scaling_keeps_each_figure, sources_are_rescaled,
}
import ./rescaling { Rescaling, same_formula_price, sums_scale }
import ./schedule { Fixing, fixings_are_in_order, fixings_are_unique }
import ./series { Series, days_of }

pub proof fn rebasing_brings_no_problem(change: Rebasing, repriced: Repriced, problem: Problem) {
  require change.holds()
  require change.contract.is_repriced_by(repriced),
    change.contract.is_path(change.before, repriced.path)
  claim not change.contract.has_problem(change.after, problem)

  prove every fixings: List<Fixing>, series: Series {
    if change.contract.is_path_on(change.before, fixings, series, repriced.path) {
      not change.contract.has_problem(change.after, problem)
    }
  } by {
    rule_out(change, fixings, series, repriced, problem)
  }
}

// Each problem contradicts some part of the answer that the contract already has.
proof fn rule_out(
  change: Rebasing,
  fixings: [Fixing],
  series: Series,
  repriced: Repriced,
  problem: Problem,
) {
  require change.holds(), change.contract.is_repriced_by(repriced)
  require change.contract.is_path_on(change.before, fixings, series, repriced.path)
  claim not change.contract.has_problem(change.after, problem)

  spec contract = change.contract
  spec formula = contract.formula
  spec path = repriced.path
  fixings_are_in_order(formula.schedule, formula.start, contract.last_day(), fixings)
  prove every other: List<Fixing> {
    if contract.are_fixings(other) { other == fixings }
  } by {
    fixings_are_unique(formula.schedule, formula.start, contract.last_day(), other, fixings)
  }

  prove every at, reset in path { reset.date == fixings[at].date }
  match problem {
    :no_overlap(_, _, _) => {
      scaling_keeps_each_figure(change)
      prove every link in 1..=contract.replacements.size {
        if contract.has_overlap(change.before, link) { contract.has_overlap(change.after, link) }
      }
    }
    :no_figure(_, period) => {
      prove every other: List<Fixing>, rebased: Series {
        if contract.is_basis(change.after, other, rebased) {
          not formula.is_refused_for(rebased, other, problem)
        }
      } by {
        bases_are_rescaled(change, fixings, series, other, rebased)
        prove every factor: Factor {
          if by_factor(series, rebased, factor).holds() {
            not formula.is_refused_for(rebased, fixings, problem)
          }
        } by {
          sums_scale(by_factor(series, rebased, factor), days_of(period))
        }
      }
    }
    :gap_too_long(_, _, _) => {
      prove every other: List<Fixing>, rebased: Series {
        if contract.is_basis(change.after, other, rebased) {
          not names_a_long_gap(rebased, other, contract.limits(), problem)
        }
      } by {
        bases_are_rescaled(change, fixings, series, other, rebased)
        gaps_stay_short(series, rebased, fixings, contract.limits(), problem)
      }
    }
    :price_out_of_range(_) => {
      prove every earlier: List<Reset> {
        not contract.leads_out_of_range(change.after, fixings, earlier)
      } by {
        prices_stay_in_range(change, fixings, path, earlier)
      }
    }
    :charge_too_large(_) => {
      prove every other: List<Reset> {
        if contract.is_path(change.after, other) { other == path }
      } by {
        rebasing_keeps_the_path(change, path, other)
      }

      prove every at, delivery in contract.deliveries {
        not delivery.is_refused_for(path, problem)
      } by {
        delivery_has_no_problem(delivery, path, repriced.corrections[at], problem)
      }
    }
    else => {}
  }
}

proof fn prices_stay_in_range(
  change: Rebasing,
  fixings: [Fixing],
  path: [Reset],
  earlier: [Reset],
) {
  spec contract = change.contract

  require change.holds(),
    path.size == fixings.size,
    contract.begins_path(change.before, fixings, path)

  claim not contract.leads_out_of_range(change.after, fixings, earlier)

  if not contract.leads_out_of_range(change.after, fixings, earlier) { return }
  spec at = earlier.size
  rebasing_reaches_every_reset(change, fixings, path)
  same_prefix(change, fixings, fixings, path, earlier, at)
  reset_stays_in_range(
    change,
    fixings,
    at,
    path[contract.formula.anchor(path, at)],
    path[at - 1],
    path[at],
  )
}

proof fn reset_stays_in_range(
  change: Rebasing,
  fixings: [Fixing],
  at: Int,
  anchor: Reset,
  last: Reset,
  reset: Reset,
) {
  spec contract = change.contract

  require change.holds_for(reset.closes), 0 < at < fixings.size
  require contract.is_reset(change.before, fixings, at, anchor, last, reset)

  claim not contract.is_out_of_range_at(change.after, fixings, at, anchor, last)

  spec fixing = fixings[at]
  prove every series: Series, closes: Date?, rebased: Series {
    if contract.is_source(change.before, fixings, at, anchor.averaged, reset.closes, series)
        and contract.is_source(change.after, fixings, at, anchor.averaged, closes, rebased)
        and contract.formula.is_reset(series, fixing, anchor, last, reset) {
      not contract.formula.cannot_price(rebased, fixing, anchor, last)
    }
  } by {
    sources_are_rescaled(
      change,
      at,
      anchor.averaged,
      Source { fixings, closes: reset.closes, series },
      Source { fixings, closes, series: rebased },
    )
    prove every factor: Factor {
      if by_factor(series, rebased, factor).holds_for(anchor.averaged, fixing.averaged) {
        not contract.formula.cannot_price(rebased, fixing, anchor, last)
      }
    } by {
      stays_in_range(
        by_factor(series, rebased, factor),
        contract.formula,
        fixing,
        anchor,
        last,
        reset,
      )
    }
  }
}

proof fn gaps_stay_short(
  before: Series,
  after: Series,
  fixings: [Fixing],
  limits: [GapLimit],
  problem: Problem,
) {
  require any factor: Factor { by_factor(before, after, factor).holds() }
  require has_no_long_gap(before, fixings, limits)
  claim not names_a_long_gap(after, fixings, limits, problem)

  // Rescaling neither adds a figure nor takes one away.
  prove every day: Int { (after.on_day(day) == 0) == (before.on_day(day) == 0) }
}

proof fn stays_in_range(
  scale: Rescaling,
  formula: Formula,
  fixing: Fixing,
  anchor: Reset,
  last: Reset,
  reset: Reset,
) {
  require scale.holds_for(anchor.averaged, fixing.averaged)
  require formula.is_reset(scale.before, fixing, anchor, last, reset)
  claim not formula.cannot_price(scale.after, fixing, anchor, last)

  // The formula price is the same, so it leads to the same rounded price.
  prove every price: Price {
    if is_formula_price(scale.after, fixing, anchor, price) { price == reset.formula_price }
  } by {
    same_formula_price(scale, fixing, anchor, reset.formula_price, price)
  }

  sums_scale(scale, days_of(anchor.averaged))
  sums_scale(scale, days_of(fixing.averaged))
  quotient_stays_in_range(
    Factor { times: scale.times, over: scale.over },
    reset.formula_price.units,
    anchor.price.units * scale.before.total(fixing.averaged) * scale.before.count(anchor.averaged),
    scale.before.total(anchor.averaged) * scale.before.count(fixing.averaged),
    anchor.price.units * scale.after.total(fixing.averaged) * scale.after.count(anchor.averaged),
    scale.after.total(anchor.averaged) * scale.after.count(fixing.averaged),
  )
}

proof fn quotient_stays_in_range(
  factor: Factor,
  price: Int,
  dividend: Int,
  divisor: Int,
  new_dividend: Int,
  new_divisor: Int,
) {
  require factor.takes(dividend, new_dividend), factor.takes(divisor, new_divisor)
  require 0 < price < 1 << 63, is_rounded_quotient(price, dividend, divisor, :half_up)
  claim new_divisor <= 2 * new_dividend < ((1 << 64) - 1) * new_divisor

  prove divisor <= 2 * dividend < ((1 << 64) - 1) * divisor
}

proof fn delivery_has_no_problem(
  delivery: Delivery,
  path: [Reset],
  correction: Correction,
  problem: Problem,
) {
  require delivery.is_corrected_by(correction, path)
  require every at, later in path {
    every earlier in 0..at { path[earlier].date < later.date }
  }

  claim not delivery.is_refused_for(path, problem)
}

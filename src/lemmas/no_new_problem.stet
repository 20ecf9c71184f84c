// Shows that a contract that can be priced has no problem, even after a change that leaves its
// figures in proportion.
import big { is_rounded_quotient }
import ../amounts { Price }
import ../contracts { Anchor, Repriced, anchor_at, has_single_marks }
import ../deliveries { Correction, Delivery }
import ../gap_limits { GapLimit }
import ../prices { Formula, Reset, has_no_long_gap, is_formula_price, names_a_long_gap }
import ../problems { Problem }
import ../schedule { Fixing, fixings_are_in_order, fixings_are_unique }
import ../series { Fraction, Series, days_of }
import ../specs/changes { Change }
import ../specs/factors { Factor }
import ./fractions { same_formula_price, sums_scale }
import ./kept_ratios { growth_is_kept, same_prefix }
import ./proportions {
  bases_are_rescaled, proportion_keeps_every_ratio, proportion_keeps_the_path,
  scaling_keeps_each_figure,
}

pub proof fn proportion_brings_no_problem(change: Change, repriced: Repriced, problem: Problem) {
  require change.is_proportional(), has_single_marks(change.after)
  require change.contract.is_repriced_by(repriced),
    change.contract.is_path(change.before, repriced.path)
  claim not change.contract.has_problem(change.after, problem)

  prove every fixings: List<Fixing>, series: Series {
    if change.contract.is_path_on(change.before, fixings, series, repriced.path) {
      not change.contract.has_problem(change.after, problem)
    }
  } by {
    rule_out(change, fixings, series, repriced, problem)
  }
}

// Each problem contradicts some part of the answer that the contract already has.
proof fn rule_out(
  change: Change,
  fixings: [Fixing],
  series: Series,
  repriced: Repriced,
  problem: Problem,
) {
  require change.is_proportional(),
    has_single_marks(change.after),
    change.contract.is_repriced_by(repriced)
  require change.contract.is_path_on(change.before, fixings, series, repriced.path)
  claim not change.contract.has_problem(change.after, problem)

  spec contract = change.contract
  spec formula = contract.formula
  spec path = repriced.path
  fixings_are_in_order(formula.schedule, formula.start, contract.last_day(), fixings)
  prove every other: List<Fixing> {
    if contract.are_fixings(other) { other == fixings }
  } by {
    fixings_are_unique(formula.schedule, formula.start, contract.last_day(), other, fixings)
  }

  prove every at, reset in path { reset.date == fixings[at].date }
  match problem {
    :no_overlap(_, _, _) => {
      scaling_keeps_each_figure(change)
      prove every link in 1..=contract.replacements.size {
        if contract.has_overlap(change.before, link) { contract.has_overlap(change.after, link) }
      }
    }
    :no_figure(_, period) => {
      prove every other: List<Fixing>, rescaled: Series {
        if contract.is_basis(change.after, other, rescaled) {
          not formula.is_refused_for(rescaled, other, problem)
        }
      } by {
        bases_are_rescaled(change, fixings, series, other, rescaled)
        prove every factor: Factor {
          if factor.scales_series(series, rescaled) {
            not formula.is_refused_for(rescaled, fixings, problem)
          }
        } by {
          sums_scale(factor, series, rescaled, days_of(period))
        }
      }
    }
    :gap_too_long(_, _, _) => {
      prove every other: List<Fixing>, rescaled: Series {
        if contract.is_basis(change.after, other, rescaled) {
          not names_a_long_gap(rescaled, other, contract.limits(), problem)
        }
      } by {
        bases_are_rescaled(change, fixings, series, other, rescaled)
        gaps_stay_short(series, rescaled, fixings, contract.limits(), problem)
      }
    }
    :price_out_of_range(_) => {
      prove every earlier: List<Reset> {
        not contract.leads_out_of_range(change.after, fixings, earlier)
      } by {
        prices_stay_in_range(change, fixings, path, earlier)
      }
    }
    :charge_too_large(_) => {
      prove every other: List<Reset> {
        if contract.is_path(change.after, other) { other == path }
      } by {
        proportion_keeps_the_path(change, path, other)
      }

      prove every at, delivery in contract.deliveries {
        not delivery.is_refused_for(path, problem)
      } by {
        delivery_has_no_problem(delivery, path, repriced.corrections[at], problem)
      }
    }
    else => {}
  }
}

proof fn prices_stay_in_range(change: Change, fixings: [Fixing], path: [Reset], earlier: [Reset]) {
  spec contract = change.contract

  require change.is_proportional(),
    path.size == fixings.size,
    contract.begins_path(change.before, fixings, path)

  claim not contract.leads_out_of_range(change.after, fixings, earlier)

  if not contract.leads_out_of_range(change.after, fixings, earlier) { return }
  spec at = earlier.size
  proportion_keeps_every_ratio(change, fixings, path)
  same_prefix(change, fixings, fixings, path, earlier, at)
  reset_stays_in_range(
    change,
    fixings,
    at,
    anchor_at(path, contract.formula.anchor(path, at)),
    path[at - 1],
    path[at],
  )
}

proof fn reset_stays_in_range(
  change: Change,
  fixings: [Fixing],
  at: Int,
  anchor: Anchor,
  last: Reset,
  reset: Reset,
) {
  spec contract = change.contract

  require change.keeps_ratio(fixings, fixings, at, reset.closes), 0 < at < fixings.size
  require change.keeps_ratio(fixings, fixings, anchor.at, anchor.closes)
  require contract.is_reset(change.before, fixings, at, anchor, last, reset)

  claim not contract.is_out_of_range_at(change.after, fixings, at, anchor, last)

  growth_is_kept(change, fixings, fixings, at, anchor, reset.closes)
  prove every growth: Fraction, rescaled: Fraction {
    if growth.equals(rescaled)
        and contract.formula.is_reset(fixings[at], anchor.price, growth, last, reset) {
      not contract.formula.cannot_price(anchor.price, rescaled, last)
    }
  } by {
    stays_in_range(contract.formula, anchor.price, growth, rescaled, last, reset.formula_price)
  }
}

proof fn gaps_stay_short(
  before: Series,
  after: Series,
  fixings: [Fixing],
  limits: [GapLimit],
  problem: Problem,
) {
  require any factor: Factor { factor.scales_series(before, after) }
  require has_no_long_gap(before, fixings, limits)
  claim not names_a_long_gap(after, fixings, limits, problem)

  // Rescaling neither adds a figure nor takes one away.
  prove every day: Int { (after.on_day(day) == 0) == (before.on_day(day) == 0) }
}

proof fn stays_in_range(
  formula: Formula,
  anchor: Price,
  before: Fraction,
  after: Fraction,
  last: Reset,
  formula_price: Price,
) {
  require before.equals(after), is_formula_price(anchor, before, formula_price)
  require not formula.rounds_out_of_range(last.price, formula_price)
  claim not formula.cannot_price(anchor, after, last)

  // The formula price is the same, so it leads to the same rounded price.
  prove every price: Price {
    if is_formula_price(anchor, after, price) { price == formula_price }
  } by {
    same_formula_price(anchor, before, after, formula_price, price)
  }

  quotient_stays_in_range(
    formula_price.units,
    anchor.units * before.top.value(),
    before.bottom.value(),
    anchor.units * after.top.value(),
    after.bottom.value(),
  )
}

proof fn quotient_stays_in_range(
  price: Int,
  dividend: Int,
  divisor: Int,
  new_dividend: Int,
  new_divisor: Int,
) {
  require divisor > 0, new_divisor > 0, dividend * new_divisor == new_dividend * divisor
  require 0 < price < 1 << 63, is_rounded_quotient(price, dividend, divisor, :half_up)
  claim new_divisor <= 2 * new_dividend < ((1 << 64) - 1) * new_divisor

  prove divisor <= 2 * dividend < ((1 << 64) - 1) * divisor
}

proof fn delivery_has_no_problem(
  delivery: Delivery,
  path: [Reset],
  correction: Correction,
  problem: Problem,
) {
  require delivery.is_corrected_by(correction, path)
  require every at, later in path {
    every earlier in 0..at { path[earlier].date < later.date }
  }

  claim not delivery.is_refused_for(path, problem)
}

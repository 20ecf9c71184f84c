// A formula's resets, each of which depends on the one before it.
import big
import time { Date }
import ./amounts { PerUnit, Price }
import ./gap_limits { GapLimit }
import ./problems { Problem }
import ./schedule { Fixing, Period, Schedule }
import ./series { Fraction, Series }
import ./steps { Outcome, Step, StepRules, half_up, is_multiple }

pub data Formula {
  start: Date,
  opening_price: Price,
  schedule: Schedule,
  steps: StepRules = StepRules {},

  // If true, the formula price is always worked out from the opening price, so a move that a limit
  // held back comes through later. If false, it's worked out from the last reset that wasn't held,
  // so that move is forfeited.
  carry_over: Bool = true,

  // If it's given, every price is a multiple of it, such as 0.01 for whole cents.
  round_to: Price? = none,
}

// `price` applies from `date` until the next reset. `formula_price` is what the index alone gives.
pub data Reset {
  date: Date,
  averaged: Period,
  formula_price: Price,
  price: Price,
  outcome: Outcome,

  // The last day on which an edition counts for it, if its contract has a `close_after`. The
  // opening price has none.
  closes: Date? = none,
}

// Returns why the series can't be averaged for this fixing, or none if it can.
internal fn Formula.shortfall(
  self,
  series: Series,
  fixing: Fixing,
  limits: [GapLimit],
) -> Problem? {
  claim if result is none {
    @has_figures(series, [fixing]) and has_no_long_gap(series, [fixing], limits)
  }

  claim if result is some(problem) {
    @is_refused_for(series, [fixing], problem)
      or names_a_long_gap(series, [fixing], limits, problem)
  }

  // Leaving a whole week or month out would pass a guess off as the contract's price.
  periods = @schedule.averaged_periods(fixing.date) else return Problem.before_year_zero
  if periods.first_where(period => series.average(period) is none) is some(gap) {
    return Problem.no_figure(reset: fixing.date, period: gap)
  }

  for limit in limits {
    if limit.first_breach(series, fixing.averaged) is some(gap) {
      return Problem.gap_too_long(index: limit.index, reset: fixing.date, gap)
    }
  }

  none
}

internal fn Formula.opening(self, fixing: Fixing) -> Reset {
  price = @opening_price
  Reset {
    date: fixing.date,
    averaged: fixing.averaged,
    formula_price: price,
    price,
    outcome: :opening,
  }
}

// `growth` is this reset's ratio over its anchor's.
internal fn Formula.reset(
  self,
  fixing: Fixing,
  anchor: Price,
  growth: Fraction,
  last: Reset,
) -> Reset {
  claim if succeeds {
    @is_reset(fixing, anchor, growth, last, result) and result.closes is none
  }

  claim if succeeds and is_multiple(last.price, @round_to) { @may_follow(last, result) }
  claim if fails problem {
    problem == :price_out_of_range(fixing.date) and @cannot_price(anchor, growth, last)
  }

  averaged = fixing.averaged
  moved = growth.times(anchor.units) else fail Problem.price_out_of_range(fixing.date)
  formula_price = Price.of(PerUnit.units(moved)) else fail Problem.price_out_of_range(fixing.date)
  step = @step(last.price, formula_price) else fail Problem.price_out_of_range(fixing.date)
  Reset { date: fixing.date, averaged, formula_price, price: step.price, outcome: step.outcome }
}

// Returns none if rounding takes the price out of range.
internal fn Formula.step(self, last: Price, formula_price: Price) -> Step? {
  claim (result is none) == @rounds_out_of_range(last, formula_price)
  claim if result is some(next) { @is_step(last, formula_price, next) }

  // Rounding never breaks a limit, moves a held price, or moves a price against the formula.
  claim if result is some(next) and is_multiple(last, @round_to) {
    is_multiple(next.price, @round_to)
      and @steps.allows(last.units, next.price.units)
      and (next.outcome is :held) == @steps.is_too_small(last.units, formula_price.units)
      and (if next.outcome is :held { next.price == last })
      and (if formula_price >= last { next.price >= last })
      and (if formula_price <= last { next.price <= last })
  }

  step = @steps.step(last, formula_price)
  if @round_to is some(round_to) { @steps.round(last, step, round_to) } else { step }
}

internal fn Formula.is_rounded(self, price: Price) -> Bool {
  claim result == is_multiple(price, @round_to)

  if @round_to is some(round_to) { price.units % round_to.units == 0 } else { true }
}

internal spec fn Formula.may_follow(self, last: Reset, next: Reset) -> Bool {
  @steps.allows(last.price.units, next.price.units) and is_multiple(next.price, @round_to)
}

internal spec fn Formula.has_rounded_prices(self, path: [Reset]) -> Bool {
  every reset in path { is_multiple(reset.price, @round_to) }
}

internal spec fn Formula.keeps_limits(self, path: [Reset]) -> Bool {
  every at in 1..path.size {
    @steps.allows(path[at - 1].price.units, path[at].price.units)
  }
}

internal spec fn Formula.is_opening(self, fixing: Fixing, reset: Reset) -> Bool {
  reset.date == fixing.date
    and reset.averaged == fixing.averaged
    and reset.formula_price == @opening_price
    and reset.price == @opening_price
    and reset.outcome is :opening
    and reset.closes is none
}

// The position of the reset from which the one at `at` measures the index's move.
internal spec fn Formula.anchor(self, path: [Reset], at: Int) -> Int {
  claim 0 <= result < max(at, 1)

  if @carry_over or not 1 <= at <= path.size { return 0 }
  if path[at - 1].outcome is :held { @anchor(path, at - 1) } else { at - 1 }
}

internal spec fn Formula.is_reset(
  self,
  fixing: Fixing,
  anchor: Price,
  growth: Fraction,
  last: Reset,
  reset: Reset,
) -> Bool {
  step = Step { price: reset.price, outcome: reset.outcome }
  reset.date == fixing.date
    and reset.averaged == fixing.averaged
    and is_formula_price(anchor, growth, reset.formula_price)
    and @is_step(last.price, reset.formula_price, step)
}

internal spec fn Formula.is_step(self, last: Price, formula_price: Price, step: Step) -> Bool {
  unrounded = @steps.step(last, formula_price)
  round_to = @round_to else return step == unrounded
  @steps.is_rounding(last, unrounded, round_to, step)
    and not @rounds_out_of_range(last, formula_price)
}

pub spec fn is_formula_price(anchor: Price, growth: Fraction, price: Price) -> Bool {
  big.is_rounded_quotient(
    price.units,
    anchor.units * growth.top.value(),
    growth.bottom.value(),
    :half_up,
  )
}

// Whether there's a figure for each week or month that these fixings average.
internal spec fn Formula.has_figures(self, series: Series, fixings: [Fixing]) -> Bool {
  every fixing in fixings {
    every period: Period {
      if @schedule.needs_figure(fixing.date, period) { series.count(period) > 0 }
    }
  }
}

pub spec fn has_no_long_gap(series: Series, fixings: [Fixing], limits: [GapLimit]) -> Bool {
  every fixing in fixings {
    every limit in limits {
      every gap: Period { not limit.is_breach(series, fixing.averaged, gap) }
    }
  }
}

pub spec fn names_a_long_gap(
  series: Series,
  fixings: [Fixing],
  limits: [GapLimit],
  problem: Problem,
) -> Bool {
  problem is :gap_too_long(index, reset, gap) and any fixing in fixings {
    fixing.date == reset and any limit in limits {
      limit.index == index and limit.is_whole_breach(series, fixing.averaged, gap)
    }
  }
}

// Whether `problem` really does stop one of these fixings from being averaged.
internal spec fn Formula.is_refused_for(
  self,
  series: Series,
  fixings: [Fixing],
  problem: Problem,
) -> Bool {
  match problem {
    :before_year_zero => any fixing in fixings { @schedule.reaches_before_year_zero(fixing.date) }
    :no_figure(reset, period) => (any fixing in fixings { fixing.date == reset })
      and @schedule.needs_figure(reset, period)
      and series.count(period) == 0
    else => false
  }
}

// Whether the formula price is out of range, or the price that it leads to is once it's rounded.
internal spec fn Formula.cannot_price(self, anchor: Price, growth: Fraction, last: Reset) -> Bool {
  is_out_of_range(anchor, growth) or any formula_price: Price {
    is_formula_price(anchor, growth, formula_price)
      and @rounds_out_of_range(last.price, formula_price)
  }
}

internal spec fn Formula.rounds_out_of_range(self, last: Price, formula_price: Price) -> Bool {
  @round_to is some(round_to)
    and not (0 < half_up(@steps.step(last, formula_price).price, round_to) < 1 << 63)
}

// Whether a formula price would round to 0, or to 2^63 or more.
pub spec fn is_out_of_range(anchor: Price, growth: Fraction) -> Bool {
  dividend = anchor.units * growth.top.value()
  divisor = growth.bottom.value()
  not divisor <= 2 * dividend < ((1 << 64) - 1) * divisor
}

// Proves that merely rescaling an index changes no price. None of this code runs.
import big { is_rounded_quotient }
import time { Date }
import ./amounts { Price }
import ./prices { Formula, Reset, is_formula_price }
import ./schedule { Fixing, Period }
import ./series { Series, days_of }

pub spec data Rescaling { before: Series, after: Series, times: Int, over: Int }

// Whether every level has been multiplied by `times / over`.
pub spec fn Rescaling.holds(self) -> Bool { is_rescaled(@before, @after, @times, @over) }

// The same, of just the levels that a reset compares.
pub spec fn Rescaling.holds_for(self, from: Period, to: Period) -> Bool {
  @holds_on(days_of(from)) and @holds_on(days_of(to))
}

pub spec fn Rescaling.holds_on(self, days: [Int]) -> Bool {
  @times > 0
    and @over > 0
    and every day in days { @after.on_day(day) * @over == @before.on_day(day) * @times }
}

pub spec fn is_rescaled(before: Series, after: Series, times: Int, over: Int) -> Bool {
  times > 0 and over > 0 and every date: Date { after.at(date) * over == before.at(date) * times }
}

pub proof fn rescaling_changes_no_price(
  scale: Rescaling,
  formula: Formula,
  fixing: Fixing,
  anchor: Reset,
  last: Reset,
) {
  require scale.holds()
  claim if formula.reset(scale.before, fixing, anchor, last) returns a
      and formula.reset(scale.after, fixing, anchor, last) returns b {
    a == b
  }

  if formula.reset(scale.before, fixing, anchor, last) returns a
      and formula.reset(scale.after, fixing, anchor, last) returns b {
    same_reset(scale, formula, fixing, anchor, last, a, b)
  }
}

// Rescaling an index and its replacement, each by its own factor, only rescales the linked series.
pub proof fn linking_keeps_a_rescaling(first: Rescaling, next: Rescaling, overlap: Date) {
  require first.holds(), next.holds()
  claim if first.before.linked_to(next.before, overlap) is some(a) {
    if first.after.linked_to(next.after, overlap) returns linked {
      linked is some(b) and is_rescaled(a, b, first.times * next.times, first.over * next.over)
    }
  }

  // Up to the overlap, a level is the first index's times the next one's at the overlap.
  prove every date: Date { is_product_rescaled(first, date, next, overlap) } by {
    products_scale(first, date, next, overlap)
  }

  // After it, they swap roles.
  prove every date: Date { is_product_rescaled(first, overlap, next, date) } by {
    products_scale(first, overlap, next, date)
  }
}

// So does replacing an index with a rescaled copy of itself.
pub proof fn replacing_by_a_copy_is_a_rescaling(scale: Rescaling, overlap: Date) {
  require scale.holds()
  claim if scale.before.linked_to(scale.after, overlap) is some(linked) {
    is_rescaled(scale.before, linked, scale.after.at(overlap), 1)
  }
}

spec fn is_product_rescaled(a: Rescaling, a_date: Date, b: Rescaling, b_date: Date) -> Bool {
  (a.after.at(a_date) * b.after.at(b_date)) * (a.over * b.over)
    == (a.before.at(a_date) * b.before.at(b_date)) * (a.times * b.times)
}

proof fn products_scale(a: Rescaling, a_date: Date, b: Rescaling, b_date: Date) {
  require a.after.at(a_date) * a.over == a.before.at(a_date) * a.times
  require b.after.at(b_date) * b.over == b.before.at(b_date) * b.times
  claim is_product_rescaled(a, a_date, b, b_date)
}

pub proof fn same_reset(
  scale: Rescaling,
  formula: Formula,
  fixing: Fixing,
  anchor: Reset,
  last: Reset,
  a: Reset,
  b: Reset,
) {
  require scale.holds_for(anchor.averaged, fixing.averaged), a.closes == b.closes
  require formula.is_reset(scale.before, fixing, anchor, last, a)
  require formula.is_reset(scale.after, fixing, anchor, last, b)
  claim a == b

  same_formula_price(scale, fixing, anchor, a.formula_price, b.formula_price)
}

pub proof fn same_formula_price(
  scale: Rescaling,
  fixing: Fixing,
  anchor: Reset,
  a: Price,
  b: Price,
) {
  require scale.holds_for(anchor.averaged, fixing.averaged)
  require is_formula_price(scale.before, fixing, anchor, a)
  require is_formula_price(scale.after, fixing, anchor, b)
  claim a == b

  sums_scale(scale, days_of(anchor.averaged))
  sums_scale(scale, days_of(fixing.averaged))
  same_quotient(
    scale,
    a.units,
    anchor.price.units * scale.before.total(fixing.averaged) * scale.before.count(anchor.averaged),
    scale.before.total(anchor.averaged) * scale.before.count(fixing.averaged),
    b.units,
    anchor.price.units * scale.after.total(fixing.averaged) * scale.after.count(anchor.averaged),
    scale.after.total(anchor.averaged) * scale.after.count(fixing.averaged),
  )
}

pub proof fn sums_scale(scale: Rescaling, days: [Int]) {
  require scale.holds_on(days)
  claim days.sum(day => scale.after.on_day(day)) * scale.over
    == days.sum(day => scale.before.on_day(day)) * scale.times
  claim days.count(day => scale.after.on_day(day) > 0)
    == days.count(day => scale.before.on_day(day) > 0)
}

proof fn same_quotient(
  scale: Rescaling,
  a: Int,
  a_dividend: Int,
  a_divisor: Int,
  b: Int,
  b_dividend: Int,
  b_divisor: Int,
) {
  require scale.times > 0, scale.over > 0
  require b_dividend * scale.over == a_dividend * scale.times
  require b_divisor * scale.over == a_divisor * scale.times
  require is_rounded_quotient(a, a_dividend, a_divisor, :half_up)
  require is_rounded_quotient(b, b_dividend, b_divisor, :half_up)
  claim a == b

  // Multiplying both parts of a fraction doesn't change how it rounds.
  prove is_rounded_quotient(a, a_dividend * scale.times, a_divisor * scale.times, :half_up)

  // This is now the same fraction as the one above.
  prove is_rounded_quotient(b, b_dividend * scale.over, b_divisor * scale.over, :half_up)
}

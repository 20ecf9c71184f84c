// Proves that merely rescaling an index changes no price. None of this code runs.
import big { is_rounded_quotient }
import time { Date }
import ../amounts { Price }
import ../prices { Formula, Reset, is_formula_price }
import ../schedule { Fixing, Period }
import ../series { Fraction, Series, days_of }

pub spec data Rescaling { before: Series, after: Series, times: Int, over: Int }

// Whether every level has been multiplied by `times / over`.
pub spec fn Rescaling.holds(self) -> Bool { is_rescaled(@before, @after, @times, @over) }

// The same, of just the levels that a reset compares.
pub spec fn Rescaling.holds_for(self, from: Period, to: Period) -> Bool {
  @holds_on(days_of(from)) and @holds_on(days_of(to))
}

pub spec fn Rescaling.holds_on(self, days: [Int]) -> Bool {
  @times > 0
    and @over > 0
    and every day in days { @after.on_day(day) * @over == @before.on_day(day) * @times }
}

pub spec fn is_rescaled(before: Series, after: Series, times: Int, over: Int) -> Bool {
  times > 0 and over > 0 and every date: Date { after.at(date) * over == before.at(date) * times }
}

pub proof fn rescaling_changes_no_ratio(
  scale: Rescaling,
  from: Period,
  to: Period,
  a: Fraction,
  b: Fraction,
) {
  require scale.holds_for(from, to)
  require scale.before.has_ratio(from, to, a), scale.after.has_ratio(from, to, b)
  claim a.equals(b)

  sums_scale(scale, days_of(from))
  sums_scale(scale, days_of(to))
  same_fraction(
    scale.times,
    scale.over,
    a.top.value(),
    a.bottom.value(),
    b.top.value(),
    b.bottom.value(),
  )
}

proof fn same_fraction(
  times: Int,
  over: Int,
  top: Int,
  bottom: Int,
  new_top: Int,
  new_bottom: Int,
) {
  require over > 0, new_top * over == top * times, new_bottom * over == bottom * times
  claim top * new_bottom == new_top * bottom
}

// Rescaling an index and its replacement, each by its own factor, only rescales the linked series.
pub proof fn linking_keeps_a_rescaling(first: Rescaling, next: Rescaling, overlap: Date) {
  require first.holds(), next.holds()
  claim if first.before.linked_to(next.before, overlap) is some(a) {
    if first.after.linked_to(next.after, overlap) returns linked {
      linked is some(b) and is_rescaled(a, b, first.times * next.times, first.over * next.over)
    }
  }

  // Up to the overlap, a level is the first index's times the next one's at the overlap.
  prove every date: Date { is_product_rescaled(first, date, next, overlap) } by {
    products_scale(first, date, next, overlap)
  }

  // After it, they swap roles.
  prove every date: Date { is_product_rescaled(first, overlap, next, date) } by {
    products_scale(first, overlap, next, date)
  }
}

// So does replacing an index with a rescaled copy of itself.
pub proof fn replacing_by_a_copy_is_a_rescaling(scale: Rescaling, overlap: Date) {
  require scale.holds()
  claim if scale.before.linked_to(scale.after, overlap) is some(linked) {
    is_rescaled(scale.before, linked, scale.after.at(overlap), 1)
  }
}

spec fn is_product_rescaled(a: Rescaling, a_date: Date, b: Rescaling, b_date: Date) -> Bool {
  (a.after.at(a_date) * b.after.at(b_date)) * (a.over * b.over)
    == (a.before.at(a_date) * b.before.at(b_date)) * (a.times * b.times)
}

proof fn products_scale(a: Rescaling, a_date: Date, b: Rescaling, b_date: Date) {
  require a.after.at(a_date) * a.over == a.before.at(a_date) * a.times
  require b.after.at(b_date) * b.over == b.before.at(b_date) * b.times
  claim is_product_rescaled(a, a_date, b, b_date)
}

pub proof fn same_growth(
  a: Fraction,
  a_from: Fraction,
  a_to: Fraction,
  b: Fraction,
  b_from: Fraction,
  b_to: Fraction,
) {
  require a.is_quotient(a_to, a_from), b.is_quotient(b_to, b_from)
  require a_from.equals(b_from), a_to.equals(b_to)
  claim a.equals(b)
}

pub proof fn same_formula_price(
  anchor: Price,
  a_growth: Fraction,
  b_growth: Fraction,
  a: Price,
  b: Price,
) {
  require a_growth.equals(b_growth)
  require is_formula_price(anchor, a_growth, a), is_formula_price(anchor, b_growth, b)
  claim a == b

  same_quotient(
    a.units,
    anchor.units * a_growth.top.value(),
    a_growth.bottom.value(),
    b.units,
    anchor.units * b_growth.top.value(),
    b_growth.bottom.value(),
  )
}

pub proof fn sums_scale(scale: Rescaling, days: [Int]) {
  require scale.holds_on(days)
  claim days.sum(day => scale.after.on_day(day)) * scale.over
    == days.sum(day => scale.before.on_day(day)) * scale.times
  claim days.count(day => scale.after.on_day(day) > 0)
    == days.count(day => scale.before.on_day(day) > 0)
}

proof fn same_quotient(
  a: Int,
  a_dividend: Int,
  a_divisor: Int,
  b: Int,
  b_dividend: Int,
  b_divisor: Int,
) {
  require a_divisor > 0, b_divisor > 0, a_dividend * b_divisor == b_dividend * a_divisor
  require is_rounded_quotient(a, a_dividend, a_divisor, :half_up)
  require is_rounded_quotient(b, b_dividend, b_divisor, :half_up)
  claim a == b

  // Multiplying both parts of a fraction doesn't change how it rounds.
  prove is_rounded_quotient(a, a_dividend * b_divisor, a_divisor * b_divisor, :half_up)

  // This is now the same fraction as the one above.
  prove is_rounded_quotient(b, b_dividend * a_divisor, b_divisor * a_divisor, :half_up)
}

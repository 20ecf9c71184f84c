// Shows that a factor cancels out of a ratio, and that equal ratios give the same formula price.
import big { is_rounded_quotient }
import ../amounts { Price }
import ../prices { is_formula_price }
import ../schedule { Period }
import ../series { Fraction, Series, days_of }
import ../specs/factors { Factor }

pub proof fn rescaling_changes_no_ratio(
  factor: Factor,
  before: Series,
  after: Series,
  from: Period,
  to: Period,
  a: Fraction,
  b: Fraction,
) {
  require factor.scales_periods(before, after, from, to)
  require before.has_ratio(from, to, a), after.has_ratio(from, to, b)
  claim a.equals(b)

  sums_scale(factor, before, after, days_of(from))
  sums_scale(factor, before, after, days_of(to))
  same_fraction(factor, a.top.value(), a.bottom.value(), b.top.value(), b.bottom.value())
}

proof fn same_fraction(factor: Factor, top: Int, bottom: Int, new_top: Int, new_bottom: Int) {
  require factor.takes(top, new_top), factor.takes(bottom, new_bottom)
  claim top * new_bottom == new_top * bottom
}

pub proof fn same_growth(
  a: Fraction,
  a_from: Fraction,
  a_to: Fraction,
  b: Fraction,
  b_from: Fraction,
  b_to: Fraction,
) {
  require a.is_quotient(a_to, a_from), b.is_quotient(b_to, b_from)
  require a_from.equals(b_from), a_to.equals(b_to)
  claim a.equals(b)
}

pub proof fn same_formula_price(
  anchor: Price,
  a_growth: Fraction,
  b_growth: Fraction,
  a: Price,
  b: Price,
) {
  require a_growth.equals(b_growth)
  require is_formula_price(anchor, a_growth, a), is_formula_price(anchor, b_growth, b)
  claim a == b

  same_quotient(
    a.units,
    anchor.units * a_growth.top.value(),
    a_growth.bottom.value(),
    b.units,
    anchor.units * b_growth.top.value(),
    b_growth.bottom.value(),
  )
}

pub proof fn sums_scale(factor: Factor, before: Series, after: Series, days: [Int]) {
  require factor.scales_days(before, after, days)
  claim days.sum(day => after.on_day(day)) * factor.over
    == days.sum(day => before.on_day(day)) * factor.times
  claim days.count(day => after.on_day(day) > 0) == days.count(day => before.on_day(day) > 0)
}

proof fn same_quotient(
  a: Int,
  a_dividend: Int,
  a_divisor: Int,
  b: Int,
  b_dividend: Int,
  b_divisor: Int,
) {
  require a_divisor > 0, b_divisor > 0, a_dividend * b_divisor == b_dividend * a_divisor
  require is_rounded_quotient(a, a_dividend, a_divisor, :half_up)
  require is_rounded_quotient(b, b_dividend, b_divisor, :half_up)
  claim a == b

  // Multiplying both parts of a fraction doesn't change how it rounds.
  prove is_rounded_quotient(a, a_dividend * b_divisor, a_divisor * b_divisor, :half_up)

  // This is now the same fraction as the one above.
  prove is_rounded_quotient(b, b_dividend * a_divisor, b_divisor * a_divisor, :half_up)
}

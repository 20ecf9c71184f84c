// A slow, plain repricing in fractions. It shares the library's data types, and none of its logic.
import big { Integer }
import time { Date }
import ./contracts { Contract }
import ./editions { Indexes }
import ./steps { Movement }

data Fraction { top: Integer, bottom: Integer }

fn fraction(top: Int, bottom: Int = 1) -> Fraction {
  Fraction { top: Integer.from_int(top), bottom: Integer.from_int(bottom) }
}

fn Fraction.plus(self, other: Fraction) -> Fraction {
  Fraction {
    top: @top.mul(other.bottom).add(other.top.mul(@bottom)),
    bottom: @bottom.mul(other.bottom),
  }
}

fn Fraction.times(self, other: Fraction) -> Fraction {
  Fraction { top: @top.mul(other.top), bottom: @bottom.mul(other.bottom) }
}

fn Fraction.over(self, other: Fraction) -> Fraction {
  @times(Fraction { top: other.bottom, bottom: other.top })
}

fn Fraction.rounded(self) -> Int {
  @top.div_rounded(@bottom, :half_up)?.to_int() else panic("it's small")
}

fn figure(indexes: Indexes, name: Str, date: Date, cutoff: Date) -> Int? {
  var found: Int? = none, newest: Date? = none
  for edition in indexes[name] {
    level = edition.levels.get(date) else continue
    if (newest else edition.published) <= edition.published <= cutoff {
      found = level.units
      newest = edition.published
    }
  }

  found
}

// The level on the first index's scale, using the contract's first `links` replacements.
fn level(contract: Contract, indexes: Indexes, date: Date, links: Int) -> Fraction? {
  if links == 0 {
    return fraction(try figure(indexes, contract.index, date, contract.cutoff))
  }

  link = contract.replacements[links - 1]
  if date <= link.overlap { return level(contract, indexes, date, links - 1) }

  growth = fraction(
    try figure(indexes, link.index, date, contract.cutoff),
    try figure(indexes, link.index, link.overlap, contract.cutoff),
  )
  growth.times(try level(contract, indexes, link.overlap, links - 1))
}

fn days_before(date: Date, days: Int) -> Date {
  date.plus_days(-days) else panic("the date is ordinary")
}

fn average(contract: Contract, indexes: Indexes, reset: Date) -> Fraction {
  schedule = contract.formula.schedule
  var total = fraction(0), count = 0
  for days in 1..=31 * (schedule.lag + schedule.average_over + 1) {
    date = days_before(reset, days)
    units_back = match schedule.unit {
      :week => days.ceil_div(7)
      :month => 12 * (reset.year - date.year) + reset.month - date.month
    }

    if not 1 <= units_back - schedule.lag <= schedule.average_over { continue }
    total = total.plus(level(contract, indexes, date, contract.replacements.size) else continue)
    count += 1
  }

  total.over(fraction(count))
}

fn is_reset_day(contract: Contract, date: Date) -> Bool {
  start = contract.formula.start
  gap = contract.formula.schedule.reset_every
  date > start and match contract.formula.schedule.unit {
    :week => time.days_between(start, date) % (7 * gap) == 0
    :month => (12 * (date.year - start.year) + date.month - start.month) % gap == 0
      and date.day == min(start.day, date.year_month().last_day().day)
  }
}

fn size_of(movement: Movement, price: Int, rounding: Round) -> Int {
  match movement {
    :percent(percent) =>
      price.mul_div(percent.units, 100 * 10_000, rounding) else panic("it's small")
    :amount(amount) => amount.units
  }
}

// Returns each day's price in ten-thousandths, from the start to the last delivery.
pub fn daily_prices(contract: Contract, indexes: Indexes) -> Map<Date, Int> {
  formula = contract.formula
  var prices = Map<Date, Int>(), price: Int = formula.opening_price.units
  var price_per_point = fraction(price).over(average(contract, indexes, formula.start))
  for date in formula.start.through(
    contract.deliveries.map(each => each.date).max() else formula.start
  ) {
    if is_reset_day(contract, date) {
      mean = average(contract, indexes, date)
      var change = price_per_point.times(mean).rounded() - price
      if change.abs() >= (formula.steps.min_move.map(least => size_of(least, price, :up)) else 0) {
        if formula.steps.max_rise is some(most) {
          change = min(change, size_of(most, price, :down))
        }

        if formula.steps.max_fall is some(most) {
          change = max(change, -size_of(most, price, :down))
        }

        price += change
        if not formula.carry_over { price_per_point = fraction(price).over(mean) }
      }
    }

    prices[date] = price
  }

  prices
}

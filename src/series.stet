// The index that a contract follows, and its averages. These are exact, since rounding a level or
// an average would make prices depend on the scale that the publisher happened to choose.
import big { Integer }
import time { Date }
import ./schedule { Period }

// Only the ratios between levels mean anything.
pub type Series { levels: Map<Date, Integer> }
  claim every _, level in @levels { level.value() > 0 }

// An average, or one average over another.
pub type Fraction { pub readonly top: Integer, pub readonly bottom: Integer }
  claim @top.value() > 0 and @bottom.value() > 0

pub fn Series.of(take levels: Map<Date, Integer>) -> Series {
  proved require every _, level in levels { level.value() > 0 }
  claim every date: Date { result.at(date) == ((old levels).get(date)?.value() else 0) }

  Series { levels }
}

// Continues the series with a replacement, scaled so that the two agree on the overlap date.
// Returns none unless both have a figure for that date.
pub fn Series.linked_to(self, replacement: Series, overlap: Date) -> Series? {
  claim (result is none) == (@at(overlap) == 0 or replacement.at(overlap) == 0)
  claim if result is some(linked) {
    every date: Date {
      linked.at(date)
        == if date <= overlap {
          @at(date) * replacement.at(overlap)
        } else {
          replacement.at(date) * @at(overlap)
        }
    }
  }

  // Each side is multiplied by the other's level, since dividing would have to round.
  old_level = try @levels.get(overlap)
  new_level = try replacement.levels.get(overlap)
  var linked = Series { levels: Map() }
  linked.add_scaled(self, new_level, date => date <= overlap)
  linked.add_scaled(replacement, old_level, date => date > overlap)
  linked
}

fn Series.add_scaled(edit self, source: Series, factor: Integer, wants: pure fn(Date) -> Bool) {
  proved require factor.value() > 0
  claim every date: Date {
    if source.levels.has(date) and wants(date) {
      @at(date) == source.at(date) * factor.value()
    } else {
      @at(date) == (old self).at(date)
    }
  }

  for date, level in source.levels {
    invariant every other: Date {
      if source.levels.has(other) and not _rest.has(other) and wants(other) {
        @at(other) == source.at(other) * factor.value()
      } else {
        @at(other) == (old self).at(other)
      }
    }

    if wants(date) { @levels[date] = level.mul(factor) }
  }
}

pub fn Series.has(self, date: Date) -> Bool { @levels.has(date) }

// Returns the mean of the figures that are dated in the period, or none if there are none.
pub fn Series.average(self, period: Period) -> Fraction? {
  claim (result is none) == (@count(period) == 0)
  claim if result is some(average) {
    average.top.value() == @total(period) and average.bottom.value() == @count(period)
  }

  var total = Integer.from_int(0), count = 0
  first = period.first.day_number()
  for day in first..period.last.day_number() + 1 {
    invariant total.value() == range_list(first, day).sum(each => @on_day(each))
    invariant count == range_list(first, day).count(each => @on_day(each) > 0)
    invariant total.value() >= count >= 0

    if @levels.get(Date.from_day_number(day)) is some(level) {
      total = total.add(level)
      count += 1
    }
  }

  if count == 0 { none } else { Fraction { top: total, bottom: Integer.from_int(count) } }
}

// Returns the average of `period` over that of `opening`.
pub fn Series.ratio(self, opening: Period, period: Period) -> Fraction {
  proved require @count(opening) > 0, @count(period) > 0
  claim @has_ratio(opening, period, result)

  from = @average(opening) else panic("callers prove that it has a figure")
  to = @average(period) else panic("callers prove that it has a figure")
  to.over(from)
}

pub fn Fraction.one() -> Fraction {
  claim result.is_one()

  Fraction { top: Integer.from_int(1), bottom: Integer.from_int(1) }
}

pub fn Fraction.over(self, divisor: Fraction) -> Fraction {
  claim result.is_quotient(self, divisor)

  Fraction { top: @top.mul(divisor.bottom), bottom: @bottom.mul(divisor.top) }
}

// Returns this fraction of `amount`, with halves rounded up, or none if that doesn't fit in an Int.
pub fn Fraction.times(self, amount: Int) -> Int? {
  claim if result is some(moved) {
    big.is_rounded_quotient(moved, amount * @top.value(), @bottom.value(), :half_up)
  }

  claim if result is none and amount > 0 {
    2 * amount * @top.value() >= ((1 << 64) - 1) * @bottom.value()
  }

  quotient = @top.mul_int(amount).div_rounded(@bottom, :half_up) else panic("the bottom is above 0")
  quotient.to_int()
}

pub spec fn Fraction.is_one(self) -> Bool { @top.value() == @bottom.value() }

pub spec fn Fraction.is_quotient(self, dividend: Fraction, divisor: Fraction) -> Bool {
  @top.value() == dividend.top.value() * divisor.bottom.value()
    and @bottom.value() == dividend.bottom.value() * divisor.top.value()
}

pub spec fn Fraction.equals(self, other: Fraction) -> Bool {
  @top.value() * other.bottom.value() == other.top.value() * @bottom.value()
}

pub spec fn Series.has_ratio(self, opening: Period, period: Period, ratio: Fraction) -> Bool {
  ratio.top.value() == @total(period) * @count(opening)
    and ratio.bottom.value() == @count(period) * @total(opening)
}

// The level on a date, or 0 if there's none.
pub spec fn Series.at(self, date: Date) -> Int {
  claim result >= 0

  if @levels.get(date) is some(level) { level.value() } else { 0 }
}

pub spec fn Series.on_day(self, day: Int) -> Int { @at(time.date_of_epoch_day(day)) }

pub spec fn days_of(period: Period) -> [Int] {
  range_list(period.first.day_number(), period.last.day_number() + 1)
}

pub spec fn Series.total(self, period: Period) -> Int { days_of(period).sum(day => @on_day(day)) }

pub spec fn Series.count(self, period: Period) -> Int {
  days_of(period).count(day => @on_day(day) > 0)
}

// When a price resets, and which weeks or months of the index each reset averages.
import time { Date }

pub type Unit = week | month

// No count can usefully exceed the weeks in the 10,000 years that a Date covers.
pub type Lag = Int where 0 <= it <= 521_775
pub type Count = Int where 1 <= it <= 521_775

// All three counts are in `unit`s. `lag` is the gap between an averaging period and its reset.
pub data Schedule { unit: Unit, reset_every: Count = 1, average_over: Count = 1, lag: Lag = 0 }

// Both days are included.
pub data Period { first: Date, last: Date }

// A day on which a price is set, and the days that are averaged for it.
pub data Fixing { date: Date, averaged: Period }

// Returns a fixing for `start` and one for each reset, or none if they'd reach before the year 0.
pub fn Schedule.fixings(self, start: Date, through: Date) -> List<Fixing>? {
  claim if result is some(fixings) { fixings.size > 0 and fixings[0].date == start }

  var fixings = List<Fixing>()
  for date in [start] + @reset_dates(start, through) {
    oldest = try @unit.period_before(date, @lag + @average_over)
    newest = try @unit.period_before(date, @lag + 1)
    fixings.push(Fixing { date, averaged: Period { first: oldest.first, last: newest.last } })
  }

  fixings
}

fn Unit.after(self, date: Date, count: Int) -> Date? {
  match self {
    :week => date.plus_days(7 * count)
    :month => date.plus_months(count)
  }
}

// Returns the date of each reset after `start`, up to and including `through`.
fn Schedule.reset_dates(self, start: Date, through: Date) -> List<Date> {
  var dates = List<Date>()

  // Each is counted from the start, so that a short month doesn't pull the later ones forward.
  while @unit.after(start, (dates.size + 1) * @reset_every) is some(date) and date <= through {
    dates.push(date)
  }

  dates
}

// Returns the weeks or calendar months that a reset averages, oldest first, or none if they'd begin
// before the year 0.
pub fn Schedule.averaged_periods(self, reset: Date) -> List<Period>? {
  claim if result is some(periods) { periods.size == @average_over }

  var periods = List<Period>()
  for at in 0..@average_over {
    periods.push(try @unit.period_before(reset, @lag + @average_over - at))
  }

  periods
}

fn Unit.period_before(self, reset: Date, count: Int) -> Period? {
  date = try @after(reset, -count)
  match self {
    :week => Period { first: date, last: try date.plus_days(6) }
    :month => Period { first: date.year_month().first_day(), last: date.year_month().last_day() }
  }
}

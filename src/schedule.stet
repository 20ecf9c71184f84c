// When a price resets, and which weeks or months of the index each reset averages.
import time { Date, epoch_day, month_length }

pub type Unit = week | month

// No count can usefully exceed the weeks in the 10,000 years that a Date covers.
pub type Lag = Int where 0 <= it <= 521_775
pub type Count = Int where 1 <= it <= 521_775

// All three counts are in `unit`s. `lag` is the gap between an averaging period and its reset.
pub data Schedule { unit: Unit, reset_every: Count = 1, average_over: Count = 1, lag: Lag = 0 }

// Both days are included.
pub data Period { first: Date, last: Date }

// A day on which a price is set, and the days that are averaged for it.
pub data Fixing { date: Date, averaged: Period }

// Returns a fixing for `start` and one for each reset, or none if they'd reach before the year 0.
internal fn Schedule.fixings(self, start: Date, through: Date) -> List<Fixing>? {
  claim if result is some(fixings) { fixings.size > 0 and fixings[0].date == start }
  claim if result is some(fixings) { @are_fixings(start, through, fixings) }
  claim (result is none) == @reaches_before_year_zero(start)

  dates = [start] + @reset_dates(start, through)
  var fixings = List<Fixing>()
  for at, date in dates {
    invariant fixings.size == at
    invariant every n, fixing in fixings {
      fixing.date == dates[n] and @is_fixing(start, n, fixing)
    }

    oldest = try @unit.period_before(date, @lag + @average_over)
    newest = try @unit.period_before(date, @lag + 1)
    fixings.push(Fixing { date, averaged: Period { first: oldest.first, last: newest.last } })
  }

  fixings
}

fn Unit.after(self, date: Date, count: Int) -> Date? {
  claim if result is some(later) { @is_after(date, count, later) }
  claim every later: Date {
    if @is_after(date, count, later) { result == later }
  }

  match self {
    :week => date.plus_days(7 * count)
    :month => date.plus_months(count)
  }
}

// Returns the date of each reset after `start`, up to and including `through`.
fn Schedule.reset_dates(self, start: Date, through: Date) -> List<Date> {
  claim every at, date in result {
    @is_reset_day(start, at + 1, date) and start < date <= through
  }

  claim every date: Date {
    if @is_reset_day(start, result.size + 1, date) { date > through }
  }

  var dates = List<Date>()

  // Each is counted from the start, so that a short month doesn't pull the later ones forward.
  while @unit.after(start, (dates.size + 1) * @reset_every) is some(date) and date <= through {
    dates.push(date)
  }

  dates
}

// Returns the weeks or calendar months that a reset averages, oldest first, or none if they'd begin
// before the year 0.
internal fn Schedule.averaged_periods(self, reset: Date) -> List<Period>? {
  claim if result is some(periods) { periods.size == @average_over }
  claim (result is none) == @reaches_before_year_zero(reset)
  claim if result is some(periods) {
    every period: Period { periods.has(period) == @needs_figure(reset, period) }
  }

  var periods = List<Period>()
  for at in 0..@average_over {
    invariant at == 0 or not @reaches_before_year_zero(reset)
    invariant every period: Period {
      periods.has(period)
        == (@needs_figure(reset, period)
          and @unit.count_between(period.first, reset) > @lag + @average_over - at)
    }

    periods.push(try @unit.period_before(reset, @lag + @average_over - at))
  }

  periods
}

fn Unit.period_before(self, reset: Date, count: Int) -> Period? {
  proved require count >= 1
  claim (result is none) == (@since_year_zero(reset) < count)
  claim if result is some(period) { @spans(period, reset, count, count) }
  claim every period: Period {
    if @spans(period, reset, count, count) { result == period }
  }

  date = try @after(reset, -count)
  match self {
    :week => Period { first: date, last: try date.plus_days(6) }
    :month => Period { first: date.year_month().first_day(), last: date.year_month().last_day() }
  }
}

// Whether these are the fixings for `start` and for every reset up to `through`, in order.
internal spec fn Schedule.are_fixings(self, start: Date, through: Date, fixings: [Fixing]) -> Bool {
  fixings.size > 0
    and (every n, fixing in fixings {
      @is_fixing(start, n, fixing) and (n == 0 or fixing.date <= through)
    })
    and every date: Date {
      if @is_reset_day(start, fixings.size, date) { date > through }
    }
}

// Whether this is the `n`th reset's fixing. The start counts as reset 0.
internal spec fn Schedule.is_fixing(self, start: Date, n: Int, fixing: Fixing) -> Bool {
  @is_reset_day(start, n, fixing.date)
    and @unit.spans(fixing.averaged, fixing.date, @lag + @average_over, @lag + 1)
}

internal spec fn Schedule.is_reset_day(self, start: Date, n: Int, date: Date) -> Bool {
  @unit.is_after(start, n * @reset_every, date)
}

// Whether `period` is one of the weeks or months that a reset averages.
internal spec fn Schedule.needs_figure(self, reset: Date, period: Period) -> Bool {
  back = @unit.count_between(period.first, reset)
  @lag < back <= @lag + @average_over and @unit.spans(period, reset, back, back)
}

internal spec fn Schedule.reaches_before_year_zero(self, reset: Date) -> Bool {
  @unit.since_year_zero(reset) < @lag + @average_over
}

// Whether `later` is `count` weeks or months after `date`.
spec fn Unit.is_after(self, date: Date, count: Int, later: Date) -> Bool {
  match self {
    :week => epoch_day(later) - epoch_day(date) == 7 * count
    :month => month_number(later) - month_number(date) == count
      and later.day == min(date.day, month_length(later.year, later.month))
  }
}

// Whether `period` runs from the first day of the week or month that's `oldest` of them before
// `reset`, to the last day of the one that's `newest` before it.
spec fn Unit.spans(self, period: Period, reset: Date, oldest: Int, newest: Int) -> Bool {
  match self {
    :week => epoch_day(period.first) == epoch_day(reset) - 7 * oldest
      and epoch_day(period.last) == epoch_day(reset) - 7 * newest + 6
    :month => month_number(period.first) == month_number(reset) - oldest
      and period.first.day == 1
      and month_number(period.last) == month_number(reset) - newest
      and period.last.day == month_length(period.last.year, period.last.month)
  }
}

spec fn Unit.count_between(self, earlier: Date, later: Date) -> Int {
  match self {
    :week => (epoch_day(later) - epoch_day(earlier)) / 7
    :month => month_number(later) - month_number(earlier)
  }
}

spec fn Unit.since_year_zero(self, date: Date) -> Int {
  @count_between(Date { year: 0, month: 1, day: 1 }, date)
}

spec fn month_number(date: Date) -> Int { 12 * date.year + date.month }

// Resets and their periods only move forward, and no price rests on a day that's still to come.
pub proof fn fixings_are_in_order(
  schedule: Schedule,
  start: Date,
  through: Date,
  fixings: [Fixing],
) {
  require schedule.are_fixings(start, through, fixings)
  claim fixings[0].date == start
  claim every fixing in fixings { fixing.averaged.first <= fixing.averaged.last < fixing.date }
  claim every at, later in fixings {
    every earlier in 0..at {
      fixings[earlier].date < later.date and fixings[earlier].averaged.last < later.averaged.last
    }
  }
}

// A schedule gives just one list of fixings.
pub proof fn fixings_are_unique(
  schedule: Schedule,
  start: Date,
  through: Date,
  a: [Fixing],
  b: [Fixing],
) {
  require schedule.are_fixings(start, through, a), schedule.are_fixings(start, through, b)
  claim a == b
}

// No reset is left out, and none of the weeks or months that one needs is past its fixing's period.
pub proof fn every_reset_has_a_fixing(
  schedule: Schedule,
  start: Date,
  through: Date,
  fixings: [Fixing],
  n: Int,
  reset: Date,
) {
  require schedule.are_fixings(start, through, fixings), schedule.is_reset_day(start, n, reset)
  require n == 0 or n > 0 and reset <= through
  claim n < fixings.size and fixings[n].date == reset
  claim every period: Period {
    if schedule.needs_figure(reset, period) {
      fixings[n].averaged.first <= period.first and period.last <= fixings[n].averaged.last
    }
  }

  // If it were left out, the reset after the last fixing would be no later than it.
  if n >= fixings.size {
    count = fixings.size * schedule.reset_every
    match schedule.unit {
      :week => {
        prove schedule.is_reset_day(
          start,
          fixings.size,
          time.date_of_epoch_day(epoch_day(start) + 7 * count),
        )
      }
      :month => {
        number = month_number(start) + count - 1
        year = number / 12
        month = number % 12 + 1
        prove schedule.is_reset_day(start, fixings.size, Date {
          year,
          month,
          day: min(start.day, month_length(year, month)),
        })
      }
    }
  }
}

// Every fixing averages at least one week or month.
pub proof fn a_fixing_needs_a_figure(schedule: Schedule, start: Date, n: Int, fixing: Fixing) {
  require schedule.is_fixing(start, n, fixing)
  claim any period: Period {
    schedule.needs_figure(fixing.date, period)
      and fixing.averaged.first <= period.first
      and period.last <= fixing.averaged.last
  }

  // The oldest is one of them.
  spec first = fixing.averaged.first
  spec last = match schedule.unit {
    :week => time.date_of_epoch_day(epoch_day(first) + 6)
    :month => Date { ..first, day: month_length(first.year, first.month) }
  }

  prove schedule.needs_figure(fixing.date, Period { first, last }) and last <= fixing.averaged.last
}

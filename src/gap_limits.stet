// How long an index may go without a figure, within the days that a reset averages.
import time { Date, epoch_day }
import ./schedule { Period }
import ./series { Series }

// The most calendar days in a row that may have no figure.
pub type MaxGap = Int where it >= 0, "can't be negative"

// The limit on one of a contract's indexes, which is in force after one overlap and through the
// next. The first index has no `after`, and the last has no `through`.
pub data GapLimit { index: Text, max_gap: MaxGap?, after: Date?, through: Date? }

// Returns the numbers of the first and last averaged days on which this index is in force. If there
// are none, the first is after the last.
internal fn GapLimit.days_in_force(self, averaged: Period) -> (Int, Int) {
  var first: Int = averaged.first.day_number(), last: Int = averaged.last.day_number()
  if @after is some(overlap) { first = max(first, overlap.day_number() + 1) }
  if @through is some(overlap) { last = min(last, overlap.day_number()) }
  (first, last)
}

// Returns the whole of the earliest gap that's too long.
internal fn GapLimit.first_breach(self, series: Series, averaged: Period) -> Period? {
  claim if result is some(gap) { @is_whole_breach(series, averaged, gap) }
  claim every other: Period {
    if @is_breach(series, averaged, other) {
      result is some(gap) and epoch_day(gap.first) <= epoch_day(other.first)
    }
  }

  most = try @max_gap
  (start, last) = @days_in_force(averaged)

  // The gap so far runs from `first` to the day before `day`.
  var first = start, day = start
  while day <= last {
    invariant every each in first..day { @lacks_figure(series, averaged, each) }
    invariant not @lacks_figure(series, averaged, first - 1)
    invariant every other: Period {
      if @is_breach(series, averaged, other) { first <= epoch_day(other.first) }
    }

    if series.has(Date.from_day_number(day)) {
      if day - first > most { break }
      first = day + 1
    }

    day += 1
  }

  prove not @lacks_figure(series, averaged, day)
  if day - first <= most { return none }
  Period { first: Date.from_day_number(first), last: Date.from_day_number(day - 1) }
}

// Whether `gap` is more days than the limit allows, each of which lacks a figure.
internal spec fn GapLimit.is_breach(self, series: Series, averaged: Period, gap: Period) -> Bool {
  @max_gap is some(most)
    and epoch_day(gap.last) - epoch_day(gap.first) + 1 > most
    and every day in epoch_day(gap.first)..=epoch_day(gap.last) {
      @lacks_figure(series, averaged, day)
    }
}

internal spec fn GapLimit.is_whole_breach(
  self,
  series: Series,
  averaged: Period,
  gap: Period,
) -> Bool {
  @is_breach(series, averaged, gap)
    and not @lacks_figure(series, averaged, epoch_day(gap.first) - 1)
    and not @lacks_figure(series, averaged, epoch_day(gap.last) + 1)
}

// Whether a day is averaged, has this index in force, and has no figure.
internal spec fn GapLimit.lacks_figure(self, series: Series, averaged: Period, day: Int) -> Bool {
  epoch_day(averaged.first) <= day <= epoch_day(averaged.last)
    and @is_in_force(day)
    and series.on_day(day) == 0
}

internal spec fn GapLimit.is_in_force(self, day: Int) -> Bool {
  (if @after is some(overlap) { epoch_day(overlap) < day })
    and (if @through is some(overlap) { day <= epoch_day(overlap) })
}

// Whether `gap` would be a breach if it had no figure.
internal spec fn GapLimit.forbids(self, averaged: Period, gap: Period) -> Bool {
  @max_gap is some(most)
    and epoch_day(gap.last) - epoch_day(gap.first) + 1 > most
    and averaged.first <= gap.first
    and gap.last <= averaged.last
    and @is_in_force(epoch_day(gap.first))
    and @is_in_force(epoch_day(gap.last))
}

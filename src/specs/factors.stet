// Says what it is for a number, or a series, to have been multiplied by a factor.
import time { Date }
import ../schedule { Period }
import ../series { Series, days_of }

pub spec data Factor { times: Int, over: Int }

// Whether `after` is `before` times this factor.
pub spec fn Factor.takes(self, before: Int, after: Int) -> Bool {
  @times > 0 and @over > 0 and after * @over == before * @times
}

pub spec fn Factor.and_then(self, next: Factor) -> Factor {
  Factor { times: @times * next.times, over: @over * next.over }
}

pub spec fn Factor.inverse(self) -> Factor { Factor { times: @over, over: @times } }

// Whether every level has been multiplied by this factor.
pub spec fn Factor.scales_series(self, before: Series, after: Series) -> Bool {
  @times > 0 and @over > 0 and every date: Date { @takes(before.at(date), after.at(date)) }
}

// The same, of just the levels that a reset compares.
pub spec fn Factor.scales_periods(
  self,
  before: Series,
  after: Series,
  from: Period,
  to: Period,
) -> Bool {
  @scales_days(before, after, days_of(from)) and @scales_days(before, after, days_of(to))
}

pub spec fn Factor.scales_days(self, before: Series, after: Series, days: [Int]) -> Bool {
  @times > 0 and @over > 0 and every day in days { @takes(before.on_day(day), after.on_day(day)) }
}

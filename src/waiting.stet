// How long a reset has to wait for its figures. That's worked out from the day on which each first
// came out, so a long wait costs no more than a short one.
//
// A wait for a figure that never came would have no end, so each function has its callers prove
// that what it waits for was out by the cutoff.
part of contracts

// Returns the first day, from `earliest` on, by which the fixing has all that it needs.
fn Contract.wait_for(
  self,
  histories: [History],
  limits: [GapLimit],
  fixing: Fixing,
  earliest: Date,
) -> Date {
  spec editions = editions_in(histories)
  proved require @are_timely(editions), limits == @limits()
  proved require @can_average(as_of(editions, @cutoff), fixing)
  proved require not @formula.schedule.reaches_before_year_zero(fixing.date)
  claim earliest <= result <= max(earliest, @cutoff)
  claim every other: Date {
    if other >= earliest {
      (other >= result) == @can_average(as_of(editions, other), fixing)
    }
  }

  var day = @wait_for_overlaps(histories, @link_on(fixing.averaged.last), earliest)
  spec linked = day
  periods = @formula.schedule.averaged_periods(fixing.date) else panic("it isn't before the year 0")
  for at, period in periods {
    invariant linked <= day <= max(earliest, @cutoff)
    invariant every other: Date {
      if other >= linked {
        (other >= day)
          == every each in periods[..at] { not @is_blank(as_of(editions, other), each) }
      }
    }

    day = @wait_for_figure(histories, period, day).ends
  }

  spec filled = day
  for at, limit in limits {
    invariant filled <= day <= max(earliest, @cutoff)
    invariant every other: Date {
      if other >= filled {
        (other >= day)
          == every each in limits[..at] { @keeps_to(each, as_of(editions, other), fixing.averaged) }
      }
    }

    day = @wait_for_gaps(histories, limit, fixing.averaged, day)
  }

  day
}

// Waits for both figures of each of the first `links` overlaps.
fn Contract.wait_for_overlaps(self, histories: [History], links: Int, earliest: Date) -> Date {
  spec editions = editions_in(histories)
  proved require @are_timely(editions), 0 <= links <= @replacements.size
  proved require @has_overlaps(as_of(editions, @cutoff), links)
  claim earliest <= result <= max(earliest, @cutoff)
  claim every other: Date {
    if other >= earliest {
      (other >= result) == @has_overlaps(as_of(editions, other), links)
    }
  }

  var day = earliest
  for at, replacement in @replacements[..links] {
    (some(old_release), some(new_release)) = (
      histories[at].first_release(replacement.overlap),
      histories[at + 1].first_release(replacement.overlap),
    ) else panic("callers prove that the overlap has its figures")
    prove every other: Date {
      (other >= max(old_release, new_release)) == @has_overlap(as_of(editions, other), at + 1)
    }

    day = max(day, max(old_release, new_release))
  }

  day
}

// Waits for a figure in each run of days that's one longer than the limit allows.
fn Contract.wait_for_gaps(
  self,
  histories: [History],
  limit: GapLimit,
  averaged: Period,
  earliest: Date,
) -> Date {
  spec editions = editions_in(histories)
  proved require @are_timely(editions), @keeps_to(limit, as_of(editions, @cutoff), averaged)
  claim earliest <= result <= max(earliest, @cutoff)
  claim every other: Date {
    if other >= earliest {
      (other >= result) == @keeps_to(limit, as_of(editions, other), averaged)
    }
  }

  most = limit.max_gap else return earliest
  (start, last) = limit.days_in_force(averaged)
  var first = start, day = earliest
  while last - first >= most {
    invariant start <= first and earliest <= day <= max(earliest, @cutoff)
    invariant every other: Date {
      if earliest <= other < day { not @keeps_to(limit, as_of(editions, other), averaged) }
    }

    invariant every other: Date, gap: Period {
      if other >= day and limit.forbids(averaged, gap) and epoch_day(gap.first) < first {
        not @is_blank(as_of(editions, other), gap)
      }
    }

    run = Period { first: Date.from_day_number(first), last: Date.from_day_number(first + most) }
    wait = @wait_for_figure(histories, run, day)
    day = wait.ends

    // That figure also serves each run that starts by its date.
    first = wait.date.day_number() + 1
  }

  day
}

// A wait `ends` once the figure for `date` is out.
type Wait { ends: Date, date: Date }

// Waits for any one figure in the period.
fn Contract.wait_for_figure(self, histories: [History], period: Period, earliest: Date) -> Wait {
  spec editions = editions_in(histories)
  proved require @are_timely(editions), not @is_blank(as_of(editions, @cutoff), period)
  claim earliest <= result.ends <= max(earliest, @cutoff)
  claim period.first <= result.date <= period.last
  claim every other: Date {
    if other >= result.ends { @has_figure(as_of(editions, other), result.date) }
  }

  claim every other: Date {
    if other >= earliest {
      (other < result.ends) == @is_blank(as_of(editions, other), period)
    }
  }

  var shortest: Wait? = none
  for number in period.first.day_number()..period.last.day_number() + 1 {
    invariant if shortest is some(wait) {
      earliest < wait.ends <= @cutoff
        and period.first <= wait.date <= period.last
        and every other: Date {
          if other >= wait.ends { @has_figure(as_of(editions, other), wait.date) }
        }
    }

    invariant every other: Date, passed: Date {
      if period.first <= passed
          and epoch_day(passed) < number
          and @has_figure(as_of(editions, other), passed) {
        shortest is some(wait) and wait.ends <= other
      }
    }

    date = Date.from_day_number(number)
    released = @first_release(histories, date) else continue
    if released <= earliest { return Wait { ends: earliest, date } }
    if shortest is some(wait) and wait.ends <= released { continue }
    shortest = Wait { ends: released, date }
  }

  prove every date: Date {
    if date <= period.last { epoch_day(date) <= epoch_day(period.last) }
  }

  shortest else panic("callers prove that the period has a figure")
}

// Returns the day on which the index that's in force on a date first gave a figure for it.
fn Contract.first_release(self, histories: [History], date: Date) -> Date? {
  spec editions = editions_in(histories)
  proved require @are_timely(editions)
  claim if result is some(first) { first <= @cutoff }
  claim every day: Date {
    (result is some(first) and first <= day) == @has_figure(as_of(editions, day), date)
  }

  histories[@link_on(date)].first_release(date)
}

// How long a reset has to wait for its figures. That's worked out from the day on which each first
// came out, so a long wait costs no more than a short one. They must all be there by the cutoff.
part of contracts

// Returns the first day, from `earliest` on, by which the fixing has all that it needs.
fn Contract.wait_for(
  self,
  histories: [History],
  limits: [GapLimit],
  fixing: Fixing,
  earliest: Date,
) -> Date {
  spec editions = editions_in(histories)
  proved require @are_timely(editions), limits == @limits()
  claim earliest <= result <= max(earliest, @cutoff)
  claim every other: Date {
    if other >= earliest {
      (other >= result) == @can_average(as_of(editions, other), fixing)
    }
  }

  var day = @wait_for_overlaps(histories, @link_on(fixing.averaged.last), earliest)
  periods = @formula.schedule.averaged_periods(fixing.date) else panic("the fixing has its periods")
  for period in periods { day = @wait_for_figure(histories, period, day).ends }

  for limit in limits { day = @wait_for_gaps(histories, limit, fixing.averaged, day) }

  day
}

// Waits for both figures of each of the first `links` overlaps.
fn Contract.wait_for_overlaps(self, histories: [History], links: Int, earliest: Date) -> Date {
  var day = earliest
  for at, replacement in @replacements[..links] {
    (some(old_figure), some(new_figure)) = (
      histories[at].first_release(replacement.overlap),
      histories[at + 1].first_release(replacement.overlap),
    ) else panic("the overlap was seen to have its figures by the cutoff")
    day = max(day, max(old_figure, new_figure))
  }

  day
}

// Waits for a figure in each run of days that's one longer than the limit allows.
fn Contract.wait_for_gaps(
  self,
  histories: [History],
  limit: GapLimit,
  averaged: Period,
  earliest: Date,
) -> Date {
  most = limit.max_gap else return earliest
  (start, last) = limit.days_in_force(averaged)
  var first = start, day = earliest
  while last - first >= most {
    run = Period { first: Date.from_day_number(first), last: Date.from_day_number(first + most) }
    wait = @wait_for_figure(histories, run, day)
    day = wait.ends

    // That figure also serves each run that starts by its date.
    first = wait.date.day_number() + 1
  }

  day
}

// A wait `ends` once the figure for `date` is out.
type Wait { ends: Date, date: Date }

// Waits for any one figure in the period.
fn Contract.wait_for_figure(self, histories: [History], period: Period, earliest: Date) -> Wait {
  var shortest: Wait? = none
  for number in period.first.day_number()..period.last.day_number() + 1 {
    date = Date.from_day_number(number)
    released = histories[@link_on(date)].first_release(date) else continue
    if released <= earliest { return Wait { ends: earliest, date } }
    if shortest is some(wait) and wait.ends <= released { continue }
    shortest = Wait { ends: released, date }
  }

  shortest else panic("the period was seen to have a figure by the cutoff")
}

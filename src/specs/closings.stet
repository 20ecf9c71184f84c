// Says when a reset has to close, and which levels it then has to be priced from.
//
// `seen` has, for each link, the editions that had been published by some day.
part of contracts

pub spec fn as_of(editions: [List<Edition>], day: Date) -> [List<Edition>] {
  editions.map(each => timely(each, day))
}

// Whether `day` is the first on which the reset at `at` is due and has all that it needs.
internal spec fn Contract.is_closing_day(
  self,
  editions: [List<Edition>],
  fixings: [Fixing],
  at: Int,
  day: Date,
) -> Bool {
  0 < at < fixings.size
    and day <= @cutoff
    and @is_due(fixings[at].date, day)
    and @is_ready(editions, fixings, at, day)
    and every earlier: Date {
      if earlier < day and @is_due(fixings[at].date, earlier) {
        not @is_ready(editions, fixings, at, earlier)
      }
    }
}

internal spec fn Contract.is_due(self, reset: Date, day: Date) -> Bool {
  @close_after is some(days) and (day >= @cutoff or epoch_day(day) - epoch_day(reset) >= days)
}

// Whether the opening, and each reset up to the one at `at`, had its figures by `day`.
internal spec fn Contract.is_ready(
  self,
  editions: [List<Edition>],
  fixings: [Fixing],
  at: Int,
  day: Date,
) -> Bool {
  every n, fixing in fixings {
    if n <= at { @can_average(as_of(editions, day), fixing) }
  }
}

// Whether a fixing has both figures of each overlap that it reaches past, a figure in each of its
// weeks or months, and no gap that's too long.
internal spec fn Contract.can_average(self, seen: [List<Edition>], fixing: Fixing) -> Bool {
  opaque

  @has_overlaps(seen, @links_for(fixing.averaged.last))
    and (every period: Period {
      if @formula.schedule.needs_figure(fixing.date, period) { not @is_blank(seen, period) }
    })
    and every limit in @limits() {
      every gap: Period {
        not (limit.forbids(fixing.averaged, gap) and @is_blank(seen, gap))
      }
    }
}

// Whether it has all that a reset's ratio needs.
spec fn Contract.can_compare(self, seen: [List<Edition>], opening: Fixing, fixing: Fixing) -> Bool {
  @can_average(seen, opening) and @can_average(seen, fixing)
}

internal spec fn Contract.has_overlaps(self, seen: [List<Edition>], links: Int) -> Bool {
  every link in 1..=links { @has_overlap(seen, link) }
}

// Whether no day of the period has a figure from the index that's in force on it.
internal spec fn Contract.is_blank(self, seen: [List<Edition>], period: Period) -> Bool {
  every date: Date {
    if period.first <= date <= period.last { figure_at(seen, @links_for(date), date) == 0 }
  }
}

// Whether `series` has the linked levels of both periods, all on one scale.
internal spec fn Contract.compares(
  self,
  seen: [List<Edition>],
  from: Period,
  to: Period,
  series: Series,
) -> Bool {
  any scale: Factor {
    @shows(seen, @links_for(to.last), from, scale, series)
      and @shows(seen, @links_for(to.last), to, scale, series)
  }
}

// Whether `series` has the period's linked levels, each multiplied by the same whole number.
internal spec fn Contract.shows(
  self,
  seen: [List<Edition>],
  links: Int,
  period: Period,
  scale: Factor,
  series: Series,
) -> Bool {
  scale.times > 0 and scale.over == 1 and every date: Date {
    if period.first <= date <= period.last {
      scale.takes(@level(seen, links, date), series.at(date))
    }
  }
}

spec fn editions_in(histories: [History]) -> [List<Edition>] {
  histories.map(history => history.editions)
}

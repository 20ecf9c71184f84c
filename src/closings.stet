// When a reset closes, and the levels that it's then priced from.
part of contracts

// How many days after its date a reset closes, unless it has to wait for a figure.
pub type CloseAfter = Int where it >= 0, "can't be negative"

// `series` has only the days of the two averages that the reset compares.
type Closing { day: Date, series: Series }

fn histories_of(editions: [List<Edition>]) -> List<History> {
  claim identical(editions_in(result), editions)

  var histories = List<History>()
  for each in editions { histories.push(History.of(each)) }

  histories
}

// Reads the index for the reset that follows `path`. Its figures must all be there by the cutoff.
fn Contract.closed_reading(
  self,
  close_after: CloseAfter,
  histories: [History],
  limits: [GapLimit],
  fixings: [Fixing],
  path: [Reset],
) -> Reading {
  spec editions = editions_in(histories)
  proved require @close_after == close_after, limits == @limits()
  proved require @are_fixings(fixings), @has_overlaps_in_order(), @are_timely(editions)
  proved require 0 < path.size < fixings.size
  proved require @begins_path(editions, fixings, path)
  claim @is_ratio(editions, fixings, path.size, result.closes, result.ratio)

  proof fixings_are_in_order(@formula.schedule, @formula.start, @last_day(), fixings)
  fixing = fixings[path.size]
  earliest = @earliest_closing(close_after, fixing.date, path[path.size - 1])
  closing = @close(histories, limits, fixings[0], fixing, earliest)
  proof it_closes_then(self, editions, fixings, path, earliest, closing.day)
  prove @is_source(editions, fixings, path.size, closing.day, closing.series)
  Reading { ratio: closing.series.ratio(fixings[0].averaged, fixing.averaged), closes: closing.day }
}

// Returns the first day on which a reset can close. It can't close before the last one did, since
// it needs all of that one's figures too.
fn Contract.earliest_closing(self, close_after: CloseAfter, reset: Date, last: Reset) -> Date {
  claim if @close_after == close_after {
    every day: Date {
      (day >= result) == (@is_due(reset, day) and day >= (last.closes else day))
    }
  }

  due = min(reset.plus_days(close_after) else @cutoff, @cutoff)
  max(due, last.closes else due)
}

// Waits from `earliest` until both of the reset's averages have their figures.
fn Contract.close(
  self,
  histories: [History],
  limits: [GapLimit],
  opening: Fixing,
  fixing: Fixing,
  earliest: Date,
) -> Closing {
  spec editions = editions_in(histories)
  proved require @are_timely(editions), @has_overlaps_in_order(), limits == @limits()
  proved require @formula.schedule.fits(opening), @formula.schedule.fits(fixing)
  proved require opening.averaged.last <= fixing.averaged.last
  claim earliest <= result.day <= max(earliest, @cutoff)
  claim @can_compare(as_of(editions, result.day), opening, fixing)
  claim @compares(as_of(editions, result.day), opening.averaged, fixing.averaged, result.series)
  claim every day: Date {
    if earliest <= day < result.day { not @can_compare(as_of(editions, day), opening, fixing) }
  }

  var day = earliest
  loop {
    invariant every other: Date {
      if earliest <= other < day { not @can_compare(as_of(editions, other), opening, fixing) }
    }

    if @series_for(histories, limits, opening, fixing, day) is some(series) {
      return Closing { day, series }
    }

    next = histories.filter_map(history => history.next_edition(day)).min()
      else panic("the figures were seen to be there by the cutoff")
    prove every other: Date {
      if day <= other < next { not @can_compare(as_of(editions, other), opening, fixing) }
    } by {
      figures_stay(self, editions, other, day)
    }

    day = next
  }
}

// Returns the levels of both averages as they stood on `day`, or none if a figure was still
// missing.
fn Contract.series_for(
  self,
  histories: [History],
  limits: [GapLimit],
  opening: Fixing,
  fixing: Fixing,
  day: Date,
) -> Series? {
  spec editions = editions_in(histories)
  spec seen = as_of(editions, day)
  proved require @are_timely(editions), @has_overlaps_in_order(), limits == @limits()
  proved require @formula.schedule.fits(opening), @formula.schedule.fits(fixing)
  proved require opening.averaged.last <= fixing.averaged.last
  claim (result is not none) == @can_compare(seen, opening, fixing)
  claim if result is some(series) { @compares(seen, opening.averaged, fixing.averaged, series) }

  last = fixing.averaged.last
  links =
    @replacements.find_where(replacement => replacement.overlap >= last) else @replacements.size
  if not @can_link(histories, day, links) { return none }

  dates =
    opening.averaged.first.through(opening.averaged.last) + fixing.averaged.first.through(last)
  series = @series_on(histories, day, links, dates)
  spec scale = Scale { times: late_scale(editions, day, links) }
  proof levels_show_the_shortfall(self, seen, last, opening, scale, series)
  proof levels_show_the_shortfall(self, seen, last, fixing, scale, series)
  if @formula.shortfall(series, opening, limits) is not none { return none }
  if @formula.shortfall(series, fixing, limits) is not none { return none }
  series
}

// Whether both figures of each of the first `links` overlaps had been published by `day`.
fn Contract.can_link(self, histories: [History], day: Date, links: Int) -> Bool {
  spec seen = as_of(editions_in(histories), day)
  proved require 0 <= links <= @replacements.size < histories.size
  claim result == @has_overlaps(seen, links)

  for at, replacement in @replacements[..links] {
    invariant @has_overlaps(seen, at)

    is_linked = histories[at].level(replacement.overlap, day) is not none
      and histories[at + 1].level(replacement.overlap, day) is not none
    prove is_linked == @has_overlap(seen, at + 1)
    if not is_linked { return false }
  }

  true
}

fn Contract.series_on(self, histories: [History], day: Date, links: Int, dates: [Date]) -> Series {
  spec editions = editions_in(histories)
  spec scale = late_scale(editions, day, links)
  proved require 0 <= links <= @replacements.size < histories.size
  claim every date in dates {
    result.at(date) == @level(as_of(editions, day), links, date) * scale
  }

  var levels = Map<Date, Integer>()
  for at, date in dates {
    invariant every other, level in levels {
      level.value() == @level(as_of(editions, day), links, other) * scale > 0
    }

    invariant every other in dates[..at] {
      levels.has(other) or @level(as_of(editions, day), links, other) * scale == 0
    }

    if @level_on(histories, day, links, date) is some(level) { levels[date] = level }
  }

  Series.of(levels)
}

// Links one date's level as `Series.linked_to` links them all. Each index that isn't in force on
// that date multiplies it by its figure for the nearer of its overlaps.
fn Contract.level_on(self, histories: [History], day: Date, links: Int, date: Date) -> Integer? {
  spec editions = editions_in(histories)
  spec seen = as_of(editions, day)
  spec linked = @level(seen, links, date) * late_scale(editions, day, links)
  proved require 0 <= links <= @replacements.size < histories.size
  claim if result is some(level) { level.value() == linked > 0 } else { linked == 0 }

  var factor = Integer.from_int(1), nearest = date
  for at in reverse 0..links {
    invariant factor.value() > 0
    invariant linked == factor.value() * (@level(seen, at, nearest) * late_scale(editions, day, at))

    proof one_more_link(self, editions, day, at, nearest)
    overlap = @replacements[at].overlap
    factor = factor.mul(try histories[at + 1].level(max(nearest, overlap), day))
    nearest = min(nearest, overlap)
  }

  factor.mul(try histories[0].level(nearest, day))
}

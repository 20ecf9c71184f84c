// When a reset closes, and the levels that it's then priced from.
part of contracts

// How many days after its date a reset closes, unless it has to wait for a figure.
pub type CloseAfter = Int where it >= 0, "can't be negative"

fn histories_of(editions: [List<Edition>]) -> List<History> {
  claim identical(editions_in(result), editions)

  var histories = List<History>()
  for each in editions { histories.push(History.of(each)) }

  histories
}

// Reads the index for the reset that follows `path`.
fn Contract.closed_reading(
  self,
  close_after: CloseAfter,
  histories: [History],
  limits: [GapLimit],
  fixings: [Fixing],
  path: [Reset],
) -> Reading {
  spec editions = editions_in(histories)
  proved require @close_after == close_after, limits == @limits()
  proved require @are_fixings(fixings), @has_overlaps_in_order(), @are_timely(editions)
  proved require 0 < path.size < fixings.size
  proved require @begins_path(editions, fixings, path)
  proved require @can_compare(editions, fixings[0], fixings[path.size])
  claim @is_ratio(editions, fixings, path.size, result.closes, result.ratio)

  opening = fixings[0]
  fixing = fixings[path.size]
  proof all_is_out_by_the_cutoff(self, editions)
  earliest = @earliest_closing(close_after, fixing.date, path[path.size - 1])
  day = @wait_for(histories, limits, fixing, @wait_for(histories, limits, opening, earliest))
  proof it_closes_then(self, editions, fixings, path, earliest, day)

  (from, to) = (opening.averaged, fixing.averaged)
  links = @link_on(to.last)
  series =
    @series_on(histories, day, links, from.first.through(from.last) + to.first.through(to.last))
  spec scale = Factor { times: late_scale(editions, day, links), over: 1 }
  prove @shows(as_of(editions, day), links, from, scale, series)
  prove @shows(as_of(editions, day), links, to, scale, series)
  proof both_averages_have_a_figure(
    self,
    as_of(editions, day),
    fixings,
    path.size,
    links,
    scale,
    series,
  )
  Reading { ratio: series.ratio(from, to), closes: day }
}

// Returns the first day on which a reset can close. It can't close before the last one did, since
// it needs all of that one's figures too.
fn Contract.earliest_closing(self, close_after: CloseAfter, reset: Date, last: Reset) -> Date {
  claim if @close_after == close_after {
    every day: Date {
      (day >= result) == (@is_due(reset, day) and day >= (last.closes else day))
    }
  }

  due = min(reset.plus_days(close_after) else @cutoff, @cutoff)
  max(due, last.closes else due)
}

// Returns which of the contract's indexes is in force on a date.
fn Contract.link_on(self, date: Date) -> Int {
  claim result == @links_for(date)

  @replacements.find_where(replacement => replacement.overlap >= date) else @replacements.size
}

fn Contract.series_on(self, histories: [History], day: Date, links: Int, dates: [Date]) -> Series {
  spec editions = editions_in(histories)
  spec scale = late_scale(editions, day, links)
  proved require 0 <= links <= @replacements.size < histories.size
  claim every date in dates {
    result.at(date) == @level(as_of(editions, day), links, date) * scale
  }

  var levels = Map<Date, Integer>()
  for at, date in dates {
    invariant every other, level in levels {
      level.value() == @level(as_of(editions, day), links, other) * scale > 0
    }

    invariant every other in dates[..at] {
      levels.has(other) or @level(as_of(editions, day), links, other) * scale == 0
    }

    if @level_on(histories, day, links, date) is some(level) { levels[date] = level }
  }

  Series.of(levels)
}

// Links one date's level as `Series.linked_to` links them all. Each index that isn't in force on
// that date multiplies it by its figure for the nearer of its overlaps.
fn Contract.level_on(self, histories: [History], day: Date, links: Int, date: Date) -> Integer? {
  spec editions = editions_in(histories)
  spec seen = as_of(editions, day)
  spec linked = @level(seen, links, date) * late_scale(editions, day, links)
  proved require 0 <= links <= @replacements.size < histories.size
  claim if result is some(level) { level.value() == linked > 0 } else { linked == 0 }

  var factor = Integer.from_int(1), nearest = date
  for at in reverse 0..links {
    invariant factor.value() > 0
    invariant linked == factor.value() * (@level(seen, at, nearest) * late_scale(editions, day, at))

    proof one_more_link(self, editions, day, at, nearest)
    overlap = @replacements[at].overlap
    factor = factor.mul(try histories[at + 1].level(max(nearest, overlap), day))
    nearest = min(nearest, overlap)
  }

  factor.mul(try histories[0].level(nearest, day))
}

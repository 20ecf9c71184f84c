// When a reset closes, and the levels that it's then priced from.
part of contracts

// How many days after its date a reset closes, unless it has to wait for a figure.
pub type CloseAfter = Int where it >= 0, "can't be negative"

// `series` has only the days of the two averages that the reset compares.
type Closing { day: Date, series: Series }

// Returns the first day on which a reset can close. It can't close before the last one did, since
// it needs all of that one's figures too.
fn Contract.earliest_closing(self, close_after: CloseAfter, reset: Date, last: Reset) -> Date {
  due = min(reset.plus_days(close_after) else @cutoff, @cutoff)
  max(due, last.closes else due)
}

// Waits from `earliest` until both of the reset's averages have their figures.
fn Contract.close(
  self,
  histories: [History],
  limits: [GapLimit],
  anchor: Fixing,
  fixing: Fixing,
  earliest: Date,
) -> Closing {
  var day = earliest
  loop {
    if @series_on(histories, day, anchor.averaged, fixing.averaged) is some(series)
        and @formula.shortfall(series, anchor, limits) is none
        and @formula.shortfall(series, fixing, limits) is none {
      return Closing { day, series }
    }

    day = histories.filter_map(history => history.next_edition(day)).min()
      else panic("the figures were seen to be there by the cutoff")
  }
}

// Returns two periods' levels as they stood on `day`, or none if an overlap that `to` reaches past
// still lacked a figure.
fn Contract.series_on(self, histories: [History], day: Date, from: Period, to: Period) -> Series? {
  links = @replacements.find_where(each => each.overlap >= to.last) else @replacements.size
  for at, replacement in @replacements[..links] {
    _ = try histories[at].level(replacement.overlap, day)
    _ = try histories[at + 1].level(replacement.overlap, day)
  }

  var levels = Map<Date, Integer>()
  for date in from.first.through(from.last) + to.first.through(to.last) {
    if @level_on(histories, day, links, date) is some(level) { levels[date] = level }
  }

  Series.of(levels)
}

// Links one date's level as `Series.linked_to` links them all. Each index that isn't in force on
// that date multiplies it by its figure for the nearer of its overlaps.
fn Contract.level_on(self, histories: [History], day: Date, links: Int, date: Date) -> Integer? {
  var factor = Integer.from_int(1), nearest = date
  for at in reverse 0..links {
    overlap = @replacements[at].overlap
    factor = factor.mul(try histories[at + 1].level(max(nearest, overlap), day))
    nearest = min(nearest, overlap)
  }

  factor.mul(try histories[0].level(nearest, day))
}

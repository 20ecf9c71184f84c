// Reads each reset's ratio from the contract's index, continued by its replacements.
part of contracts

// A reset's ratio is its average over the opening average. If it has a closing day, both are as
// they stood on that day, so a later revision can't change what the next reset is measured from.
type Reading { ratio: Fraction, closes: Date? = none }

// What a contract's resets are read from, which is worked out once for all of them.
type Market {
  editions: [List<Edition>],
  series: Series,  // This has the linked levels as they stood at the cutoff.
  limits: List<GapLimit>,
  timing: Timing,
}

// Whether each reset is read as of the cutoff, or of its own closing day.
type Timing = at_cutoff | on_closing(close_after: CloseAfter, histories: List<History>)

// Fails if an overlap or the opening average lacks a figure.
fn Contract.market(self, editions: [List<Edition>], fixings: [Fixing]) -> Market {
  proved require @has_sound_terms(fixings), fixings.size > 1
  claim if succeeds {
    identical(result.editions, editions) and @is_market(fixings, result)
  }

  claim if fails problem { @has_problem(editions, problem) }

  series = @linked_series(editions, fixings[fixings.size - 1].averaged.last)
  timing: Timing = match @close_after {
    none => :at_cutoff
    some(days) => :on_closing(days, histories_of(editions))
  }

  market = Market { editions, series, limits: @gap_limits(), timing }
  @check_figures(market, fixings, 0)
  market
}

// Reads the index for the reset that follows `path`, or fails if that lacks a figure.
fn Contract.reading(self, market: Market, fixings: [Fixing], path: [Reset]) -> Reading {
  spec editions = market.editions
  proved require @is_market(fixings, market), @are_timely(editions)
  proved require 0 < path.size < fixings.size, @begins_path(editions, fixings, path)
  claim if succeeds { @has_figures_for(market, fixings[path.size]) }
  claim if succeeds {
    @is_ratio(editions, fixings, path.size, result.closes, result.ratio)
  }

  claim if fails problem { @has_problem(editions, problem) }

  @check_figures(market, fixings, path.size)
  proof checked_figures_are_enough(self, market, fixings, path.size)
  match market.timing {
    :at_cutoff => Reading {
      ratio: market.series.ratio(fixings[0].averaged, fixings[path.size].averaged),
    }
    :on_closing(days, histories) => @closed_reading(days, histories, market.limits, fixings, path)
  }
}

// Fails if the fixing at `at` has an empty week or month, or too long a gap. That's judged at the
// cutoff, so a reset that passes has closed by then.
fn Contract.check_figures(self, market: Market, fixings: [Fixing], at: Int) {
  proved require @is_basis(market.editions, fixings, market.series), market.limits == @limits()
  proved require 0 <= at < fixings.size
  claim if succeeds { @has_figures_for(market, fixings[at]) }
  claim if fails problem { @has_problem(market.editions, problem) }

  if @formula.shortfall(market.series, fixings[at], market.limits) is some(problem) {
    prove @formula.is_refused_for(market.series, fixings, problem)
      or names_a_long_gap(market.series, fixings, market.limits, problem)
    fail problem
  }
}

fn Contract.linked_series(self, editions: [List<Edition>], through: Date) -> Series {
  proved require @has_overlaps_in_order()
  claim if succeeds { @is_linked(editions, @links_for(through), result) }
  claim if fails problem { @lacks_overlap(editions, through, problem) }

  var series = Series.of(latest_levels(editions[0]))
  for at, replacement in @replacements {
    invariant @is_linked(editions, at, series)
    invariant every earlier in @replacements[..at] { earlier.overlap < through }
    invariant every date: Date {
      if at == 0 or date >= @replacements[at - 1].overlap {
        (series.at(date) > 0) == (figure_at(editions, at, date) > 0)
      }
    }

    // A replacement can be agreed before it has any figures.
    if replacement.overlap >= through { break }

    series = series.linked_to(Series.of(latest_levels(editions[at + 1])), replacement.overlap)
      else fail Problem.no_overlap(
        from: @index_names()[at],
        to: replacement.index,
        overlap: replacement.overlap,
      )
  }

  series
}

fn Contract.gap_limits(self) -> List<GapLimit> {
  claim result == @limits()

  List.filled_by(@replacements.size + 1, link => @gap_limit(link))
}

// Link 0 is the index that the contract starts on.
fn Contract.gap_limit(self, link: Int) -> GapLimit {
  claim result.index == @index_at(link) and result.max_gap == @max_gap_at(link)
  claim if 0 <= link <= @replacements.size and @has_overlaps_in_order() {
    every date: Date {
      result.is_in_force(time.epoch_day(date)) == (@links_for(date) == link)
    }
  }

  through = @replacements.get(link)?.overlap
  if link > 0 and @replacements.get(link - 1) is some(next) {
    GapLimit { index: next.index, max_gap: next.max_gap, after: next.overlap, through }
  } else {
    GapLimit { index: @index, max_gap: @max_gap, after: none, through }
  }
}

// Reprices one contract, from what had been published by its cutoff or by each reset's closing day.
part checks, closings, waiting
part specs/closings, specs/contracts, specs/waiting
part lemmas/closings

import big { Integer }
import time { Date, epoch_day }
import ./amounts { Price }
import ./deliveries { Correction, Delivery }
import ./editions {
  Edition, Indexes, day_marked_twice, figure, latest_levels, marks_on, published_by, timely,
}
import ./gap_limits { GapLimit, MaxGap }
import ./history { History, late_weight }
import ./lemmas/figures { more_figures_do_no_harm }
import ./prices { Formula, Reset, has_no_long_gap, names_a_long_gap }
import ./problems { Problem }
import ./repeats { first_repeat }
import ./schedule { Fixing, Period }
import ./series { Fraction, Series }
import ./specs/factors { Factor }
import ./steps { is_multiple }

// An index that takes over on the day after `overlap`, a date for which both have a figure.
pub data Replacement { index: Text, overlap: Date, max_gap: MaxGap? = none }

pub data Contract {
  id: Text,
  supplier: Text,
  index: Text,
  max_gap: MaxGap? = none,  // This is only for `index`, since each replacement has its own.
  replacements: List<Replacement> = [],

  // The last day on which an edition can be published and still count.
  cutoff: Date,

  // If it's given, each reset counts only the editions up to its own closing day.
  close_after: CloseAfter? = none,
  formula: Formula,
  deliveries: List<Delivery>,
}

// The path runs as far as the last delivery. The corrections are in the order of the deliveries.
pub data Repriced {
  contract: Text,
  supplier: Text,
  path: List<Reset>,
  corrections: List<Correction>,
}

// A reset's ratio is its average over the opening average. If it has a closing day, both are as
// they stood on that day, so a later revision can't change what the next reset is measured from.
type Reading { ratio: Fraction, closes: Date? = none }

pub fn Contract.reprice(self, indexes: Indexes) -> Repriced fails Problem {
  claim if succeeds { @is_repriced_by(result) }
  claim if succeeds {
    @has_indexes(indexes) and @is_path(@known(indexes), result.path)
  }

  claim if succeeds { has_single_marks(@known(indexes)) }
  claim if fails problem { @is_refused_for(indexes, problem) }
  claim if succeeds {
    @timely_editions(indexes) returns _ and result == @reprice_from(@timely_editions(indexes))
  }

  claim if fails problem {
    if @has_indexes(indexes) {
      @timely_editions(indexes) returns _
        and @reprice_from(@timely_editions(indexes)) fails other
        and other == problem
    } else {
      problem is :unknown_index(name)
        and @index_names().first_where(each => not indexes.has(each)) == name
    }
  }

  for name in @index_names() {
    if not indexes.has(name) { fail Problem.unknown_index(name) }
  }

  // Nothing past this line can see a late edition.
  @reprice_from(@timely_editions(indexes))
}

fn Contract.timely_editions(self, indexes: Indexes) -> List<List<Edition>> {
  claim identical(result, @known(indexes)) and @are_timely(result)
  claim result.size == @index_names().size
  claim every at, name in @index_names() {
    indexes.has(name) and identical(result[at], timely(indexes[name], @cutoff))
  }

  @index_names().map(name => published_by(indexes[name], @cutoff))
}

fn Contract.index_names(self) -> List<Text> { [@index] + @replacements.map(each => each.index) }

// `editions` has those of the contract's index, and then those of each replacement.
fn Contract.reprice_from(self, editions: [List<Edition>]) -> Repriced {
  proved require @are_timely(editions)
  claim if succeeds { @is_repriced_by(result) }
  claim if succeeds {
    @is_path(editions, result.path) and has_single_marks(editions)
  }

  claim if fails problem { @has_problem(editions, problem) }

  fixings = @checked_fixings(editions)
  path = @path(editions, fixings)
  corrections = @deliveries.map(delivery => delivery.correction(path))
  Repriced { contract: @id, supplier: @supplier, path, corrections }
}

// Returns a reset for each fixing. The first is the opening price.
fn Contract.path(self, editions: [List<Edition>], fixings: [Fixing]) -> List<Reset> {
  proved require @has_sound_terms(fixings), @are_timely(editions)
  claim if succeeds {
    @is_path(editions, result) and @formula.has_rounded_prices(result)
  }

  claim if succeeds {
    result.size > 0 and result[0].price == @formula.opening_price and @formula.keeps_limits(result)
  }

  claim if fails problem { @has_problem(editions, problem) }

  // Until the first reset, no price depends on the index.
  if fixings.size == 1 {
    path: List<Reset> = [@formula.opening(fixings[0])]
    prove @is_path_on(editions, fixings, Series.of(Map()), path)
    return path
  }

  series = @linked_series(editions, fixings[fixings.size - 1].averaged.last)
  limits = @gap_limits()
  prove @is_basis(editions, fixings, series)
  histories = if @close_after is none { List<History>() } else { histories_of(editions) }
  var path = List<Reset>(), anchor = 0, anchor_ratio = Fraction.one()
  for at, fixing in fixings {
    invariant path.size == at and anchor == @formula.anchor(path, at)
    invariant @is_ratio(editions, fixings, anchor, path.get(anchor)?.closes, anchor_ratio)
    invariant @begins_path(editions, fixings, path)
    invariant @formula.keeps_limits(path) and @formula.has_rounded_prices(path)
    invariant @formula.has_figures(series, fixings[..at])
    invariant has_no_long_gap(series, fixings[..at], limits)

    // This is judged at the cutoff, so a reset that passes has closed by then.
    if @formula.shortfall(series, fixing, limits) is some(problem) {
      prove @formula.is_refused_for(series, fixings, problem)
        or names_a_long_gap(series, fixings, limits, problem)
      fail problem
    }

    if at == 0 {
      path.push(@formula.opening(fixing))
      continue
    }

    Reading { ratio, closes } = if @close_after is some(days) {
      @closed_reading(days, histories, limits, fixings, path)
    } else {
      Reading { ratio: series.ratio(fixings[0].averaged, fixing.averaged) }
    }

    growth = ratio.over(anchor_ratio)
    spec since = anchor_at(path, anchor)
    prove @is_ratio(editions, fixings, at, closes, ratio)
    prove @is_growth(editions, fixings, at, since, closes, growth)
    prove if @formula.cannot_price(since.price, growth, path[at - 1]) {
      @leads_out_of_range(editions, fixings, path)
    }

    reset = Reset { ..@formula.reset(fixing, path[anchor].price, growth, path[at - 1]), closes }
    prove @is_reset(editions, fixings, at, since, path[at - 1], reset)
    if not @formula.carry_over and reset.outcome is not :held {
      anchor = at
      anchor_ratio = ratio
    }

    path.push(reset)
  }

  prove @is_path_on(editions, fixings, series, path)
  path
}

fn Contract.gap_limits(self) -> List<GapLimit> {
  claim result == @limits()

  List.filled_by(@replacements.size + 1, link => @gap_limit(link))
}

// Link 0 is the index that the contract starts on.
fn Contract.gap_limit(self, link: Int) -> GapLimit {
  claim result.index == @index_at(link) and result.max_gap == @max_gap_at(link)
  claim if 0 <= link <= @replacements.size and @has_overlaps_in_order() {
    every date: Date {
      result.is_in_force(time.epoch_day(date)) == (@links_for(date) == link)
    }
  }

  through = @replacements.get(link)?.overlap
  if link > 0 and @replacements.get(link - 1) is some(next) {
    GapLimit { index: next.index, max_gap: next.max_gap, after: next.overlap, through }
  } else {
    GapLimit { index: @index, max_gap: @max_gap, after: none, through }
  }
}

fn Contract.linked_series(self, editions: [List<Edition>], through: Date) -> Series {
  proved require @has_overlaps_in_order()
  claim if succeeds { @is_linked(editions, @links_for(through), result) }
  claim if fails problem { @lacks_overlap(editions, through, problem) }

  var series = Series.of(latest_levels(editions[0]))
  for at, replacement in @replacements {
    invariant @is_linked(editions, at, series)
    invariant every earlier in @replacements[..at] { earlier.overlap < through }
    invariant every date: Date {
      if at == 0 or date >= @replacements[at - 1].overlap {
        (series.at(date) > 0) == (figure_at(editions, at, date) > 0)
      }
    }

    // A replacement can be agreed before it has any figures.
    if replacement.overlap >= through { break }

    series = series.linked_to(Series.of(latest_levels(editions[at + 1])), replacement.overlap)
      else fail Problem.no_overlap(
        from: @index_names()[at],
        to: replacement.index,
        overlap: replacement.overlap,
      )
  }

  series
}

// Whether the path begins at the opening price and keeps to the step limits and to `round_to`, and
// each delivery is corrected just once, at that path's price.
pub spec fn Contract.is_repriced_by(self, repriced: Repriced) -> Bool {
  repriced.contract == @id
    and repriced.supplier == @supplier
    and repriced.path.size > 0
    and repriced.path[0].price == @formula.opening_price
    and @formula.keeps_limits(repriced.path)
    and @formula.has_rounded_prices(repriced.path)
    and repriced.corrections.size == @deliveries.size
    and every at, delivery in @deliveries {
      delivery.is_corrected_by(repriced.corrections[at], repriced.path)
        and is_multiple(repriced.corrections[at].price, @formula.round_to)
        and every earlier in 0..at { @deliveries[earlier].id != delivery.id }
    }
}

// Reprices one contract, from what had been published by its cutoff or by each reset's closing day.
part checks, closings, paths, readings, waiting
part specs/closings, specs/contracts, specs/paths, specs/waiting
part lemmas/closings, lemmas/readings

import big { Integer }
import time { Date, epoch_day }
import ./amounts { Price }
import ./deliveries { Correction, Delivery }
import ./editions {
  Edition, Indexes, day_marked_twice, figure, latest_levels, marks_on, published_by, timely,
}
import ./gap_limits { GapLimit, MaxGap }
import ./history { History, late_weight }
import ./lemmas/figures { linking_fills_no_gap, linking_loses_no_figure, more_figures_do_no_harm }
import ./prices { Formula, Reset, has_no_long_gap, names_a_long_gap }
import ./problems { Problem }
import ./repeats { first_repeat }
import ./schedule {
  Fixing, Period, a_fixing_needs_a_figure, every_reset_has_a_fixing, fixings_are_in_order,
}
import ./series { Fraction, Series, days_of }
import ./specs/factors { Factor }
import ./steps { is_multiple }

// An index that takes over on the day after `overlap`, a date for which both have a figure.
pub data Replacement { index: Text, overlap: Date, max_gap: MaxGap? = none }

pub data Contract {
  id: Text,
  supplier: Text,
  index: Text,
  max_gap: MaxGap? = none,  // This is only for `index`, since each replacement has its own.
  replacements: List<Replacement> = [],

  // The last day on which an edition can be published and still count.
  cutoff: Date,

  // If it's given, each reset counts only the editions up to its own closing day.
  close_after: CloseAfter? = none,
  formula: Formula,
  deliveries: List<Delivery>,
}

// The path runs as far as the last delivery. The corrections are in the order of the deliveries.
pub data Repriced {
  contract: Text,
  supplier: Text,
  path: List<Reset>,
  corrections: List<Correction>,
}

pub fn Contract.reprice(self, indexes: Indexes) -> Repriced fails Problem {
  claim if succeeds { @is_repriced_by(result) }
  claim if succeeds {
    @has_indexes(indexes) and @is_path(@known(indexes), result.path)
  }

  claim if succeeds { has_single_marks(@known(indexes)) }
  claim if fails problem { @is_refused_for(indexes, problem) }
  claim if succeeds {
    @timely_editions(indexes) returns _ and result == @reprice_from(@timely_editions(indexes))
  }

  claim if fails problem {
    if @has_indexes(indexes) {
      @timely_editions(indexes) returns _
        and @reprice_from(@timely_editions(indexes)) fails other
        and other == problem
    } else {
      problem is :unknown_index(name)
        and @index_names().first_where(each => not indexes.has(each)) == name
    }
  }

  for name in @index_names() {
    if not indexes.has(name) { fail Problem.unknown_index(name) }
  }

  // Nothing past this line can see a late edition.
  @reprice_from(@timely_editions(indexes))
}

fn Contract.timely_editions(self, indexes: Indexes) -> List<List<Edition>> {
  claim identical(result, @known(indexes)) and @are_timely(result)
  claim result.size == @index_names().size
  claim every at, name in @index_names() {
    indexes.has(name) and identical(result[at], timely(indexes[name], @cutoff))
  }

  @index_names().map(name => published_by(indexes[name], @cutoff))
}

fn Contract.index_names(self) -> List<Text> { [@index] + @replacements.map(each => each.index) }

// `editions` has those of the contract's index, and then those of each replacement.
fn Contract.reprice_from(self, editions: [List<Edition>]) -> Repriced {
  proved require @are_timely(editions)
  claim if succeeds { @is_repriced_by(result) }
  claim if succeeds {
    @is_path(editions, result.path) and has_single_marks(editions)
  }

  claim if fails problem { @has_problem(editions, problem) }

  // Each of these can refuse the contract, so their order decides which problem is reported.
  fixings = @checked_fixings(editions)
  path = @path(editions, fixings)
  corrections = @deliveries.map(delivery => delivery.correction(path))
  Repriced { contract: @id, supplier: @supplier, path, corrections }
}

// Whether the path begins at the opening price and keeps to the step limits and to `round_to`, and
// each delivery is corrected just once, at that path's price.
pub spec fn Contract.is_repriced_by(self, repriced: Repriced) -> Bool {
  repriced.contract == @id
    and repriced.supplier == @supplier
    and repriced.path.size > 0
    and repriced.path[0].price == @formula.opening_price
    and @formula.keeps_limits(repriced.path)
    and @formula.has_rounded_prices(repriced.path)
    and repriced.corrections.size == @deliveries.size
    and every at, delivery in @deliveries {
      delivery.is_corrected_by(repriced.corrections[at], repriced.path)
        and is_multiple(repriced.corrections[at].price, @formula.round_to)
        and every earlier in 0..at { @deliveries[earlier].id != delivery.id }
    }
}

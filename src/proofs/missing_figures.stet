// Proves that no price averages a week or month that has no figure, or a longer gap than its
// contract allows. This goes by the book alone, and not by the levels, the limits or the fixings
// that the code works out.
import time { Date, epoch_day }
import ../../repricing { Book, reprice }
import ../contracts { Contract, figure_at, last_averaged }
import ../editions { Indexes }
import ../lemmas/figures { linking_fills_no_gap }
import ../prices { Reset }
import ../schedule { Fixing, Period, every_reset_has_a_fixing, fixings_are_in_order }
import ../series { Series }

// One of the weeks or months that the `n`th reset averages. The start counts as reset 0.
pub spec data Need { n: Int, reset: Date, period: Period }

// A book gets no statement if an average that it needs has a week or month with no figure.
pub proof fn a_missing_figure_gives_no_statement(book: Book, contract: Contract, need: Need) {
  require book.contracts.has(contract), has_gap(contract, book.indexes, need)
  claim not (reprice(book) returns _)

  prove every fixings: List<Fixing>, series: Series, path: List<Reset> {
    not contract.is_path_on(contract.known(book.indexes), fixings, series, path)
  } by {
    a_gap_has_no_path(contract, book.indexes, need, fixings, series, path)
  }
}

spec fn has_gap(contract: Contract, indexes: Indexes, need: Need) -> Bool {
  formula = contract.formula
  formula.schedule.is_reset_day(formula.start, need.n, need.reset)
    and is_needed(contract, need.n, need.reset)
    and formula.schedule.needs_figure(need.reset, need.period)
    and every date: Date {
      if need.period.first <= date <= need.period.last { not is_published(contract, indexes, date) }
    }
}

// Some days in a row that the `n`th reset averages, on all of which one link is in force.
pub spec data Run { n: Int, fixing: Fixing, link: Int, days: Period }

// Nor does it get one if a reset averages more days in a row with no figure than their index's
// `max_gap`. That includes the opening average.
pub proof fn a_long_gap_gives_no_statement(book: Book, contract: Contract, run: Run) {
  require book.contracts.has(contract), is_long_gap(contract, book.indexes, run)
  claim not (reprice(book) returns _)

  prove every fixings: List<Fixing>, series: Series, path: List<Reset> {
    not contract.is_path_on(contract.known(book.indexes), fixings, series, path)
  } by {
    a_long_gap_has_no_path(contract, book.indexes, run, fixings, series, path)
  }
}

spec fn is_long_gap(contract: Contract, indexes: Indexes, run: Run) -> Bool {
  averaged = run.fixing.averaged
  contract.formula.schedule.is_fixing(contract.formula.start, run.n, run.fixing)
    and is_needed(contract, run.n, run.fixing.date)
    and averaged.first <= run.days.first <= run.days.last <= averaged.last
    and contract.max_gap_at(run.link) is some(most)
    and epoch_day(run.days.last) - epoch_day(run.days.first) + 1 > most
    and every date: Date {
      if run.days.first <= date <= run.days.last {
        contract.links_for(date) == run.link and not is_published(contract, indexes, date)
      }
    }
}

// Whether the average for the `n`th reset is needed. The opening one is, once any other is.
spec fn is_needed(contract: Contract, n: Int, reset: Date) -> Bool {
  n == 0 and not contract.is_new()
    or n > 0 and any delivery in contract.deliveries { reset <= delivery.date }
}

// Whether the index that's in force on `date` had a figure for it by the cutoff.
spec fn is_published(contract: Contract, indexes: Indexes, date: Date) -> Bool {
  editions = indexes.get(contract.index_at(contract.links_for(date))) else []
  any edition in editions {
    edition.published <= contract.cutoff and edition.levels.has(date)
  }
}

proof fn a_gap_has_no_path(
  contract: Contract,
  indexes: Indexes,
  need: Need,
  fixings: [Fixing],
  series: Series,
  path: [Reset],
) {
  require has_gap(contract, indexes, need)

  spec editions = contract.known(indexes)
  claim not contract.is_path_on(editions, fixings, series, path)

  if not contract.is_path_on(editions, fixings, series, path) { return }
  spec formula = contract.formula
  every_reset_has_a_fixing(
    formula.schedule,
    formula.start,
    contract.last_day(),
    fixings,
    need.n,
    need.reset,
  )
  fixings_are_in_order(formula.schedule, formula.start, contract.last_day(), fixings)
  spec links = contract.links_for(last_averaged(fixings))
  prove every date: Date {
    if need.period.first <= date <= need.period.last { series.at(date) == 0 }
  } by {
    no_figure_counts(contract, indexes, date)
    linking_fills_no_gap(contract, editions, links, date)
  }

  prove series.count(need.period) == 0
}

proof fn a_long_gap_has_no_path(
  contract: Contract,
  indexes: Indexes,
  run: Run,
  fixings: [Fixing],
  series: Series,
  path: [Reset],
) {
  require is_long_gap(contract, indexes, run)

  spec editions = contract.known(indexes)
  claim not contract.is_path_on(editions, fixings, series, path)

  if not contract.is_path_on(editions, fixings, series, path) { return }
  spec formula = contract.formula
  every_reset_has_a_fixing(
    formula.schedule,
    formula.start,
    contract.last_day(),
    fixings,
    run.n,
    run.fixing.date,
  )
  fixings_are_in_order(formula.schedule, formula.start, contract.last_day(), fixings)
  prove fixings[run.n] == run.fixing
  prove contract.links_for(run.days.first) == run.link
  spec links = contract.links_for(last_averaged(fixings))
  prove run.link <= links
  spec limit = contract.limits()[run.link]
  prove every day in epoch_day(run.days.first)..=epoch_day(run.days.last) {
    limit.lacks_figure(series, run.fixing.averaged, day)
  } by {
    a_day_lacks_its_figure(contract, indexes, run, links, series, day)
  }

  prove limit.is_breach(series, run.fixing.averaged, run.days)
}

proof fn a_day_lacks_its_figure(
  contract: Contract,
  indexes: Indexes,
  run: Run,
  links: Int,
  series: Series,
  day: Int,
) {
  require is_long_gap(contract, indexes, run), 0 <= run.link <= links <= contract.replacements.size
  require contract.is_linked(contract.known(indexes), links, series)
  require epoch_day(run.days.first) <= day <= epoch_day(run.days.last)
  claim contract.limits()[run.link].lacks_figure(series, run.fixing.averaged, day)

  spec date = time.date_of_epoch_day(day)
  prove run.days.first <= date <= run.days.last
  no_figure_counts(contract, indexes, date)
  linking_fills_no_gap(contract, contract.known(indexes), links, date)
}

proof fn no_figure_counts(contract: Contract, indexes: Indexes, date: Date) {
  require not is_published(contract, indexes, date)
  claim figure_at(contract.known(indexes), contract.links_for(date), date) == 0
}

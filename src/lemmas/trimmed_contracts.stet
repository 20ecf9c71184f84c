// Shows that a contract's path or problem on its trimmed editions is also one on those in the book.
import time { Date }
import ../contracts { Anchor, Contract, as_of, figure_at, has_single_marks }
import ../editions { Edition, Indexes, marks_on }
import ../prices { Reset }
import ../problems { Problem }
import ../schedule { Fixing, Period }
import ../series { Fraction, Series }
import ../trimming { are_trimmed, is_trimmed, trimming_is_timely, trimming_keeps_each_figure }
import ./figures { more_figures_do_no_harm }

pub proof fn trimming_changes_no_answer(contract: Contract, indexes: Indexes, trimmed: Indexes) {
  require are_trimmed(indexes, trimmed)

  spec whole = contract.known(indexes)
  spec short = contract.known(trimmed)
  claim contract.has_indexes(trimmed) == contract.has_indexes(indexes)
  claim if has_single_marks(short) { has_single_marks(whole) }
  claim every path: List<Reset> {
    if contract.is_path(short, path) { contract.is_path(whole, path) }
  }

  claim every problem: Problem {
    if contract.is_refused_for(trimmed, problem) { contract.is_refused_for(indexes, problem) }
  }

  prove every link in 0..=contract.replacements.size {
    is_trimmed(whole[link], short[link])
      and every day: Date { marks_on(whole[link], day) == marks_on(short[link], day) }
  } by {
    spec a = indexes.get(contract.index_at(link)) else []
    spec b = trimmed.get(contract.index_at(link)) else []
    trimming_is_timely(a, b, contract.cutoff)
  }

  same_levels(contract, whole, short)
  prove every fixings: List<Fixing> { has_same_resets(contract, whole, short, fixings) } by {
    same_resets(contract, whole, short, fixings)
  }

  same_answers(contract, whole, short)
}

spec fn each_is_trimmed(whole: [List<Edition>], short: [List<Edition>]) -> Bool {
  whole.size == short.size and every link, each in whole { is_trimmed(each, short[link]) }
}

spec fn has_same_levels(
  contract: Contract,
  whole: [List<Edition>],
  short: [List<Edition>],
) -> Bool {
  every link in 0..=contract.replacements.size {
    every date: Date {
      figure_at(short, link, date) == figure_at(whole, link, date)
        and contract.level(short, link, date) == contract.level(whole, link, date)
    }
  }
}

spec fn has_same_resets(
  contract: Contract,
  whole: [List<Edition>],
  short: [List<Edition>],
  fixings: [Fixing],
) -> Bool {
  every path: List<Reset> {
    (if contract.begins_path(short, fixings, path) { contract.begins_path(whole, fixings, path) })
      and if contract.leads_out_of_range(short, fixings, path) {
        contract.leads_out_of_range(whole, fixings, path)
      }
  }
}

proof fn same_levels(contract: Contract, whole: [List<Edition>], short: [List<Edition>]) {
  require each_is_trimmed(whole, short)
  claim has_same_levels(contract, whole, short)

  prove every link in 0..=contract.replacements.size {
    every date: Date { figure_at(short, link, date) == figure_at(whole, link, date) }
  } by {
    if link < whole.size { trimming_keeps_each_figure(whole[link], short[link], date) }
  }
}

proof fn same_sources(
  contract: Contract,
  whole: [List<Edition>],
  short: [List<Edition>],
  fixings: [Fixing],
  at: Int,
) {
  require each_is_trimmed(whole, short)
  claim every closes: Date?, series: Series {
    if contract.is_source(short, fixings, at, closes, series) {
      contract.is_source(whole, fixings, at, closes, series)
    }
  }

  same_levels(contract, whole, short)
  prove every day: Date {
    has_same_levels(contract, as_of(whole, day), as_of(short, day))
  } by {
    prove every link, each in whole {
      is_trimmed(as_of(whole, day)[link], as_of(short, day)[link])
    } by {
      trimming_is_timely(each, short[link], day)
    }
  }

  prove every day: Date, fixing: Fixing {
    contract.can_average(as_of(short, day), fixing)
      == contract.can_average(as_of(whole, day), fixing)
  } by {
    more_figures_do_no_harm(contract, as_of(short, day), as_of(whole, day))
    more_figures_do_no_harm(contract, as_of(whole, day), as_of(short, day))
  }

  prove every day: Date {
    contract.is_closing_day(short, fixings, at, day)
      == contract.is_closing_day(whole, fixings, at, day)
  }

  prove every day: Date, from: Period, to: Period, series: Series {
    if contract.compares(as_of(short, day), from, to, series) {
      contract.compares(as_of(whole, day), from, to, series)
    }
  }
}

proof fn same_resets(
  contract: Contract,
  whole: [List<Edition>],
  short: [List<Edition>],
  fixings: [Fixing],
) {
  require each_is_trimmed(whole, short)
  claim has_same_resets(contract, whole, short, fixings)

  prove every at in 0..fixings.size {
    every anchor: Anchor, closes: Date?, growth: Fraction {
      if contract.is_growth(short, fixings, at, anchor, closes, growth) {
        contract.is_growth(whole, fixings, at, anchor, closes, growth)
      }
    }
  } by {
    same_ratios(contract, whole, short, fixings, at)
    same_ratios(contract, whole, short, fixings, anchor.at)
  }

  prove every at in 0..fixings.size {
    every anchor: Anchor, last: Reset, reset: Reset {
      if contract.is_reset(short, fixings, at, anchor, last, reset) {
        contract.is_reset(whole, fixings, at, anchor, last, reset)
      }
    }
  }
}

proof fn same_ratios(
  contract: Contract,
  whole: [List<Edition>],
  short: [List<Edition>],
  fixings: [Fixing],
  at: Int,
) {
  require each_is_trimmed(whole, short)
  claim every closes: Date?, ratio: Fraction {
    if contract.is_ratio(short, fixings, at, closes, ratio) {
      contract.is_ratio(whole, fixings, at, closes, ratio)
    }
  }

  same_sources(contract, whole, short, fixings, at)
}

proof fn same_answers(contract: Contract, whole: [List<Edition>], short: [List<Edition>]) {
  require has_same_levels(contract, whole, short)
  require every fixings: List<Fixing> { has_same_resets(contract, whole, short, fixings) }
  claim every path: List<Reset> {
    if contract.is_path(short, path) { contract.is_path(whole, path) }
  }

  claim every problem: Problem {
    if problem is not :repeated_mark(_, _) and contract.has_problem(short, problem) {
      contract.has_problem(whole, problem)
    }
  }

  prove every fixings: List<Fixing>, series: Series {
    if contract.is_basis(short, fixings, series) { contract.is_basis(whole, fixings, series) }
  }
}

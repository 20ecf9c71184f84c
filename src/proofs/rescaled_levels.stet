// Proves that multiplying every level in an index's editions changes no statement. Each index may
// have its own factor.
import time { Date }
import ../../repricing { Book, reprice }
import ../contracts { Contract, has_single_marks }
import ../editions { Edition, marks_on, same_marks }
import ../lemmas/proportions { proportion_on_each_day_is_enough }
import ../series { Series }
import ../specs/changes { change_by, change_for }
import ../specs/factors { Factor }
import ./new_bases { Move, are_in_proportion, timely_figures_scale }
import ./proportional_figures { proportional_figures_change_no_statement }

// Whether the books differ only in that each index's levels have been multiplied by some factor.
pub spec fn is_rescaled(before: Book, after: Book) -> Bool {
  identical(before.contracts, after.contracts) and every name: Text {
    before.indexes.has(name) == after.indexes.has(name) and any factor: Factor {
      scales(factor, before.indexes.get(name) else [], after.indexes.get(name) else [])
    }
  }
}

spec fn scales(factor: Factor, before: [Edition], after: [Edition]) -> Bool {
  factor.times > 0
    and factor.over > 0
    and before.size == after.size
    and every at, edition in before { scales_edition(factor, edition, after[at]) }
}

// A mark's two levels may be multiplied too, or left as they are.
spec fn scales_edition(factor: Factor, before: Edition, after: Edition) -> Bool {
  before.published == after.published
    and (before.rebased is none) == (after.rebased is none)
    and before.to() * after.from() == after.to() * before.from()
    and every date: Date { factor.takes(before.level_on(date), after.level_on(date)) }
}

// Both books get the same statement, or both are refused.
pub proof fn rescaling_changes_no_statement(before: Book, after: Book) {
  require is_rescaled(before, after)
  claim if reprice(before) returns a and reprice(after) returns b { a == b }
  claim if reprice(before) returns _ { reprice(after) never fails }
  claim if reprice(after) returns _ { reprice(before) never fails }

  prove every contract in before.contracts {
    change_for(contract, before, after).is_proportional()
  } by {
    prove every day: Date { change_by(day, contract, before, after).scales_indexes() } by {
      rescaling_scales_the_figures(day, contract, before, after)
    }

    proportion_on_each_day_is_enough(contract, before, after)
  }

  prove every contract in before.contracts {
    has_single_marks(contract.known(before.indexes))
      == has_single_marks(contract.known(after.indexes))
  } by {
    rescaling_makes_no_pair(contract, before, after)
  }

  proportional_figures_change_no_statement(before, after)
}

// Replacing an index with a rescaled copy of itself only rescales the series.
pub proof fn replacing_by_a_copy_is_a_rescaling(
  factor: Factor,
  series: Series,
  replacement: Series,
  overlap: Date,
) {
  require factor.scales_series(series, replacement)
  claim if series.linked_to(replacement, overlap) is some(linked) {
    Factor { times: replacement.at(overlap), over: 1 }.scales_series(series, linked)
  }
}

proof fn rescaling_makes_no_pair(contract: Contract, before: Book, after: Book) {
  require is_rescaled(before, after)

  spec change = change_for(contract, before, after)
  claim has_single_marks(change.before) == has_single_marks(change.after)

  prove every link in 0..=contract.replacements.size {
    every day: Date {
      marks_on(change.before[link], day) == marks_on(change.after[link], day)
    }
  } by {
    spec name = contract.index_at(link)
    same_marks(
      before.indexes.get(name) else [],
      after.indexes.get(name) else [],
      contract.cutoff,
      day,
    )
  }
}

proof fn rescaling_scales_the_figures(day: Date, contract: Contract, before: Book, after: Book) {
  require is_rescaled(before, after)

  spec change = change_by(day, contract, before, after)
  claim change.scales_indexes()

  prove every link in 0..=contract.replacements.size {
    any factor: Factor { change.scales_figures(link, factor) }
  } by {
    spec a = before.indexes.get(contract.index_at(link)) else []
    spec b = after.indexes.get(contract.index_at(link)) else []

    // It's a move to a new base that starts before every edition, and so marks none.
    prove every factor: Factor {
      if scales(factor, a, b) {
        any other: Factor {
          are_in_proportion(other, change.before[link], change.after[link])
        }
      }
    } by {
      spec move = Move { published: Date { year: 0, month: 1, day: 1 }, at: -1, factor }
      timely_figures_scale(move, a, b, day)
    }
  }
}

// Proves that multiplying every level in an index's editions changes no statement. Each index may
// have its own factor. None of this code runs.
import time { Date }
import ./contracts { Contract }
import ./editions { Edition, figure }
import ./rebasing { Factor }
import ../repricing { Book, reprice }
import ./statements { change_for, rebasing_changes_no_statement }

// Whether the books differ only in that each index's levels have been multiplied by some factor.
pub spec fn is_rescaled(before: Book, after: Book) -> Bool {
  identical(before.contracts, after.contracts) and every name: Text {
    before.indexes.has(name) == after.indexes.has(name) and any factor: Factor {
      scales(factor, before.indexes.get(name) else [], after.indexes.get(name) else [])
    }
  }
}

spec fn scales(factor: Factor, before: [Edition], after: [Edition]) -> Bool {
  factor.times > 0
    and factor.over > 0
    and before.size == after.size
    and every at, edition in before { scales_edition(factor, edition, after[at]) }
}

spec fn scales_edition(factor: Factor, before: Edition, after: Edition) -> Bool {
  before.published == after.published
    and every date: Date { factor.takes(before.level_on(date), after.level_on(date)) }
}

// Both books get the same statement, or both are refused.
pub proof fn rescaling_changes_no_statement(before: Book, after: Book) {
  require is_rescaled(before, after)
  claim if reprice(before) returns a and reprice(after) returns b { a == b }
  claim if reprice(before) returns _ { reprice(after) never fails }
  claim if reprice(after) returns _ { reprice(before) never fails }

  prove every contract in before.contracts { change_for(contract, before, after).holds() } by {
    rescaling_is_a_rebasing(contract, before, after)
  }

  rebasing_changes_no_statement(before, after)
}

proof fn rescaling_is_a_rebasing(contract: Contract, before: Book, after: Book) {
  require is_rescaled(before, after)

  spec change = change_for(contract, before, after)
  claim change.holds()

  prove every link in 0..=contract.replacements.size {
    any factor: Factor { change.scales_figures(link, factor) }
  } by {
    spec a = before.indexes.get(contract.index_at(link)) else []
    spec b = after.indexes.get(contract.index_at(link)) else []
    prove every factor: Factor {
      if scales(factor, a, b) { change.scales_figures(link, factor) }
    } by {
      timely_editions_scale(factor, a, b, contract.cutoff)
      figures_scale(factor, change.before[link], change.after[link])
    }
  }
}

proof fn timely_editions_scale(factor: Factor, before: [Edition], after: [Edition], cutoff: Date) {
  require scales(factor, before, after)
  claim scales(
    factor,
    before.filter(edition => edition.published <= cutoff),
    after.filter(edition => edition.published <= cutoff),
  )

  if before.is_empty() { return }
  last = before.size - 1
  timely_editions_scale(factor, before[..last], after[..last], cutoff)
}

proof fn figures_scale(factor: Factor, before: [Edition], after: [Edition]) {
  require scales(factor, before, after)
  claim every date: Date { factor.takes(figure(before, date), figure(after, date)) } by {
    prove every at, edition in before {
      edition.levels.has(date) == after[at].levels.has(date)
    } by {
      prove factor.takes(edition.level_on(date), after[at].level_on(date))
    }
  }
}

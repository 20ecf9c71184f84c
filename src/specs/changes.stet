// The terms for comparing two versions of a contract's editions.
import time { Date }
import ../../repricing { Book }
import ../contracts { Contract, as_of, figure_at }
import ../editions { Edition }
import ../schedule { Fixing }
import ../series { Fraction }
import ./factors { Factor }

// Two versions of the editions that count for a contract. Each has a list for each link.
pub spec data Change { contract: Contract, before: [List<Edition>], after: [List<Edition>] }

// The change that a contract sees between two books.
pub spec fn change_for(contract: Contract, before: Book, after: Book) -> Change {
  Change { contract, before: contract.known(before.indexes), after: contract.known(after.indexes) }
}

// The same, among the editions that had been published by `day`.
pub spec fn change_by(day: Date, contract: Contract, before: Book, after: Book) -> Change {
  Change {
    contract,
    before: contract.known_by(before.indexes, day),
    after: contract.known_by(after.indexes, day),
  }
}

pub spec fn Change.on(self, day: Date) -> Change {
  Change { contract: @contract, before: as_of(@before, day), after: as_of(@after, day) }
}

pub spec fn Change.undone(self) -> Change {
  Change { contract: @contract, before: @after, after: @before }
}

// Whether the figures are in proportion at the cutoff, and on any day on which a reset may close.
pub spec fn Change.is_proportional(self) -> Bool {
  @scales_indexes()
    and if @contract.close_after is not none { @is_proportional_until(@contract.cutoff) }
}

pub spec fn Change.is_proportional_until(self, last: Date) -> Bool {
  every day: Date {
    if day <= last { @on(day).scales_indexes() }
  }
}

// Whether they're in proportion for all that a reset with this closing day depends on.
pub spec fn Change.is_proportional_for(self, closes: Date?) -> Bool {
  if closes is some(day) { @is_proportional_until(day) } else { @scales_indexes() }
}

// Whether all the figures of each index have been multiplied by one factor.
pub spec fn Change.scales_indexes(self) -> Bool {
  opaque

  every link in 0..=@contract.replacements.size {
    any factor: Factor { @scales_figures(link, factor) }
  }
}

pub spec fn Change.scales_figures(self, link: Int, factor: Factor) -> Bool {
  factor.times > 0 and factor.over > 0 and every date: Date {
    factor.takes(figure_at(@before, link, date), figure_at(@after, link, date))
  }
}

pub spec fn Change.scales_levels(self, links: Int, factor: Factor) -> Bool {
  factor.times > 0 and factor.over > 0 and every date: Date {
    factor.takes(@contract.level(@before, links, date), @contract.level(@after, links, date))
  }
}

// Whether the reset at `at` has the same closing day and the same ratio after the change.
pub spec fn Change.keeps_ratio(
  self,
  a_fixings: [Fixing],
  b_fixings: [Fixing],
  at: Int,
  closes: Date?,
) -> Bool {
  opaque

  every a: Fraction, other: Date?, b: Fraction {
    if @contract.is_ratio(@before, a_fixings, at, closes, a)
        and @contract.is_ratio(@after, b_fixings, at, other, b) {
      other == closes and a.equals(b)
    }
  }
}

// Proves that an edition published after a cutoff reopens nothing.
import time { Date }
import ../../repricing { Book, reprice }
import ../contracts { Contract }
import ../editions { Indexes, timely }
import ../lemmas/proportions { no_change_is_proportional }
import ../specs/changes { change_for }
import ../trimming { trim, trimming_is_timely, trimming_is_unique }
import ./proportional_figures { proportional_figures_change_no_statement }

// Whether the indexes that are in both differ only in editions published after `cutoff`.
pub spec fn agree_up_to(cutoff: Date, before: Indexes, after: Indexes) -> Bool {
  every name: Text {
    if before.has(name) and after.has(name) {
      identical(timely(before[name], cutoff), timely(after[name], cutoff))
    }
  }
}

// `reprice` trims the editions before a contract sees them. Indexes that agreed up to a day still
// do, so what's proved of a contract's late editions and closed resets holds within a book too.
pub proof fn trimming_keeps_agreement(day: Date, before: Indexes, after: Indexes) {
  require agree_up_to(day, before, after)
  claim if trim(before) returns a and trim(after) returns b { agree_up_to(day, a, b) }

  if trim(before) returns a and trim(after) returns b {
    prove every name: Text {
      if a.has(name) and b.has(name) { identical(timely(a[name], day), timely(b[name], day)) }
    } by {
      // Up to that day, both are trimmings of the same editions.
      trimming_is_timely(before[name], a[name], day)
      trimming_is_timely(after[name], b[name], day)
      trimming_is_unique(timely(before[name], day), timely(a[name], day), timely(b[name], day))
    }
  }
}

// Adding, changing or removing editions that were published after the cutoff changes nothing.
pub proof fn late_editions_reopen_nothing(contract: Contract, before: Indexes, after: Indexes) {
  require agree_up_to(contract.cutoff, before, after)
  claim if contract.reprice(before) returns a and contract.reprice(after) returns b { a == b }

  // Nor does it change whether the contract is refused, or why. Taking an index's name out of the
  // book does, even if its editions were all late.
  spec same_names = contract.finds_same_indexes(before, after)
  claim if same_names and contract.reprice(before) returns _ { contract.reprice(after) never fails }
  claim if same_names and contract.reprice(after) returns _ { contract.reprice(before) never fails }
  claim if same_names and contract.reprice(before) fails a and contract.reprice(after) fails b {
    a == b
  }

  if not same_names { return }

  // The contract is repriced from the same editions either way.
  prove identical(contract.known(before), contract.known(after))
}

// The same goes for a whole book, with editions that are late for each contract that uses them.
pub proof fn late_editions_change_no_statement(before: Book, after: Book) {
  require identical(before.contracts, after.contracts)
  require every contract in before.contracts {
    sees_no_change(contract, before.indexes, after.indexes)
  }

  claim if reprice(before) returns a and reprice(after) returns b { a == b }
  claim if reprice(before) returns _ { reprice(after) never fails }
  claim if reprice(after) returns _ { reprice(before) never fails }

  // To each contract, that's a rescaling by 1.
  prove every contract in before.contracts {
    change_for(contract, before, after).is_proportional()
  } by {
    no_change_is_proportional(change_for(contract, before, after))
  }

  proportional_figures_change_no_statement(before, after)
}

// Whether each of the indexes that the contract uses has the same editions up to its cutoff.
spec fn sees_no_change(contract: Contract, before: Indexes, after: Indexes) -> Bool {
  contract.finds_same_indexes(before, after) and every link in 0..=contract.replacements.size {
    identical(
      timely(before.get(contract.index_at(link)) else [], contract.cutoff),
      timely(after.get(contract.index_at(link)) else [], contract.cutoff),
    )
  }
}

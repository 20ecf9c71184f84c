// Proves that an edition published after a cutoff reopens nothing. None of this code runs.
import time { Date }
import ./contracts { Contract }
import ./editions { Indexes }

// Whether the indexes that are in both differ only in editions published after `cutoff`.
pub spec fn agree_up_to(cutoff: Date, before: Indexes, after: Indexes) -> Bool {
  every name: Text {
    if before.has(name) and after.has(name) {
      identical(
        before[name].filter(edition => edition.published <= cutoff),
        after[name].filter(edition => edition.published <= cutoff),
      )
    }
  }
}

// Adding, changing or removing editions that were published after the cutoff changes nothing.
pub proof fn late_editions_reopen_nothing(contract: Contract, before: Indexes, after: Indexes) {
  require agree_up_to(contract.cutoff, before, after)
  claim if contract.reprice(before) returns a and contract.reprice(after) returns b { a == b }

  // Nor does it change whether the contract is refused, or why. Taking an index's name out of the
  // book does, even if its editions were all late.
  spec same_names = contract.finds_same_indexes(before, after)
  claim if same_names and contract.reprice(before) returns _ { contract.reprice(after) never fails }
  claim if same_names and contract.reprice(after) returns _ { contract.reprice(before) never fails }
  claim if same_names and contract.reprice(before) fails a and contract.reprice(after) fails b {
    a == b
  }

  if not same_names { return }
  prove identical(contract.known(before), contract.known(after))
  prove contract.has_indexes(before) == contract.has_indexes(after)
}

// Proves that two books get the same statement if each index's figures are in proportion. The
// proofs about late editions, rescaled levels and new bases each show that their change is one of
// these.
import ../../repricing { Book, Refusal, Statement, owed_to, reprice, settles }
import ../contracts { Repriced, has_single_marks }
import ../lemmas/no_new_problem { proportion_brings_no_problem }
import ../lemmas/proportions { proportion_goes_both_ways, proportion_keeps_the_path }
import ../prices { Reset }
import ../schedule { Fixing, fixings_are_in_order }
import ../series { Series }
import ../specs/changes { Change, change_for }

// Whether the books differ only in the scale of the figures that count for each contract. That
// covers an edition that restates every earlier figure on a new base.
pub spec fn has_proportional_figures(before: Book, after: Book) -> Bool {
  identical(before.contracts, after.contracts) and every contract in before.contracts {
    contract.finds_same_indexes(before.indexes, after.indexes)
      and change_for(contract, before, after).is_proportional()
  }
}

// Whether none of the contracts has an index with two marks from one day, up to its cutoff.
pub spec fn has_no_pair(book: Book) -> Bool {
  every contract in book.contracts { has_single_marks(contract.known(book.indexes)) }
}

// Both books get the same statement, or both are refused, unless just one has a pair of marks.
pub proof fn proportional_figures_change_no_statement(before: Book, after: Book) {
  require has_proportional_figures(before, after)
  claim if reprice(before) returns a and reprice(after) returns b { a == b }
  claim if reprice(before) returns _ and has_no_pair(after) { reprice(after) never fails }
  claim if reprice(after) returns _ and has_no_pair(before) { reprice(before) never fails }

  prove every contract in after.contracts {
    change_for(contract, after, before).is_proportional()
  } by {
    proportion_goes_both_ways(change_for(contract, before, after))
  }

  if reprice(before) returns a and reprice(after) returns b {
    same_contracts(before, after, a.contracts, b.contracts)
  }

  if reprice(before) returns a and has_no_pair(after) and reprice(after) fails refusal {
    no_refusal(before, after, a, refusal)
  }

  if reprice(after) returns b and has_no_pair(before) and reprice(before) fails refusal {
    no_refusal(after, before, b, refusal)
  }
}

pub proof fn no_refusal(before: Book, after: Book, statement: Statement, refusal: Refusal) {
  require has_proportional_figures(before, after), has_no_pair(after)
  require before.is_repriced_by(statement.contracts), settles(statement.notes, statement.contracts)
  claim not after.is_refused_for(refusal)

  match refusal {
    :repeated_contract(_) => {}
    :in_contract(_, problem) => {
      prove every at, contract in before.contracts {
        not contract.is_refused_for(after.indexes, problem)
      } by {
        proportion_brings_no_problem(
          change_for(contract, before, after),
          statement.contracts[at],
          problem,
        )
      }
    }
    :note_too_large(supplier) => {
      prove every other: List<Repriced> {
        if after.is_repriced_by(other) { other == statement.contracts }
      } by {
        same_contracts(before, after, statement.contracts, other)
      }

      // The supplier's total is the same, and it fitted in a note before.
      prove -(1 << 63) < owed_to(supplier, statement.contracts) < 1 << 63
    }
  }
}

proof fn same_contracts(before: Book, after: Book, a: [Repriced], b: [Repriced]) {
  require has_proportional_figures(before, after), before.is_repriced_by(a), after.is_repriced_by(b)
  claim a == b

  prove every at, contract in before.contracts { a[at] == b[at] } by {
    same_contract(change_for(contract, before, after), a[at], b[at])
  }
}

proof fn same_contract(change: Change, a: Repriced, b: Repriced) {
  require change.is_proportional()
  require change.contract.is_repriced_by(a), change.contract.is_path(change.before, a.path)
  require change.contract.is_repriced_by(b), change.contract.is_path(change.after, b.path)
  claim a == b

  spec contract = change.contract
  proportion_keeps_the_path(change, a.path, b.path)

  // Only one price is in force on each day, so the path decides the corrections.
  prove every fixings: List<Fixing>, series: Series {
    if contract.is_path_on(change.before, fixings, series, a.path) { is_in_order(a.path) }
  } by {
    fixings_are_in_order(
      contract.formula.schedule,
      contract.formula.start,
      contract.last_day(),
      fixings,
    )
    prove every at, reset in a.path { reset.date == fixings[at].date }
  }
}

spec fn is_in_order(path: [Reset]) -> Bool {
  every at, later in path {
    every earlier in 0..at { path[earlier].date < later.date }
  }
}

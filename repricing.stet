// The library's entry point. It reprices a buyer's contracts, and settles with each supplier.
pub module

import json { Json }
import ./src/amounts
import ./src/contracts { has_single_marks }
import ./src/deliveries
import ./src/editions
import ./src/gap_limits
import ./src/lemmas/trimmed_contracts { trimming_changes_no_answer }
import ./src/prices
import ./src/problems
import ./src/repeats { first_repeat }
import ./src/schedule
import ./src/steps
import ./src/trimming { trim }

// Nothing calls these. They're imported so that they're proved along with the library.
import ./src/proofs/closed_resets
import ./src/proofs/late_editions
import ./src/proofs/late_revisions
import ./src/proofs/missing_figures
import ./src/proofs/new_bases
import ./src/proofs/new_contracts
import ./src/proofs/problems_are_found
import ./src/proofs/proportional_figures
import ./src/proofs/rescaled_levels

// The parts of a book.
pub type Indexes = editions.Indexes
pub type Edition = editions.Edition
pub type BaseChange = editions.BaseChange
pub type Contract = contracts.Contract
pub type Replacement = contracts.Replacement
pub type Formula = prices.Formula
pub type Schedule = schedule.Schedule
pub type Unit = schedule.Unit
pub type StepRules = steps.StepRules
pub type Movement = steps.Movement
pub type Delivery = deliveries.Delivery

// The parts of a statement or a refusal.
pub type Repriced = contracts.Repriced
pub type Reset = prices.Reset
pub type Period = schedule.Period
pub type Outcome = steps.Outcome
pub type Correction = deliveries.Correction
pub type Problem = problems.Problem

// The numbers in them.
pub type Money = amounts.Money
pub type Charge = amounts.Charge
pub type Units = amounts.Units
pub type Quantity = amounts.Quantity
pub type PerUnit = amounts.PerUnit
pub type Price = amounts.Price
pub type Points = amounts.Points
pub type Level = amounts.Level
pub type Percentage = steps.Percentage
pub type Percent = steps.Percent
pub type Amount = steps.Amount
pub type Count = schedule.Count
pub type Lag = schedule.Lag
pub type MaxGap = gap_limits.MaxGap
pub type CloseAfter = contracts.CloseAfter

pub data Book { indexes: Indexes, contracts: List<Contract> }
pub Book is Json

// The contracts are in the book's order, and the suppliers in the order of their first contracts.
pub data Statement { contracts: List<Repriced>, notes: List<Note> }
pub Statement is Json

// After a debit the buyer pays `amount`, and after a credit the supplier does.
pub data Note { supplier: Text, kind: NoteKind, amount: Charge }
pub type NoteKind = debit | credit | settled

pub type Refusal =
  | in_contract(contract: Text, problem: Problem)
  | repeated_contract(contract: Text)
  | note_too_large(supplier: Text)

pub Refusal is Shown {
  fn text(self) -> Text {
    match self {
      :in_contract(contract, problem) => "contract {contract}: {problem}"
      :repeated_contract(contract) => "contract {contract} is listed twice"
      :note_too_large(supplier) => "the total for {supplier} is too large"
    }
  }
}

// One bad contract refuses the whole book, since a supplier's total would be wrong without it.
pub fn reprice(book: Book) -> Statement fails Refusal {
  claim if succeeds { book.is_repriced_by(result.contracts) }
  claim if succeeds {
    every at, contract in book.contracts {
      result.contracts[at] == contract.reprice(trim(book.indexes))
    }
  }

  claim if succeeds { settles(result.notes, result.contracts) }
  claim if succeeds {
    notes_for(result.contracts) returns _ and result.notes == notes_for(result.contracts)
  }

  claim if fails refusal { book.is_refused_for(refusal) }

  // The reason is the contract's own, which no late edition can change.
  claim if fails :in_contract(id, problem) {
    any contract in book.contracts {
      contract.id == id and contract.reprice(trim(book.indexes)) fails own and own == problem
    }
  }

  if first_repeat(book.contracts, contract => contract.id) is some(id) {
    fail :repeated_contract(id)
  }

  indexes = trim(book.indexes)
  var contracts = List<Repriced>()
  for contract in book.contracts {
    proof trimming_changes_no_answer(contract, book.indexes, indexes)
    repriced = contract.reprice(indexes) catch problem { fail :in_contract(contract.id, problem) }

    contracts.push(repriced)
  }

  notes = notes_for(contracts)
  Statement { contracts, notes }
}

fn notes_for(contracts: [Repriced]) -> List<Note> fails Refusal {
  claim if succeeds { settles(result, contracts) }
  claim if fails refusal {
    refusal is :note_too_large(supplier) and is_too_large(owed_to(supplier, contracts))
  }

  var totals = Map<Text, i128>()
  for at, contract in contracts {
    invariant every supplier: Text {
      (totals.get(supplier) else 0) == owed_to(supplier, contracts[..at])
    }

    invariant every supplier, _ in totals {
      any done in contracts[..at] { done.supplier == supplier }
    }

    totals.get_or_insert(contract.supplier, 0) += contract.corrections.sum(
      each => i128(each.adjustment.units)
    )
  }

  totals.entry_list().map(total => note_for(total.key, total.value))
}

fn note_for(supplier: Str, cents: i128) -> Note fails Refusal {
  claim if succeeds { result.supplier == supplier and result.is_for(cents) }
  claim if fails refusal {
    refusal is :note_too_large(name) and name == supplier and is_too_large(cents)
  }

  amount = Int.of(max(cents, -cents)) else fail :note_too_large(supplier)
  kind: NoteKind = if cents > 0 { :debit } else if cents < 0 { :credit } else { :settled }
  Note { supplier, kind, amount: Money.units(amount) }
}

// Whether `refusal` names something that really is wrong with the book.
pub spec fn Book.is_refused_for(self, refusal: Refusal) -> Bool {
  match refusal {
    :repeated_contract(id) => any at, contract in @contracts {
      contract.id == id and any earlier in 0..at { @contracts[earlier].id == id }
    }
    :in_contract(id, problem) => any contract in @contracts {
      contract.id == id and contract.is_refused_for(@indexes, problem)
    }
    :note_too_large(supplier) => any contracts: List<Repriced> {
      @is_repriced_by(contracts) and is_too_large(owed_to(supplier, contracts))
    }
  }
}

pub spec fn Book.is_repriced_by(self, contracts: [Repriced]) -> Bool {
  contracts.size == @contracts.size and every at, contract in @contracts {
    contract.is_repriced_by(contracts[at])
      and contract.has_indexes(@indexes)
      and has_single_marks(contract.known(@indexes))
      and contract.is_path(contract.known(@indexes), contracts[at].path)
      and every earlier in 0..at { @contracts[earlier].id != contract.id }
  }
}

spec fn is_too_large(cents: Int) -> Bool { max(cents, -cents) >= 1 << 63 }

// Whether each supplier has just one note, which is for the adjustments to its own deliveries, and
// nobody else has any.
pub spec fn settles(notes: [Note], contracts: [Repriced]) -> Bool {
  (every contract in contracts {
    any note in notes { note.supplier == contract.supplier }
  })
    and every at, note in notes {
      note.is_for(owed_to(note.supplier, contracts))
        and (any contract in contracts { contract.supplier == note.supplier })
        and every earlier in 0..at { notes[earlier].supplier != note.supplier }
    }
}

pub spec fn owed_to(supplier: Str, contracts: [Repriced]) -> Int {
  contracts.sum(contract => if contract.supplier == supplier { owed_under(contract) } else { 0 })
}

spec fn owed_under(contract: Repriced) -> Int {
  contract.corrections.sum(each => each.adjustment.units)
}

pub spec fn Note.is_for(self, cents: Int) -> Bool {
  match @kind {
    :debit => cents > 0 and @amount.units == cents
    :credit => cents < 0 and @amount.units == -cents
    :settled => cents == 0 and @amount.units == 0
  }
}

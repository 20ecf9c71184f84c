// Tries the rules for closing a reset on random books.
import random
import time { Date }
import ../contracts { Contract, Repriced }
import ../editions { BaseChange, Indexes }
import ../model
import ../prices { Reset }
import ./answers { problem_of }
import ./books { random_book, random_revision }

// Returns the contract's part of a statement that was drawn up on `today`, or none if it was
// refused.
fn repriced_on(today: Date, take contract: Contract, take indexes: Indexes) -> Repriced? {
  contract.deliveries.retain(delivery => delivery.date <= today)
  for name in indexes.keys() { indexes[name].retain(edition => edition.published <= today) }
  contract.reprice(indexes) catch _ { none }
}

// Whether a revision of this date's figure, published on `today`, may still move a price.
fn is_open(date: Date, today: Date, contract: Contract, path: [Reset]) -> Bool {
  contract.replacements.any(link => link.overlap == date) or path.any(reset => {
    reset.averaged.first <= date <= reset.averaged.last and (reset.closes else today) >= today
  })
}

test "what a statement shows as closed is the same in the last statement" (seed: u64) {
  book = random_book(seed)
  for contract in book.contracts {
    if contract.close_after is none { continue }

    last = contract.reprice(book.indexes) catch _ { continue }
    for today in last.path.filter_map(reset => reset.closes) {
      earlier = repriced_on(today, contract, book.indexes) else continue
      for at, reset in earlier.path {
        if reset.closes is some(closes) and closes <= today { expect last.path[at] == reset }
      }

      for correction in earlier.corrections {
        if correction.closes is some(closes) and closes <= today {
          expect last.corrections.has(correction)
        }
      }
    }
  }
}

test "an edition from the day after a reset closed moves only later ones" (seed: u64) {
  book = random_book(seed)
  var rng = random.new(seed)
  for contract in book.contracts {
    before = contract.reprice(book.indexes) catch _ { continue }
    at = rng.below(before.path.size)
    late = before.path[at].closes?.plus_days(1) else continue
    var indexes = copy book.indexes
    for name in indexes.keys() {
      indexes[name].insert(0, random_revision(edit rng, :daily, late))
      if rng.below(2) == 0 { indexes[name][0].rebased = BaseChange { from: 3, to: 2 } }
    }

    if model.repeated_marks(contract, indexes).first() is some(pair) {
      expect problem_of(contract, indexes) == pair
      continue
    }

    after = contract.reprice(indexes)
    expect after.path[..at + 1] == before.path[..at + 1]
    expect after == model.repriced(contract, indexes)
  }
}

test "revising figures that only closed resets average changes no price" (seed: u64) {
  book = random_book(seed)
  var rng = random.new(seed)
  for contract in book.contracts {
    before = contract.reprice(book.indexes) catch _ { continue }
    var indexes = copy book.indexes
    for today in before.path.filter_map(reset => reset.closes?.plus_days(1)) {
      var revision = random_revision(edit rng, :daily, today)
      revision.levels.retain((date, _) => not is_open(date, today, contract, before.path))
      for name in indexes.keys() { indexes[name].push(revision) }
    }

    expect contract.reprice(indexes) == before
  }
}

test "close_after changes no refusal, and past the cutoff it changes no price" (seed: u64) {
  book = random_book(seed)
  for contract in book.contracts {
    plain = Contract { ..contract, close_after: none }
    expect problem_of(contract, book.indexes) == problem_of(plain, book.indexes)

    expected = plain.reprice(book.indexes) catch _ { continue }
    path = Contract { ..contract, close_after: 1000 }.reprice(book.indexes).path
    expect path.map(reset => Reset { ..reset, closes: none }) == expected.path
  }
}

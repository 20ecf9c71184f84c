// Makes each change that mustn't move a price to random books.
import random
import time { Date }
import ../../repricing { reprice }
import ../amounts { Level, Points }
import ../contracts { Contract }
import ../editions { BaseChange, Edition, Indexes, latest_levels, published_by }
import ../model
import ../prices { Formula }
import ./answers { expect_alike, expect_refused_as_modeled, problem_of }
import ./books { good_book, random_book, random_revision }
import ./editing { listed_whole, moved_to_a_new_base, rescaled }

test "an edition from the day after a contract's cutoff leaves it as it was" (seed: u64) {
  var book = good_book(seed), rng = random.new(seed)
  contract = book.contracts.first() else return
  before = reprice(book).contracts[0]
  late = contract.cutoff.plus_days(1) else panic("the date is ordinary")
  for name in book.indexes.keys() {
    book.indexes[name].push(random_revision(edit rng, :daily, late))
  }

  expect reprice(book).contracts[0] == before
}

test "adding or removing late editions changes neither a price nor a refusal" (seed: u64) {
  book = random_book(seed)
  var rng = random.new(seed)
  for contract in book.contracts {
    late = contract.cutoff.plus_days(1) else panic("the date is ordinary")
    var more = copy book.indexes, fewer = copy book.indexes
    for name in book.indexes.keys() {
      more[name].insert(0, random_revision(edit rng, :daily, late))
      if rng.below(2) == 0 { more[name][0].rebased = BaseChange { from: 3, to: 1 } }
      fewer[name].retain(edition => edition.published < late)
    }

    expect_alike(contract, book.indexes, more)
    expect_alike(contract, book.indexes, fewer)
  }
}

test "rescaling each index by its own factor leaves the statement as it was" (
  seed: u64,
  factors: [u32; 6],
) {
  var book = good_book(seed)
  before = reprice(book)
  for at, name in book.indexes.keys() {
    for edit edition in book.indexes[name] { edition = rescaled(edition, factors[at]) }
  }

  expect reprice(book) == before
}

test "rescaling changes neither a price nor a refusal" (seed: u64, factors: [u32; 6]) {
  book = random_book(seed)
  var indexes = Indexes()
  for at, name in book.indexes.keys() {
    indexes[name] = book.indexes[name].map(edition => rescaled(edition, factors[at]))
  }

  for contract in book.contracts { expect_alike(contract, book.indexes, indexes) }
}

test "restating every figure on a new base changes neither a price nor a refusal" (
  seed: u64,
  factors: [u32; 6],
) {
  book = random_book(seed)
  for contract in book.contracts {
    var indexes = copy book.indexes
    for at, name in book.indexes.keys() {
      var levels = Map<Date, Level>()
      for date, level in latest_levels(published_by(indexes[name], contract.cutoff)) {
        levels[date] = Points.units(level.to_int() else panic("it's small"))
      }

      indexes[name].push(rescaled(Edition { published: contract.cutoff, levels }, factors[at]))
    }

    expect_alike(contract, book.indexes, indexes)
  }
}

test "a marked new base, from any edition on, changes no answer unless it makes a pair of marks" (
  seed: u64,
  factors: [(u16, u16); 6],
) {
  book = random_book(seed)
  var indexes = Indexes(), rng = random.new(seed)
  for at, name in book.indexes.keys() {
    (from, to) = factors[at]
    editions = book.indexes[name]
    indexes[name] = moved_to_a_new_base(editions, rng.below(editions.size), from, to)
  }

  for contract in book.contracts {
    if model.repeated_marks(contract, indexes) == model.repeated_marks(contract, book.indexes) {
      expect_alike(contract, book.indexes, indexes)
    } else {
      expect_refused_as_modeled(contract, indexes)
    }
  }
}

test "listing unchanged figures again in later editions changes no statement" (seed: u64) {
  var book = good_book(seed), rng = random.new(seed)
  before = reprice(book)
  for name in book.indexes.keys() {
    edit editions = book.indexes[name]

    // This one has nothing new.
    published = editions[0].published.plus_days(rng.below(9)) else panic("the date is ordinary")
    editions = listed_whole(editions + [Edition { published, levels: Map() }], converts: true)
  }

  expect reprice(book) == before
}

test "a contract with no reset yet fares the same with no editions, but for a pair of marks" (
  seed: u64,
) {
  book = random_book(seed)
  var unpublished = Indexes()
  for name in book.indexes.keys() { unpublished[name] = [] }
  for contract in book.contracts {
    first_week =
      contract.deliveries.filter(each => time.days_between(contract.formula.start, each.date) < 7)
    new_contract = Contract { ..contract, deliveries: first_week }
    if model.repeated_marks(contract, book.indexes).is_empty() {
      expect_alike(new_contract, book.indexes, unpublished)
    } else {
      expect_refused_as_modeled(new_contract, book.indexes)
    }
  }
}

test "a round_to of 0.0001 changes neither a price nor a refusal" (seed: u64) {
  book = random_book(seed)
  for contract in book.contracts {
    plain = Contract { ..contract, formula: Formula { ..contract.formula, round_to: none } }
    finest = Contract { ..contract, formula: Formula { ..contract.formula, round_to: 0.0001 } }
    expect problem_of(finest, book.indexes) == problem_of(plain, book.indexes)

    expected = plain.reprice(book.indexes) catch _ { continue }
    expect finest.reprice(book.indexes) == expected
  }
}

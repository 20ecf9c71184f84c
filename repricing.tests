import random
import time { Date }
import ./src/deliveries { Delivery }
import ./src/editions { Edition, latest_levels, published_by }
import ./tests/fixtures { day, edition_of }
import ./src/model
import ./src/prices { Formula }
import ./src/random_books { good_book, random_book, random_revision }
import ./tests/books { book_of }

// Each invoice gets a contract of its own, with one delivery that should have cost 200.
fn invoiced(invoices: [(Str, Charge)]) -> Book {
  var book = book_of([edition_of(day(2, 1), [(day(1, 1), 100)])])
  terms = book.contracts.remove(0)
  for at, (supplier, charged) in invoices {
    delivery = Delivery { id: "A", date: day(2, 1), quantity: 100, charged }
    book.contracts.push(Contract { ..terms, id: "C{at}", supplier, deliveries: [delivery] })
  }

  book
}

test "each supplier gets one note, netted over its contracts" {
  book = invoiced([("Mill", 190), ("Dairy", 200.01), ("Mill", 203), ("Farm", 199), ("Farm", 201)])
  expect reprice(book).notes == [
    Note { supplier: "Mill", kind: :debit, amount: 7 },
    Note { supplier: "Dairy", kind: :credit, amount: 0.01 },
    Note { supplier: "Farm", kind: :settled, amount: 0 },
  ]
}

test "an empty book has an empty statement" {
  expect reprice(invoiced([])) == Statement { contracts: [], notes: [] }
}

test "a refusal names its contract" {
  var book = invoiced([("Mill", 200), ("Dairy", 200)])
  book.contracts[1].index = "cheese"
  expect reprice(book) fails :in_contract("C1", :unknown_index("cheese"))
  book.contracts[1].id = "C0"
  expect reprice(book) fails :repeated_contract("C0")
}

test "a total that doesn't fit is refused" {
  most = Money.units(Int.max_value())
  expect reprice(invoiced([("Mill", most), ("Mill", most)])) fails :note_too_large("Mill")
}

fn Note.signed_cents(self) -> Int {
  if @kind is :credit { -@amount.units } else { @amount.units }
}

test "every reset, correction and note matches a plain model" (seed: u64) {
  book = good_book(seed)
  statement = reprice(book)
  var owed = Map<Text, Int>()
  for at, contract in book.contracts {
    expected = model.repriced(contract, book.indexes)
    expect statement.contracts[at] == expected
    owed.get_or_insert(contract.supplier, 0) += expected.corrections.sum(
      each => each.adjustment.units
    )
  }

  expect statement.notes.map(note => (note.supplier, note.signed_cents()))
    == owed.map((supplier, cents) => (supplier, cents))
}

// Returns the case's name, without what it holds.
fn kind_of(problem: Problem) -> Text {
  match problem {
    :unknown_index(_) => "unknown_index"
    :overlaps_out_of_order => "overlaps_out_of_order"
    :no_overlap(_, _, _) => "no_overlap"
    :open_at_cutoff(_, _) => "open_at_cutoff"
    :no_figure(_, _) => "no_figure"
    :gap_too_long(_, _, _) => "gap_too_long"
    :repeated_mark(_, _) => "repeated_mark"
    :repeated_delivery(_) => "repeated_delivery"
    :delivered_before_start(_) => "delivered_before_start"
    :opening_price_not_rounded => "opening_price_not_rounded"
    :before_year_zero | :price_out_of_range(_) | :charge_too_large(_) => "out_of_range"
  }
}

fn problem_of(contract: Contract, indexes: Indexes) -> Problem? {
  _ = contract.reprice(indexes) catch problem { return problem }
  none
}

test "a contract is refused just when the model finds a problem, and for one that it finds" (
  seed: u64,
) {
  book = random_book(seed)
  for contract in book.contracts {
    expected = model.problems(contract, book.indexes)
    match problem_of(contract, book.indexes) {
      some(problem) => expect expected.has(problem)
      none => expect expected == []
    }
  }
}

fn is_missing_figures(problem: Problem) -> Bool {
  problem is :no_figure(_, _) | :gap_too_long(_, _, _)
}

test "of several gaps and empty weeks or months, the model's first is reported" (seed: u64) {
  book = random_book(seed)
  for contract in book.contracts {
    if problem_of(contract, book.indexes) is some(problem) and is_missing_figures(problem) {
      expect model.problems(contract, book.indexes).first_where(is_missing_figures) == problem
    }
  }
}

test "a book is refused for the first contract that is" (seed: u64) {
  book = random_book(seed)
  for contract in book.contracts {
    problem = problem_of(contract, book.indexes) else continue
    expect reprice(book) fails :in_contract(id, reported)
      and id == contract.id
      and reported == problem
    return
  }
}

test "random books have every ordinary refusal, and price every frequency of index" {
  var seen = Map<Text, Int>()
  for seed in 0..50 {
    book = random_book(u64(seed))
    for contract in book.contracts {
      seen.increment(problem_of(contract, book.indexes).map(kind_of) else contract.index.cut(' ').0)
    }
  }

  expect seen.keys().sorted() == [
    "daily", "delivered_before_start", "gap_too_long", "monthly", "no_figure", "no_overlap",
    "open_at_cutoff", "opening_price_not_rounded", "overlaps_out_of_order", "repeated_delivery",
    "repeated_mark", "unknown_index", "weekly",
  ]
  expect seen["daily"] + seen["weekly"] + seen["monthly"] >= 150
}

test "an edition from the day after a contract's cutoff leaves it as it was" (seed: u64) {
  var book = good_book(seed), rng = random.new(seed)
  contract = book.contracts.first() else return
  before = reprice(book).contracts[0]
  late = contract.cutoff.plus_days(1) else panic("the date is ordinary")
  for name in book.indexes.keys() {
    book.indexes[name].push(random_revision(edit rng, :daily, late))
  }

  expect reprice(book).contracts[0] == before
}

test "rescaling each index by its own factor leaves the statement as it was" (
  seed: u64,
  factors: [u32; 6],
) {
  var book = good_book(seed)
  before = reprice(book)
  for at, name in book.indexes.keys() {
    for edit edition in book.indexes[name] { edition = rescaled(edition, factors[at]) }
  }

  expect reprice(book) == before
}

// Expects the same prices and corrections from both sets of indexes, or the same refusal.
fn expect_alike(contract: Contract, before: Indexes, after: Indexes) {
  expect problem_of(contract, after) == problem_of(contract, before)
  if problem_of(contract, before) is none {
    expect contract.reprice(after) == contract.reprice(before)
  }
}

fn expect_refused_as_modeled(contract: Contract, indexes: Indexes) {
  expect contract.reprice(indexes) fails problem and model.problems(contract, indexes).has(problem)
}

test "adding or removing late editions changes neither a price nor a refusal" (seed: u64) {
  book = random_book(seed)
  var rng = random.new(seed)
  for contract in book.contracts {
    late = contract.cutoff.plus_days(1) else panic("the date is ordinary")
    var more = copy book.indexes, fewer = copy book.indexes
    for name in book.indexes.keys() {
      more[name].insert(0, random_revision(edit rng, :daily, late))
      if rng.below(2) == 0 { more[name][0].rebased = BaseChange { from: 3, to: 1 } }
      fewer[name].retain(edition => edition.published < late)
    }

    expect_alike(contract, book.indexes, more)
    expect_alike(contract, book.indexes, fewer)
  }
}

test "a contract with no reset yet fares the same with no editions, but for a pair of marks" (
  seed: u64,
) {
  book = random_book(seed)
  var unpublished = Indexes()
  for name in book.indexes.keys() { unpublished[name] = [] }
  for contract in book.contracts {
    first_week =
      contract.deliveries.filter(each => time.days_between(contract.formula.start, each.date) < 7)
    new_contract = Contract { ..contract, deliveries: first_week }
    if model.repeated_marks(contract, book.indexes).is_empty() {
      expect_alike(new_contract, book.indexes, unpublished)
    } else {
      expect_refused_as_modeled(new_contract, book.indexes)
    }
  }
}

fn rescaled(take edition: Edition, factor: u32) -> Edition {
  for date in edition.levels.keys() { edition.levels[date] *= Int(factor) + 1 }
  edition
}

test "rescaling changes neither a price nor a refusal" (seed: u64, factors: [u32; 6]) {
  book = random_book(seed)
  var indexes = Indexes()
  for at, name in book.indexes.keys() {
    indexes[name] = book.indexes[name].map(edition => rescaled(edition, factors[at]))
  }

  for contract in book.contracts { expect_alike(contract, book.indexes, indexes) }
}

test "nor does an edition that restates every figure on a new base" (seed: u64, factors: [u32; 6]) {
  book = random_book(seed)
  for contract in book.contracts {
    var indexes = copy book.indexes
    for at, name in book.indexes.keys() {
      var levels = Map<Date, Level>()
      for date, level in latest_levels(published_by(indexes[name], contract.cutoff)) {
        levels[date] = Points.units(level.to_int() else panic("it's small"))
      }

      indexes[name].push(rescaled(Edition { published: contract.cutoff, levels }, factors[at]))
    }

    expect_alike(contract, book.indexes, indexes)
  }
}

// Multiplies the levels by `to` from the edition at `first` on, and by `from` before it. That's a
// move by `to / from`, and a rescaling by `from` that keeps the levels whole.
fn moved_to_a_new_base(
  take editions: List<Edition>,
  first: Int,
  from: u16,
  to: u16,
) -> List<Edition> {
  start = (editions[first].published, first)
  for at, edit edition in editions {
    edition = rescaled(edition, if (edition.published, at) < start { from } else { to })
  }

  mark = editions[first].rebased else BaseChange { from: 1, to: 1 }
  editions[first].rebased = BaseChange {
    from: mark.from * (Int(from) + 1),
    to: mark.to * (Int(to) + 1),
  }

  editions
}

test "nor does a marked move to a new base, from any edition on, unless it makes a pair" (
  seed: u64,
  factors: [(u16, u16); 6],
) {
  book = random_book(seed)
  var indexes = Indexes(), rng = random.new(seed)
  for at, name in book.indexes.keys() {
    (from, to) = factors[at]
    editions = book.indexes[name]
    indexes[name] = moved_to_a_new_base(editions, rng.below(editions.size), from, to)
  }

  for contract in book.contracts {
    if model.repeated_marks(contract, indexes) == model.repeated_marks(contract, book.indexes) {
      expect_alike(contract, book.indexes, indexes)
    } else {
      expect_refused_as_modeled(contract, indexes)
    }
  }
}

// Has each edition also list every earlier figure. At a new base, those are converted or left as
// they were written. The levels are first rescaled, so that converting them is exact.
fn listed_whole(take editions: List<Edition>, converts: Bool) -> List<Edition> {
  for mark in editions.filter_map(edition => edition.rebased) {
    for edit edition in editions { edition = rescaled(edition, u32(mark.from.units - 1)) }
  }

  var standing = Map<Date, Level>()
  for at in List.filled_by(editions.size, at => at).sorted_by(at => editions[at].published) {
    if converts and editions[at].rebased is some(mark) {
      for date in standing.keys() {
        standing[date] = Points.units(standing[date].units / mark.from.units * mark.to.units)
      }
    }

    for date, level in editions[at].levels { standing[date] = level }
    editions[at].levels = standing
  }

  editions
}

test "listing unchanged figures again in later editions changes no statement" (seed: u64) {
  var book = good_book(seed), rng = random.new(seed)
  before = reprice(book)
  for name in book.indexes.keys() {
    edit editions = book.indexes[name]

    // This one has nothing new.
    published = editions[0].published.plus_days(rng.below(9)) else panic("the date is ordinary")
    editions = listed_whole(editions + [Edition { published, levels: Map() }], converts: true)
  }

  expect reprice(book) == before
}

test "the same number on a new base is a revision, as the model has it" (seed: u64) {
  var book = good_book(seed)
  for name in book.indexes.keys() {
    book.indexes[name] = listed_whole(book.indexes[name], converts: false)
  }

  expect reprice(book).contracts == book.contracts.map(each => model.repriced(each, book.indexes))
}

test "random resets close when they're due, after a wait and on the cutoff" {
  var seen = Map<Text, Int>()
  for seed in 0..20 {
    book = random_book(u64(seed))
    for contract in book.contracts {
      repriced = contract.reprice(book.indexes) catch _ { continue }
      for reset in repriced.path {
        closes = reset.closes else continue
        is_due = time.days_between(reset.date, closes) == contract.close_after
        seen.increment(
          if is_due { "due" } else if closes < contract.cutoff { "wait" } else { "cutoff" }
        )
      }
    }
  }

  expect seen.size == 3 and seen.all((_, count) => count >= 20)
}

// Returns the contract's part of a statement that was drawn up on `today`, or none if it was
// refused.
fn repriced_on(today: Date, take contract: Contract, take indexes: Indexes) -> Repriced? {
  contract.deliveries.retain(delivery => delivery.date <= today)
  for name in indexes.keys() { indexes[name].retain(edition => edition.published <= today) }
  contract.reprice(indexes) catch _ { none }
}

test "what a statement shows as closed is the same in the last statement" (seed: u64) {
  book = random_book(seed)
  for contract in book.contracts {
    if contract.close_after is none { continue }

    last = contract.reprice(book.indexes) catch _ { continue }
    for today in last.path.filter_map(reset => reset.closes) {
      earlier = repriced_on(today, contract, book.indexes) else continue
      for at, reset in earlier.path {
        if reset.closes is some(closes) and closes <= today { expect last.path[at] == reset }
      }

      for correction in earlier.corrections {
        if correction.closes is some(closes) and closes <= today {
          expect last.corrections.has(correction)
        }
      }
    }
  }
}

test "an edition from the day after a reset closed moves only later ones" (seed: u64) {
  book = random_book(seed)
  var rng = random.new(seed)
  for contract in book.contracts {
    before = contract.reprice(book.indexes) catch _ { continue }
    at = rng.below(before.path.size)
    late = before.path[at].closes?.plus_days(1) else continue
    var indexes = copy book.indexes
    for name in indexes.keys() {
      indexes[name].insert(0, random_revision(edit rng, :daily, late))
      if rng.below(2) == 0 { indexes[name][0].rebased = BaseChange { from: 3, to: 2 } }
    }

    if model.repeated_marks(contract, indexes).first() is some(pair) {
      expect problem_of(contract, indexes) == pair
      continue
    }

    after = contract.reprice(indexes)
    expect after.path[..at + 1] == before.path[..at + 1]
    expect after == model.repriced(contract, indexes)
  }
}

// Whether a revision of this date's figure, published on `today`, may still move a price.
fn is_open(date: Date, today: Date, contract: Contract, path: [Reset]) -> Bool {
  contract.replacements.any(link => link.overlap == date) or path.any(reset => {
    reset.averaged.first <= date <= reset.averaged.last and (reset.closes else today) >= today
  })
}

test "revising figures that only closed resets average changes no price" (seed: u64) {
  book = random_book(seed)
  var rng = random.new(seed)
  for contract in book.contracts {
    before = contract.reprice(book.indexes) catch _ { continue }
    var indexes = copy book.indexes
    for today in before.path.filter_map(reset => reset.closes?.plus_days(1)) {
      var revision = random_revision(edit rng, :daily, today)
      revision.levels.retain((date, _) => not is_open(date, today, contract, before.path))
      for name in indexes.keys() { indexes[name].push(revision) }
    }

    expect contract.reprice(indexes) == before
  }
}

test "close_after changes no refusal, and past the cutoff it changes no price" (seed: u64) {
  book = random_book(seed)
  for contract in book.contracts {
    plain = Contract { ..contract, close_after: none }
    expect problem_of(contract, book.indexes) == problem_of(plain, book.indexes)

    expected = plain.reprice(book.indexes) catch _ { continue }
    path = Contract { ..contract, close_after: 1000 }.reprice(book.indexes).path
    expect path.map(reset => Reset { ..reset, closes: none }) == expected.path
  }
}

test "a round_to of 0.0001 changes neither a price nor a refusal" (seed: u64) {
  book = random_book(seed)
  for contract in book.contracts {
    plain = Contract { ..contract, formula: Formula { ..contract.formula, round_to: none } }
    finest = Contract { ..contract, formula: Formula { ..contract.formula, round_to: 0.0001 } }
    expect problem_of(finest, book.indexes) == problem_of(plain, book.indexes)

    expected = plain.reprice(book.indexes) catch _ { continue }
    expect finest.reprice(book.indexes) == expected
  }
}

fn Book.post_adjustments(edit self) {
  statement = reprice(self)
  for at, repriced in statement.contracts {
    for line, correction in repriced.corrections {
      @contracts[at].deliveries[line].adjustments.push(correction.adjustment)
    }
  }
}

test "after each round of revisions is posted, nothing more is owed" (seed: u64) {
  var book = good_book(seed)
  book.post_adjustments()
  expect reprice(book).notes.all(note => note.kind is :settled)

  for edit contract in book.contracts {
    extended = Contract { ..contract, cutoff: day(12, 31, 9999) }
    if model.repeated_marks(extended, book.indexes).is_empty() {
      contract = extended
    } else {
      expect_refused_as_modeled(extended, book.indexes)
    }
  }

  book.post_adjustments()
  expect reprice(book).notes.all(note => note.kind is :settled)
}

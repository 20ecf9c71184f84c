import repricing { BaseChange, Book, Edition, Level, Replacement }
import time { Date }
import ./books { book_of, expect_first_delivery_at }
import ./fixtures { day, edition_of }

fn rebased(published: Date, from: Level, to: Level, levels: [(Date, Level)] = []) -> Edition {
  Edition { ..edition_of(published, levels), rebased: BaseChange { from, to } }
}

fn january_at_200() -> Edition { edition_of(day(2, 1), [(day(1, 1), 200)]) }

// The market is flat, and January isn't restated.
fn halved_from_february() -> Book {
  book_of([january_at_200(), rebased(day(3, 1), 200, 100, [(day(2, 1), 100)])])
}

test "a new base moves no price if it's marked, and is read as a move if it isn't" {
  var book = halved_from_february()
  if each(false, true) { book.indexes["cheddar"].reverse() }
  expect_first_delivery_at(book, 2, :settled, 0)
  for edit edition in book.indexes["cheddar"] { edition.rebased = none }
  expect_first_delivery_at(book, 1, :credit, 1000)
}

test "within a day, an edition that's listed earlier is on the old base" {
  var book = halved_from_february()
  book.indexes["cheddar"].insert(1, edition_of(day(3, 1), [(day(1, 1), 160)]))
  expect_first_delivery_at(book, 2.5, :debit, 500)
  book.indexes["cheddar"].swap(1, 2)
  expect_first_delivery_at(book, 1.25, :credit, 750)
}

test "a rebased edition's own revisions are on the new base" {
  var book = halved_from_february()
  book.indexes["cheddar"][1].levels[day(1, 1)] = 80
  expect_first_delivery_at(book, 2.5, :debit, 500)
}

test "new bases compound with no rounding, and need no figures of their own" {
  var book = book_of([
    january_at_200(),
    rebased(day(3, 1), 3, 1, [(day(2, 1), 70)]),
    rebased(day(4, 1), 1_000_000, 1),
  ])
  book.contracts[0].cutoff = day(each(3, 12), 31)
  expect_first_delivery_at(book, 2.1, :debit, 100)
}

test "a rebased edition that's past the cutoff is ignored whole" {
  var book = halved_from_february()
  book.indexes["cheddar"].push(rebased(day(4, 1), 100, 10, [(day(2, 1), 11)]))
  book.contracts[0].cutoff = day(3, 31)
  expect_first_delivery_at(book, 2, :settled, 0)
  book.contracts[0].cutoff = day(4, 1)
  expect_first_delivery_at(book, 2.2, :debit, 200)
}

test "a mark puts an earlier overlap figure on the new base" {
  var book = book_of([january_at_200(), rebased(day(2, 15), 7, 3)])
  book.indexes["blocks"] = [
    edition_of(day(2, 1), [(day(1, 1), 50)]),
    rebased(day(3, 1), 50, 100, [(day(2, 1), 110)]),
  ]
  book.contracts[0].replacements = [Replacement { index: "blocks", overlap: day(1, 1) }]
  expect_first_delivery_at(book, 2.2, :debit, 200)
}

test "the most extreme changes of base cancel out exactly" {
  var book = halved_from_february()
  book.indexes["cheddar"][0].published = day(1, 1)
  for n in 1..=20 {
    book.indexes["cheddar"].push(rebased(day(1, n), 9_000_000_000_000, 0.000001))
    book.indexes["cheddar"].push(rebased(day(2, n), 0.000001, 9_000_000_000_000))
  }

  expect_first_delivery_at(book, 2, :settled, 0)
}

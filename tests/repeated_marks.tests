import repricing { BaseChange, Book, Replacement, reprice }
import ./books { expect_first_delivery_at, monthly_book }
import ./fixtures { day, notice }

// The market is flat, and the edition of 10 March halves the index's base.
fn halved() -> Book {
  var book = monthly_book([200, 100, 100])
  book.indexes["cheddar"][1].rebased = BaseChange { from: 200, to: 100 }
  book
}

fn expect_pair(book: Book, index: Str = "cheddar") {
  expect reprice(book) fails refusal
    and "{refusal}"
      == "contract cheese: {index} has two editions marked rebased that were published on 2026-03-10"
}

test "a marked edition that's listed twice is refused, even if no figures are needed" {
  var book = halved()
  expect_first_delivery_at(book, 2, :settled, 0)
  marked = book.indexes["cheddar"][1]
  book.indexes["cheddar"].insert(each(0..4), marked)
  expect_pair(book)
  book.contracts[0].deliveries = []
  expect_pair(book)
}

test "two different marks on one day are refused" {
  var book = halved()
  book.indexes["cheddar"].push(notice(day(3, 10)))
  expect_pair(book)
}

test "a pair counts in a planned replacement, but not in an index that no contract names" {
  var book = halved()
  book.indexes["blocks"] = [notice(day(3, 10)), notice(day(3, 10))]
  expect_first_delivery_at(book, 2, :settled, 0)
  book.contracts[0].replacements = [Replacement { index: "blocks", overlap: day(9, 30) }]
  expect_pair(book, "blocks")

  // Each of two indexes may have a mark on that day.
  book.indexes["blocks"].truncate(1)
  expect_first_delivery_at(book, 2, :settled, 0)
}

test "an unmarked edition may be listed twice, and a pair after the cutoff is ignored" {
  var book = halved()
  march = book.indexes["cheddar"][2]
  book.indexes["cheddar"] += [march, notice(day(1, 5, 2027)), notice(day(1, 5, 2027))]
  expect_first_delivery_at(book, 2, :settled, 0)
}

test "a pair on the cutoff counts, and of several pairs the earliest is named" {
  var book = halved()
  book.indexes["cheddar"] += [notice(day(6, 1)), notice(day(6, 1)), notice(day(3, 10))]
  expect_pair(book)
  book.contracts[0].cutoff = day(3, 10)
  book.contracts[0].deliveries.truncate(1)
  expect_pair(book)
}

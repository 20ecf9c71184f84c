// With `close_after`, and `carry_over` off, a reset is measured from a ratio that has closed.
import repricing { BaseChange, Book, Level, Price, Replacement, reprice }
import ./books { delivery_on, expect_first_delivery_at, expect_prices, monthly_book, resets_of }
import ./fixtures { day, edition_of }

fn chained(levels: [Level]) -> Book {
  var book = monthly_book(levels)
  book.contracts[0].close_after = 0
  book.contracts[0].formula.carry_over = false
  book
}

// This comes out ten days after March has closed.
fn correct_february(edit book: Book) {
  book.indexes["cheddar"].push(edition_of(day(3, 20), [(day(2, 28), 100)]))
}

fn formula_prices(book: Book) -> List<Price> { resets_of(book).map(reset => reset.formula_price) }

test "a misprint that's corrected too late moves only the reset that closed on it" {
  var book = chained([100, 110, 100])
  uncorrected = reprice(book)
  correct_february(edit book)
  expect formula_prices(book) == [2.2, 2]
  expect_prices(book, [2.2, 2], :debit, 200)
  expect reprice(book) == uncorrected
  expect uncorrected.contracts[0].path.map(reset => reset.closes) == [none, day(3, 10), day(4, 10)]

  book.contracts[0].close_after = none
  expect_first_delivery_at(book, 2, :settled, 0)
}

test "a late revision moves the next price if it's to the opening average, but not to a closed one" {
  var book = chained([100, 110, 120])
  book.contracts[0].close_after = 30
  book.indexes["cheddar"].push(edition_of(day(4, 1), [(day(2, 28), 100)]))
  expect formula_prices(book) == [2.2, 2.4]
  expect_prices(book, [2.2, 2.4], :debit, 600)
  book.indexes["cheddar"][3] = edition_of(day(4, 1), [(day(1, 31), 96)])
  expect formula_prices(book) == [2.2, 2.5]
  expect_prices(book, [2.2, 2.5], :debit, 700)
}

test "a late revision of an overlap's figure moves the next price, which is linked afresh" {
  var book = chained([100, 110])
  book.indexes["blocks"] = [edition_of(day(4, 10), [(day(2, 28), 50), (day(3, 31), 50)])]
  book.contracts[0].replacements = [Replacement { index: "blocks", overlap: day(2, 28) }]
  expect formula_prices(book) == [2.2, 2.2]
  expect_prices(book, [2.2, 2.2], :debit, 400)
  correct_february(edit book)
  expect formula_prices(book) == [2.2, 2]
  expect_prices(book, [2.2, 2], :debit, 200)
}

test "what a limit held back is still forfeited, corrected or not" {
  var book = chained([100, 110, 100])
  book.contracts[0].formula.steps.max_rise = :percent(5)
  if each(false, true) { correct_february(edit book) }
  expect formula_prices(book) == [2.2, 1.9091]
  expect_prices(book, [2.1, 1.91], :debit, 10)
}

test "a held reset leaves the next to be measured from the ratio before it" {
  var book = chained([100, 110, 111, 100])
  book.contracts[0].formula.steps.min_move = :amount(0.05)
  book.contracts[0].deliveries.push(delivery_on(day(5, 15)))
  if each(false, true) { correct_february(edit book) }
  expect formula_prices(book) == [2.2, 2.22, 2]
  expect_prices(book, [2.2, 2.2, 2], :debit, 400)
  expect reprice(book).contracts[0].path[2].outcome is :held
}

test "a new base between two ratios changes nothing, if it's marked or restates all" {
  var book = chained([100, 110, 100])
  expected = reprice(book)
  correct_february(edit book)
  book.indexes["cheddar"][2].levels[day(3, 31)] = 50
  book.indexes["cheddar"][2].rebased = BaseChange { from: 100, to: 50 }
  expect reprice(book) == expected
  book.indexes["cheddar"][2] =
    edition_of(day(4, 10), [(day(1, 31), 50), (day(2, 28), 50), (day(3, 31), 50)])
  expect reprice(book) == expected
}

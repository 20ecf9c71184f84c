// Books that are priced by the rules, but not as a buyer may expect. README.md warns of each.
import repricing { BaseChange, Replacement }
import ./books { delivery_on, expect_prices, monthly_book, resets_of }
import ./fixtures { day, edition_of }

test "a revision under another date of the month is a second figure for that month" {
  var book = monthly_book([100, 130, 100])
  book.indexes["cheddar"].push(edition_of(day(3, 20), [(day(2, 1), 100)]))
  expect_prices(book, [2.3, 2], :debit, 300)
  book.indexes["cheddar"][3] = edition_of(day(3, 20), [(day(2, 28), 100)])
  expect_prices(book, [2, 2], :settled, 0)
}

test "a link rests on the overlap day's figures, however unusual that day was" {
  var book = monthly_book([100, 101, 100])
  book.indexes["monthly"] = book.indexes["cheddar"]
  book.indexes["cheddar"] = [
    edition_of(day(3, 1), day(1, 1).through(day(2, 28)).map(date => (date, 100))),
  ]
  book.indexes["cheddar"][0].levels[day(2, 28)] = 128
  book.contracts[0].replacements = [Replacement { index: "monthly", overlap: day(2, 28) }]
  expect_prices(book, [2.02, 2.53], :debit, 550)
}

test "with carry_over off, a limit can leave the price above the market" {
  var book = monthly_book([100, 85, 88, 91, 94, 97, 100])
  book.contracts[0].formula.carry_over = false
  book.contracts[0].formula.steps.max_rise = :percent(5)
  book.contracts[0].formula.steps.max_fall = :percent(5)
  book.contracts[0].deliveries = [delivery_on(day(8, 15))]
  expect_prices(book, [1.9, 1.97, 2.04, 2.11, 2.18, 2.25], :debit, 250)
}

test "with carry_over off, rounding can leave the price above the market" {
  var book = monthly_book([100, 100.3, 100.2, 100.1, 100])
  book.contracts[0].formula.carry_over = false
  book.contracts[0].deliveries = [delivery_on(day(6, 15))]
  expect_prices(book, [2.01, 2.01, 2.01, 2.01], :debit, 10)
}

test "a mark on an early notice takes the next figure to be on the new base" {
  halved = BaseChange { from: 200, to: 100 }
  var book = monthly_book([200, 200, 100])
  book.indexes["cheddar"][2].rebased = halved
  expect_prices(book, [2, 2], :settled, 0)

  book.indexes["cheddar"][2].rebased = none
  book.indexes["cheddar"].push(edition_of(day(3, 1), []))
  book.indexes["cheddar"][3].rebased = halved
  expect_prices(book, [4, 2], :debit, 2000)
}

test "a forecast counts as a figure, so a reset can close on it" {
  var book = monthly_book([100, 100, 100])
  book.indexes["cheddar"].push(edition_of(day(3, 20), [(day(3, 31), 130)]))
  expect_prices(book, [2, 2], :settled, 0)
  book.contracts[0].close_after = 0
  expect_prices(book, [2, 2.6], :debit, 600)
  expect resets_of(book).map(reset => reset.closes) == [day(3, 10), day(4, 1)]
}

test "of two replacements with one overlap, the first is never in force" {
  var book = monthly_book([100, 103.3, 106.1])
  book.indexes["flat"] = [edition_of(day(4, 10), [(day(2, 28), 50), (day(3, 31), 50)])]
  book.indexes["rising"] = [edition_of(day(4, 10), [(day(2, 28), 50), (day(3, 31), 60)])]
  book.contracts[0].replacements =
    ["flat", "rising"].map(index => Replacement { index, overlap: day(2, 28) })
  expect_prices(book, [2.07, 2.48], :debit, 550)
  book.contracts[0].replacements.reverse()
  expect_prices(book, [2.07, 2.07], :debit, 140)
}

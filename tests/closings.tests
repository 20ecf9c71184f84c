import repricing { BaseChange, Book, Charge, Edition, Period, Price, Replacement, reprice }
import time { Date }
import ./books { book_of, delivery_on, expect_prices, expect_refused, monthly_book, resets_of }
import ./fixtures { day, edition_of, weekdays_at_100 }

// January to March are 100, 110 and 120, and are followed here by the `revisions`. The resets close
// after 30 days, and their prices aren't rounded.
fn running(revisions: [Edition] = []) -> Book {
  var book = monthly_book([100, 110, 120])
  book.indexes["cheddar"].extend(revisions)
  book.contracts[0].close_after = 30
  book.contracts[0].formula.round_to = none
  book
}

fn expect_resets(
  book: Book,
  prices: [Price],
  debit: Charge,
  closes: [Date?] = [day(3, 31), day(5, 1)],
) {
  expect_prices(book, prices, :debit, debit)
  expect reprice(book).contracts[0].path[0].closes is none
  expect resets_of(book).map(reset => reset.closes) == closes
}

test "a revision counts on a reset's closing day, and not the day after" {
  expect_resets(running([edition_of(day(3, 31), [(day(2, 28), 105)])]), [2.1, 2.4], 500)
  var late = running([edition_of(day(4, 1), [(day(2, 28), 105)])])
  expect_resets(late, [2.2, 2.4], 600)
  late.contracts[0].close_after = none
  expect_resets(late, [2.1, 2.4], 500, [none, none])
}

test "a figure that's revised and then put back counts as it stood on the closing day" {
  var book = monthly_book([100, 100, 100])
  book.indexes["cheddar"] += [
    edition_of(day(3, 20), [(day(2, 28), 110)]),
    edition_of(day(3, 30), [(day(2, 28), 100)]),
  ]
  book.contracts[0].close_after = each(18, 29)
  expect_prices(book, [2, 2], :settled, 0)
  book.contracts[0].close_after = each(19, 28)
  expect_prices(book, [2.2, 2], :debit, 200)
}

test "a reset waits for its figure, and closes on the day that it comes out" {
  var book = running([edition_of(day(3, 11), [(day(2, 28), 105)])])
  book.contracts[0].close_after = 0
  expect_resets(book, [2.2, 2.4], 600, [day(3, 10), day(4, 10)])
}

test "a reset waits for an earlier reset's figure, but not past the cutoff" {
  var book = running([edition_of(day(4, 15), [(day(3, 31), 125)])])
  book.contracts[0].close_after = 0
  book.indexes["cheddar"][1].published = day(4, 20)
  expect_resets(book, [2.2, 2.5], 700, [day(4, 20), day(4, 20)])

  book.contracts[0].cutoff = day(4, 19)
  expect_refused(book, :no_figure(day(3, 1), Period { first: day(2, 1), last: day(2, 28) }))
}

test "the first reset waits for the opening average" {
  var book = running()
  book.indexes["cheddar"][0].published = day(4, 20)
  expect_resets(book, [2.2, 2.4], 600, [day(4, 20), day(5, 1)])
}

test "a limit is measured from the last price as it closed" {
  var book = running([edition_of(day(4, 1), [(day(2, 28), 100)])])
  book.contracts[0].formula.steps.max_rise = :percent(5)
  expect_resets(book, [2.1, 2.205], 305)
  expect resets_of(book).all(reset => reset.outcome is :rise_limited)
  book.contracts[0].close_after = none
  expect_resets(book, [2, 2.1], 100, [none, none])
}

test "the opening average comes from each reset's own editions, and no other is taken again" {
  expect_resets(running([edition_of(day(4, 1), [(day(1, 31), 96)])]), [2.2, 2.5], 700)
  var book = running([edition_of(day(4, 1), [(day(2, 28), 100)])])
  book.contracts[0].formula.carry_over = false
  expect_resets(book, [2.2, 2.4], 600)
}

test "a new base between two closing days moves no price, if it's marked or restates all" {
  var book = running()
  book.indexes["cheddar"][2] = edition_of(day(4, 10), [(day(3, 31), 60)])
  book.indexes["cheddar"][2].rebased = BaseChange { from: 100, to: 50 }
  expect_resets(book, [2.2, 2.4], 600)
  book.indexes["cheddar"][2] =
    edition_of(day(4, 10), [(day(1, 31), 50), (day(2, 28), 55), (day(3, 31), 60)])
  expect_resets(book, [2.2, 2.4], 600)
}

test "only a reset that reaches past an overlap waits for it, and links by its own editions" {
  var book = running()
  _ = book.indexes["cheddar"].pop()
  book.indexes["blocks"] = [
    edition_of(day(4, 10), [(day(3, 31), 60)]),
    edition_of(day(4, 20), [(day(2, 28), 55)]),
    edition_of(day(4, 25), [(day(2, 28), 50)]),
  ]
  book.contracts[0].replacements = [Replacement { index: "blocks", overlap: day(2, 28) }]
  expect_resets(book, [2.2, 2.64], 840)
  book.contracts[0].close_after = 0
  expect_resets(book, [2.2, 2.4], 600, [day(3, 10), day(4, 20)])
}

test "a daily index closes on part of a month, unless it has a max_gap" {
  var book = book_of([
    edition_of(day(2, 3), weekdays_at_100(day(1, 1), day(1, 31))),
    edition_of(day(4, 2), weekdays_at_100(day(2, 3), day(2, 28))),
  ])
  expect book.indexes["cheddar"][1].levels.size == 19
  book.indexes["cheddar"][0].levels[day(2, 2)] = 130
  book.contracts[0].close_after = 0
  book.contracts[0].deliveries = [delivery_on(day(3, 15))]
  expect_resets(book, [2.6], 600, [day(3, 1)])
  book.contracts[0].max_gap = 4
  expect_resets(book, [2.03], 30, [day(4, 2)])
}

test "a delivery closes with the reset that prices it, and the opening price's have no day" {
  var book = running()
  book.contracts[0].cutoff = day(4, 20)
  book.contracts[0].deliveries.push(delivery_on(day(2, 15)))
  expect reprice(book).contracts[0].corrections.map(each => (each.price, each.closes))
    == [(2.2, day(3, 31)), (2.4, day(4, 20)), (2, none)]
}

test "no reset closes after the cutoff, however large close_after is" {
  var book = running()
  book.contracts[0].close_after = Int.max_value()
  expect_resets(book, [2.2, 2.4], 600, [day(12, 31), day(12, 31)])

  book.contracts[0].close_after = 30
  book.contracts[0].cutoff = day(4, 20)
  book.contracts[0].deliveries.push(delivery_on(day(2, 15)))
  expect_resets(book, [2.2, 2.4], 600, [day(3, 31), day(4, 20)])
}

test "a reset that's dated after the cutoff closes on the cutoff" {
  var book = running()
  book.indexes["cheddar"][2].published = day(3, 31)
  book.contracts[0].cutoff = day(3, 31)
  book.contracts[0].close_after = 0
  expect_resets(book, [2.2, 2.4], 600, [day(3, 10), day(3, 31)])
}

test "a formula price is out of range only on its reset's own editions" {
  var book = running([edition_of(day(4, 1), [(day(2, 28), 0.000001)])])
  expect_resets(book, [2.2, 2.4], 600)

  // A correction that comes after the closing day doesn't save it.
  book.indexes["cheddar"][3].published = day(3, 31)
  book.indexes["cheddar"].push(edition_of(day(4, 1), [(day(2, 28), 110)]))
  expect_refused(book, :price_out_of_range(day(3, 1)))
}

test "a contract with close_after needs no figures before its first reset" {
  var book = running()
  book.indexes["cheddar"].clear()
  book.contracts[0].deliveries = [delivery_on(day(2, 28))]
  expect reprice(book).contracts[0].path.map(reset => reset.closes) == [none]
}

// Which problem a contract is refused for when it has several.
import repricing { Replacement }
import ./books { expect_refused, monthly_book }
import ./fixtures { day, notice, period_of }

test "a contract with several mistakes is refused for the one that's checked first" {
  march = period_of(day(3, 1), day(3, 31))
  var book = monthly_book([100, 100])
  expect_refused(book, :no_figure(day(4, 1), march))

  // Each mistake is reported ahead of those that were made before it.
  book.indexes["cheddar"] += [notice(day(3, 10)), notice(day(3, 10))]
  expect_refused(book, :repeated_mark("cheddar", day(3, 10)))

  book.indexes["blocks"] = []
  book.contracts[0].replacements =
    [day(9, 30), day(8, 31)].map(overlap => Replacement { index: "blocks", overlap })
  expect_refused(book, :overlaps_out_of_order)

  book.contracts[0].cutoff = day(3, 30)
  expect_refused(book, :open_at_cutoff(day(4, 1), march))

  book.contracts[0].formula.opening_price = 2.005
  expect_refused(book, :opening_price_not_rounded)

  book.contracts[0].deliveries.push(book.contracts[0].deliveries[0])
  expect_refused(book, :repeated_delivery("2026-03-15"))
}

test "an opening price that isn't a multiple is reported ahead of a period before the year 0" {
  var book = monthly_book([])
  book.contracts[0].formula.start = day(1, 1, 0)
  expect_refused(book, :before_year_zero)
  book.contracts[0].formula.opening_price = 2.005
  expect_refused(book, :opening_price_not_rounded)
}

test "a price that's out of range is reported ahead of a figure that only a later reset lacks" {
  var book = monthly_book([100, 0.2])
  book.contracts[0].close_after = each(none, 0)
  expect_refused(book, :price_out_of_range(day(3, 1)))
}

test "a missing overlap figure is reported ahead of an empty month or a gap" {
  var book = monthly_book([])
  if each(false, true) {
    book = monthly_book([100, 100, 100])
    book.contracts[0].max_gap = 0
  }

  book.indexes["blocks"] = []
  book.contracts[0].replacements = [Replacement { index: "blocks", overlap: day(2, 28) }]
  expect_refused(book, :no_overlap("cheddar", "blocks", day(2, 28)))
}

test "a pair of marks is reported ahead of a missing overlap figure" {
  var book = monthly_book([100, 100, 100])
  book.indexes["blocks"] = [notice(day(3, 10)), notice(day(3, 10))]
  book.contracts[0].replacements = [Replacement { index: "blocks", overlap: day(2, 28) }]
  expect_refused(book, :repeated_mark("blocks", day(3, 10)))
}

test "a price that's out of range is reported ahead of a delivery before the start" {
  var book = monthly_book([100, 100, 0.2])
  book.contracts[0].deliveries[0].date = day(1, 31)
  expect_refused(book, :price_out_of_range(day(4, 1)))
}

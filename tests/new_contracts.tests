import repricing { Book, Contract, Money, Note, Period, Replacement, Reset, reprice }
import ./books { book_of, expect_first_delivery_at, expect_refused }
import ./fixtures { day, edition_of }

fn january() -> Period { Period { first: day(1, 1), last: day(1, 31) } }

// Its index has no editions, and its delivery is on the day before the first reset.
fn new_book() -> Book {
  var book = book_of([])
  book.contracts[0].deliveries[0].date = day(2, 28)
  book
}

test "a contract needs no figures until a delivery comes on or after its first reset" {
  var book = new_book()
  if each(false, true) { book.contracts[0].max_gap = 4 }
  expect_first_delivery_at(book, 2, :settled, 0)
  expect reprice(book).contracts[0].path == [
    Reset { date: day(2, 1), averaged: january(), formula_price: 2, price: 2, outcome: :opening },
  ]

  book.contracts[0].deliveries[0].date = day(3, 1)
  expect_refused(book, :no_figure(day(2, 1), january()))
}

test "a new contract's max_gap isn't tested" {
  var book = new_book()
  book.indexes["cheddar"] = [edition_of(day(2, 1), [(day(1, 1), 100)])]
  book.contracts[0].max_gap = 4
  expect_first_delivery_at(book, 2, :settled, 0)
}

test "a new contract needs no overlap figures, and its wrong charge is still corrected" {
  var book = new_book()
  book.indexes["blocks"] = []
  book.contracts[0].replacements = [Replacement { index: "blocks", overlap: day(1, 15) }]
  book.contracts[0].deliveries[0].charged = 2100
  expect_first_delivery_at(book, 2, :credit, 100)
}

test "a contract with no deliveries yet doesn't stop another supplier's note" {
  var book = book_of([edition_of(day(3, 1), [(day(1, 1), 100), (day(2, 1), 110)])])
  book.indexes["soy"] = []
  book.contracts.push(Contract {
    ..book.contracts[0],
    id: "oil",
    supplier: "Mill",
    index: "soy",
    deliveries: [],
  })

  expect reprice(book).notes == [
    Note { supplier: "Dairy", kind: :debit, amount: 200 },
    Note { supplier: "Mill", kind: :settled, amount: 0 },
  ]
}

test "a new contract is still refused for a mistake in its terms or deliveries" {
  // Each mistake is reported ahead of those that were made before it.
  var book = new_book()
  book.contracts[0].deliveries[0].adjustments = [Money.units(Int.max_value()), 1]
  expect_refused(book, :charge_too_large("A"))
  book.contracts[0].deliveries[0].date = day(1, 31)
  expect_refused(book, :delivered_before_start("A"))
  book.contracts[0].replacements =
    [6, 5].map(month => Replacement { index: "cheddar", overlap: day(month, 1) })
  expect_refused(book, :overlaps_out_of_order)
  book.contracts[0].cutoff = day(1, 30)
  expect_refused(book, :open_at_cutoff(day(2, 1), january()))
  book.contracts[0].formula.start = day(1, 1, 0)
  book.contracts[0].deliveries[0].date = day(1, 2, 0)
  expect_refused(book, :before_year_zero)
  book.contracts[0].deliveries.push(book.contracts[0].deliveries[0])
  expect_refused(book, :repeated_delivery("A"))
  book.contracts[0].index = "chedar"
  expect_refused(book, :unknown_index("chedar"))
}

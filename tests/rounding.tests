import repricing { Book, Movement, Outcome, PerUnit, reprice }
import ./books { expect_prices, expect_refused, monthly_book, resets_of }
import ./fixtures { day, edition_of }

fn outcomes(book: Book) -> List<Outcome> { resets_of(book).map(reset => reset.outcome) }

test "a rounded price still follows the index, and its formula price keeps four places" {
  book = monthly_book([100, 103.3, 106.1])
  expect_prices(book, [2.07, 2.12], :debit, 190)
  expect resets_of(book).map(reset => reset.formula_price) == [2.066, 2.122]
  expect outcomes(book) == [:followed, :followed]
}

test "an invoice in whole cents is adjusted only without round_to" {
  var book = monthly_book([100, 103.3, 106.1])
  book.contracts[0].deliveries[0].charged = 2070
  book.contracts[0].deliveries[1].charged = 2120
  expect_prices(book, [2.07, 2.12], :settled, 0)

  book.contracts.push(book.contracts[0])
  book.contracts[1].id = "unrounded"
  book.contracts[1].formula.round_to = none
  statement = reprice(book)
  expect statement.contracts[0].corrections.map(each => each.adjustment) == [0, 0]
  expect statement.contracts[1].corrections.map(each => each.adjustment) == [-4, 2]
}

test "prices can be in quarter cents, and rounding to the fourth place changes nothing" {
  var book = monthly_book([100, 103.3, 106.1])
  book.contracts[0].formula.round_to = 0.0025
  expect_prices(book, [2.065, 2.1225], :debit, 187.5)

  book.contracts[0].formula.round_to = none
  unrounded = reprice(book)
  book.contracts[0].formula.round_to = 0.0001
  expect reprice(book) == unrounded
}

test "a half rounds up, from the price at four places" {
  book = monthly_book([100, each(100.25, 100.2475), 98.25])
  expect resets_of(book).map(reset => reset.formula_price) == [2.005, 1.965]
  expect_prices(book, [2.01, 1.97], :credit, 20)
}

test "a move that's rounded away isn't held" {
  first = resets_of(monthly_book([100, 100.2, 106.1]))[0]
  expect first.price == 2 and first.outcome is :followed
}

test "the minimum move is from the rounded price to the formula price" {
  var book = monthly_book([100, 103.3, 105.9])
  book.contracts[0].formula.steps.min_move = :amount(0.05)
  expect_prices(book, [2.07, 2.07], :debit, 140)
  expect outcomes(book) == [:followed, :held]

  book.indexes = monthly_book([100, 102.3, 105.9]).indexes
  expect resets_of(book)[0].formula_price == 2.046
  expect_prices(book, [2, 2.12], :debit, 120)
  expect outcomes(book) == [:held, :followed]
}

test "with carry_over off, the next formula price starts from the rounded price" {
  var book = monthly_book([100, 103.3, 106.1])
  book.contracts[0].formula.carry_over = false
  expect resets_of(book)[1].formula_price == 2.1261
  expect_prices(book, [2.07, 2.13], :debit, 200)
}

test "what's rounded away comes through later only with carry_over" {
  var book = monthly_book([100, 100.2, 100.4])
  expect_prices(book, [2, 2.01], :debit, 10)
  book.contracts[0].formula.carry_over = false
  expect_prices(book, [2, 2], :settled, 0)
}

test "a revised price and a closed one are both rounded" {
  var book = monthly_book([100, 103.3, 106.1])
  book.indexes["cheddar"].push(edition_of(day(4, 1), [(day(2, 28), 101.2)]))
  expect_prices(book, [2.02, 2.12], :debit, 140)
  book.contracts[0].close_after = 30
  expect_prices(book, [2.07, 2.12], :debit, 190)
  expect resets_of(book).map(reset => reset.closes) == [day(3, 31), day(5, 1)]
}

test "rounding never takes a price past its limit" {
  var book = monthly_book([100, 110, 80])
  book.contracts[0].close_after = each(none, 30)
  book.contracts[0].formula.steps.max_rise = each(Movement.percent(3.3), Movement.amount(0.065))
  book.contracts[0].formula.steps.max_fall = each(Movement.percent(2.3), Movement.amount(0.0499))
  expect_prices(book, [2.06, 2.02], :debit, 80)
  expect outcomes(book) == [:rise_limited, :fall_limited]
}

test "a price is limited if only its rounding would pass the limit, and not if that reaches it" {
  var book = monthly_book([100, 103.3, 99.7])
  book.contracts[0].formula.steps.max_rise = :amount(0.0699)
  book.contracts[0].formula.steps.max_fall = :amount(0.0699)
  expect_prices(book, [2.06, 2], :debit, 60)
  expect outcomes(book) == [:rise_limited, :fall_limited]

  book.contracts[0].formula.steps.max_rise = :amount(0.07)
  book.contracts[0].formula.steps.max_fall = :amount(0.08)
  expect_prices(book, [2.07, 1.99], :debit, 60)
  expect outcomes(book) == [:followed, :followed]
}

test "a limit that's below round_to keeps the price where it is" {
  var book = monthly_book([100, 150, 50])
  book.contracts[0].formula.steps.max_rise = :amount(each(0.004, 0.009))
  book.contracts[0].formula.steps.max_fall = :amount(each(0.004, 0.009))
  expect_prices(book, [2, 2], :settled, 0)
  expect outcomes(book) == [:rise_limited, :fall_limited]
}

test "a price that rounds to 0 is refused" {
  expect_prices(monthly_book([100, 0.25, 106.1]), [0.01, 2.12], :credit, 1870)
  var book = monthly_book([100, 0.2, 106.1])
  book.contracts[0].close_after = each(none, 30)
  expect_refused(book, :price_out_of_range(day(3, 1)))

  // A limit saves it only by stopping the fall at half a cent or more.
  book.contracts[0].formula.steps.max_fall = :amount(1.9951)
  expect_refused(book, :price_out_of_range(day(3, 1)))
  book.contracts[0].formula.steps.max_fall = :amount(1.995)
  expect_prices(book, [0.01, 2.12], :credit, 1870)
}

test "a price that's too large once it's rounded is refused" {
  var book = monthly_book([100, 150, 106.1])
  book.contracts[0].formula.opening_price = PerUnit.units(1 << 62)
  book.contracts[0].formula.round_to = PerUnit.units(1 << 62)
  expect_refused(book, :price_out_of_range(day(3, 1)))
}

test "the opening price has to be a multiple, even with no deliveries" {
  var book = monthly_book([100, 103.3, 106.1])
  if each(false, true) { book.contracts[0].deliveries.clear() }
  book.contracts[0].formula.opening_price = 2.005
  expect_refused(book, :opening_price_not_rounded)
  book.contracts[0].formula.round_to = 0.0025
  expect reprice(book).contracts[0].path[0].price == 2.005
}

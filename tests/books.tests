// Two small books for the tests to vary, and what to expect of them.
import time { Date }
import repricing {
  Book, Charge, Contract, Delivery, Edition, Formula, Indexes, Level, Note, NoteKind, Price,
  Problem, Refusal, Reset, Schedule, reprice,
}
import ./fixtures { day, edition_of }

// Its contract starts on 1 February at 2.00, and resets monthly on the month before. Its one
// delivery is 1,000 units on 10 March, charged 2,000.00.
pub fn book_of(take editions: List<Edition>) -> Book {
  var indexes = Indexes()
  indexes["cheddar"] = editions
  contract = Contract {
    id: "cheese",
    supplier: "Dairy",
    index: "cheddar",
    cutoff: day(12, 31),
    formula: Formula { start: day(2, 1), opening_price: 2, schedule: Schedule { unit: :month } },
    deliveries: [Delivery { id: "A", date: day(3, 10), quantity: 1000, charged: 2000 }],
  }

  Book { indexes, contracts: [contract] }
}

pub fn delivery_on(date: Date) -> Delivery {
  Delivery { id: "{date}", date, quantity: 1000, charged: 2000 }
}

// The same book in whole cents, with deliveries on 15 March and 15 April. The levels are for the
// last days of January and the months that follow, each published on the 10th of the next.
pub fn monthly_book(levels: [Level]) -> Book {
  var book = book_of(List.filled_by(levels.size, at => {
    edition_of(day(at + 2, 10), [(day(at + 1, 1).year_month().last_day(), levels[at])])
  }))

  book.contracts[0].formula.round_to = 0.01
  book.contracts[0].deliveries = [delivery_on(day(3, 15)), delivery_on(day(4, 15))]
  book
}

// Returns the first contract's resets, without its opening line.
pub fn resets_of(book: Book) -> List<Reset> { reprice(book).contracts[0].path[1..] }

pub fn expect_note(book: Book, kind: NoteKind, amount: Charge) {
  expect reprice(book).notes == [Note { supplier: "Dairy", kind, amount }]
}

// Expects these prices for the resets from 1 March on, and each delivery to be at the one in force.
pub fn expect_prices(book: Book, prices: [Price], kind: NoteKind, amount: Charge) {
  repriced = reprice(book).contracts[0]
  expect repriced.path[1..].map(reset => reset.price) == prices
  expect repriced.corrections.size == book.contracts[0].deliveries.size
  for at, delivery in book.contracts[0].deliveries {
    in_force = repriced.path.last_where(reset => reset.date <= delivery.date)
    expect repriced.corrections[at].price == in_force?.price
  }

  expect_note(book, kind, amount)
}

pub fn expect_first_delivery_at(book: Book, price: Price, kind: NoteKind, amount: Charge) {
  expect reprice(book).contracts[0].corrections[0].price == price
  expect_note(book, kind, amount)
}

pub fn expect_refused(book: Book, problem: Problem) {
  expect reprice(book) fails Refusal.in_contract("cheese", reported) and reported == problem
}

// A small book for the tests in this folder to vary.
import time { Date }
import repricing {
  Book, Charge, Contract, Delivery, Edition, Formula, Indexes, Level, Note, NoteKind, Price,
  Problem, Refusal, Schedule, reprice,
}
import ./fixtures { day, edition_of }

// Its contract starts on 1 February at 2.00, and resets monthly on the month before. Its one
// delivery is 1,000 units on 10 March, charged 2,000.00.
pub fn book_of(take editions: List<Edition>) -> Book {
  var indexes = Indexes()
  indexes["cheddar"] = editions
  contract = Contract {
    id: "cheese",
    supplier: "Dairy",
    index: "cheddar",
    cutoff: day(12, 31),
    formula: Formula { start: day(2, 1), opening_price: 2, schedule: Schedule { unit: :month } },
    deliveries: [Delivery { id: "A", date: day(3, 10), quantity: 1000, charged: 2000 }],
  }

  Book { indexes, contracts: [contract] }
}

pub fn delivery_on(date: Date) -> Delivery {
  Delivery { id: "{date}", date, quantity: 1000, charged: 2000 }
}

// The same book in whole cents, with deliveries on 15 March and 15 April. The levels are for the
// last days of January and the months that follow, each published on the 10th of the next.
pub fn monthly_book(levels: [Level]) -> Book {
  var book = book_of(List.filled_by(levels.size, at => {
    edition_of(day(at + 2, 10), [(day(at + 1, 1).year_month().last_day(), levels[at])])
  }))

  book.contracts[0].formula.round_to = 0.01
  book.contracts[0].deliveries = [delivery_on(day(3, 15)), delivery_on(day(4, 15))]
  book
}

pub fn expect_priced(book: Book, price: Price, kind: NoteKind, amount: Charge) {
  statement = reprice(book)
  expect statement.contracts[0].corrections[0].price == price
  expect statement.notes == [Note { supplier: "Dairy", kind, amount }]
}

pub fn expect_refused(book: Book, problem: Problem) {
  expect reprice(book) fails Refusal.in_contract("cheese", reported) and reported == problem
}

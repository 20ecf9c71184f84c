// Worked examples of the notes, and of a whole book's refusals. Random books are in src/random/.
import ./tests/books { book_of }
import ./tests/fixtures { day, edition_of }

// Each invoice gets a contract of its own, with one delivery that should have cost 200.
fn invoiced(invoices: [(Str, Charge)]) -> Book {
  var book = book_of([edition_of(day(2, 1), [(day(1, 1), 100)])])
  terms = book.contracts.remove(0)
  for at, (supplier, charged) in invoices {
    delivery = Delivery { id: "A", date: day(2, 1), quantity: 100, charged }
    book.contracts.push(Contract { ..terms, id: "C{at}", supplier, deliveries: [delivery] })
  }

  book
}

test "each supplier gets one note, netted over its contracts" {
  book = invoiced([("Mill", 190), ("Dairy", 200.01), ("Mill", 203), ("Farm", 199), ("Farm", 201)])
  expect reprice(book).notes == [
    Note { supplier: "Mill", kind: :debit, amount: 7 },
    Note { supplier: "Dairy", kind: :credit, amount: 0.01 },
    Note { supplier: "Farm", kind: :settled, amount: 0 },
  ]
}

test "an empty book has an empty statement" {
  expect reprice(invoiced([])) == Statement { contracts: [], notes: [] }
}

test "a refusal names its contract" {
  var book = invoiced([("Mill", 200), ("Dairy", 200)])
  book.contracts[1].index = "cheese"
  expect reprice(book) fails :in_contract("C1", :unknown_index("cheese"))
  book.contracts[1].id = "C0"
  expect reprice(book) fails :repeated_contract("C0")
}

test "a total that doesn't fit is refused" {
  most = Money.units(Int.max_value())
  expect reprice(invoiced([("Mill", most), ("Mill", most)])) fails :note_too_large("Mill")
}

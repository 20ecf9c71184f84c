import ./deliveries { Delivery }
import ./fixtures { day, edition_of }
import ./prices { Formula }
import ./schedule { Schedule }

// Each contract has one delivery, which should have cost 200.
fn book_of(invoices: [(Str, Charge)]) -> Book {
  var book = Book { indexes: Indexes(), contracts: [] }
  book.indexes["oil"] = [edition_of("2026-02-01", [("2026-01-01", 100)])]
  for at, (supplier, charged) in invoices {
    book.contracts.push(Contract {
      id: "C{at}",
      supplier,
      index: "oil",
      cutoff: day("2026-12-31"),
      formula: Formula {
        start: day("2026-02-01"),
        opening_price: 2,
        schedule: Schedule { unit: :month },
      },
      deliveries: [Delivery { id: "A", date: day("2026-02-01"), quantity: 100, charged }],
    })
  }

  book
}

test "each supplier gets one note, netted over its contracts" {
  book = book_of([("Mill", 190), ("Dairy", 200.01), ("Mill", 203), ("Farm", 199), ("Farm", 201)])
  expect reprice(book).notes == [
    Note { supplier: "Mill", kind: :debit, amount: 7 },
    Note { supplier: "Dairy", kind: :credit, amount: 0.01 },
    Note { supplier: "Farm", kind: :settled, amount: 0 },
  ]
}

test "an empty book has an empty statement" {
  expect reprice(book_of([])) == Statement { contracts: [], notes: [] }
}

test "a refusal names its contract" {
  var book = book_of([("Mill", 200), ("Dairy", 200)])
  book.contracts[1].index = "cheese"
  expect reprice(book) fails :in_contract("C1", :unknown_index("cheese"))
  book.contracts[1].id = "C0"
  expect reprice(book) fails :repeated_contract("C0")
}

test "a total that doesn't fit is refused" {
  most = Money.units(Int.max_value())
  expect reprice(book_of([("Mill", most), ("Mill", most)])) fails :note_too_large("Mill")
}

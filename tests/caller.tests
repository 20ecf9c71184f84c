// These import the library by its name, so they can use only what another project can.
import repricing {
  BaseChange, Book, CloseAfter, Contract, Correction, Delivery, Formula, Indexes, MaxGap, Money,
  Movement, Note, Outcome, PerUnit, Percentage, Period, Points, Problem, Refusal, Replacement,
  Repriced, Reset, Schedule, Statement, StepRules, Unit, Units, reprice,
}
import ./fixtures { day, edition_of }

// It has every part that a book can have. The numbers that a caller would work out are in units.
fn full_book() -> Book {
  var indexes = Indexes()
  indexes["old"] = [edition_of(day(3, 1), [(day(1, 1), Points.units(100_000_000))])]
  indexes["new"] = [edition_of(day(3, 1), [(day(1, 1), 4), (day(2, 1), 5)])]
  indexes["new"][0].rebased = BaseChange { from: 100, to: 4 }
  contract = Contract {
    id: "oil",
    supplier: "Mill",
    index: "old",
    max_gap: MaxGap.of(0),
    replacements: [Replacement { index: "new", overlap: day(1, 1), max_gap: 30 }],
    cutoff: day(6, 30),
    close_after: CloseAfter.of(30),
    formula: Formula {
      start: day(2, 1),
      opening_price: PerUnit.units(20_000),
      schedule: Schedule { unit: Unit.month, reset_every: 1, average_over: 1, lag: 0 },
      steps: StepRules {
        min_move: Movement.amount(0.01),
        max_rise: Movement.percent(Percentage.units(100_000)),
        max_fall: none,
      },
      carry_over: true,
      round_to: PerUnit.units(100),
    },
    deliveries: [
      Delivery {
        id: "A",
        date: day(3, 10),
        quantity: Units.units(100_000),
        charged: Money.units(20_000),
        adjustments: [5],
      },
    ],
  }

  Book { indexes, contracts: [contract] }
}

test "a caller can build every part of a book, and name every part of its statement" {
  opening = Reset {
    date: day(2, 1),
    averaged: Period { first: day(1, 1), last: day(1, 31) },
    formula_price: 2,
    price: 2,
    outcome: Outcome.opening,
  }

  rise = Reset {
    date: day(3, 1),
    averaged: Period { first: day(2, 1), last: day(2, 28) },
    formula_price: 2.5,
    price: 2.2,
    outcome: Outcome.rise_limited,
    closes: day(3, 31),
  }

  correction = Correction {
    delivery: "A",
    date: day(3, 10),
    quantity: 100,
    price: 2.2,
    charged: 200,
    adjusted_before: 5,
    adjustment: 15,
    corrected: 220,
    closes: day(3, 31),
  }

  expect reprice(full_book()) == Statement {
    contracts: [
      Repriced {
        contract: "oil",
        supplier: "Mill",
        path: [opening, rise],
        corrections: [correction],
      },
    ],
    notes: [Note { supplier: "Mill", kind: :debit, amount: 15 }],
  }
}

test "a caller can tell why a book was refused, and show it" {
  var book = full_book()
  book.contracts[0].index = "odl"
  expect reprice(book) fails Refusal.in_contract("oil", Problem.unknown_index("odl"))
  expect reprice(book) fails refusal and "{refusal}" == "contract oil: there's no index called odl"
}

import ./amounts { Money }
import ./fixtures { day, edition_of }
import ./schedule { Schedule }

// 100 units were delivered in each of February, March and April, and invoiced at the opening price.
fn cheese(cutoff: Str, replacements: [(Str, Str)] = []) -> Contract {
  Contract {
    id: "cheese",
    supplier: "Dairy",
    index: "old",
    replacements: replacements.map(((index, overlap)) => Replacement {
      index,
      overlap: day(overlap),
    }),
    cutoff: day(cutoff),
    formula: Formula {
      start: day("2026-02-01"),
      opening_price: 2,
      schedule: Schedule { unit: :month },
    },
    deliveries: ["2026-02-15", "2026-03-15", "2026-04-15"].map(date => Delivery {
      id: date,
      date: day(date),
      quantity: 100,
      charged: 200,
    }),
  }
}

fn market() -> Indexes {
  var indexes = Indexes()
  indexes["old"] = [
    edition_of("2026-04-01", [("2026-01-01", 100), ("2026-02-01", 100), ("2026-03-01", 100)]),
    edition_of("2026-05-10", [("2026-02-01", 110)]),
  ]
  indexes["new"] = [
    edition_of("2026-04-20", [("2026-01-01", 2), ("2026-02-01", 4), ("2026-03-01", 5)]),
  ]
  indexes["newer"] = [edition_of("2026-04-20", [("2026-02-01", 70), ("2026-03-01", 77)])]
  indexes
}

fn Contract.adjustments(self, indexes: Indexes = market()) -> List<Money> {
  @reprice(indexes).corrections.map(correction => correction.adjustment)
}

test "a revision counts on the day of the cutoff, and not the day after" {
  expect cheese("2026-05-10").adjustments() == [0, 20, 0]
  expect cheese("2026-05-09").adjustments() == [0, 0, 0]
}

test "an edition that restates the index on a new base changes nothing" {
  var indexes = market()
  indexes["old"].push(edition_of("2026-06-01", [
    ("2026-01-01", 0.3),
    ("2026-02-01", 0.33),
    ("2026-03-01", 0.3),
  ]))
  contract = cheese("2026-12-31")
  expect contract.reprice(indexes) == contract.reprice(market())
}

test "an unmarked new base is read as a move, unless it's entered as a replacement" {
  // The market is flat, and the publisher halves its figures from February on.
  first = edition_of("2026-03-01", [("2026-01-01", 200), ("2026-02-01", 200)])
  rebased = edition_of("2026-04-01", [("2026-02-01", 100), ("2026-03-01", 100)])
  var indexes = Indexes()
  indexes["old"] = [first, rebased]
  expect cheese("2026-12-31").adjustments(indexes) == [0, -100, -100]

  indexes["old"] = [first]
  indexes["new"] = [rebased]
  expect cheese("2026-12-31", [("new", "2026-02-01")]).adjustments(indexes) == [0, 0, 0]
}

test "a revised overlap figure moves the prices that follow the link" {
  expect cheese("2026-05-09", [("new", "2026-02-01")]).adjustments() == [0, 0, 50]
  expect cheese("2026-05-10", [("new", "2026-02-01")]).adjustments() == [0, 20, 75]
}

test "a replacement can itself be replaced" {
  expect cheese("2026-05-10", [("new", "2026-01-01"), ("newer", "2026-02-01")]).adjustments()
    == [0, 200, 240]
  expect cheese("2026-05-10", [("newer", "2026-02-01"), ("new", "2026-01-01")])
    .adjustments() fails :overlaps_out_of_order
}

test "a link has to be published by the cutoff, unless no price needs it" {
  expect cheese("2026-04-19", [("new", "2026-02-01")]).adjustments() fails :no_overlap(
    "old",
    "new",
    _,
  )
  expect cheese("2026-04-19", [("new", "2026-03-31")]).adjustments() == [0, 0, 0]
}

test "an averaging period has to be over by the cutoff, and published" {
  expect cheese("2026-03-30").adjustments() fails :open_at_cutoff(Date { month: 4, .. }, _)
  expect cheese("2026-03-31").adjustments() fails :no_figure(_, _)
}

test "a figure that's first released after the cutoff is missing" {
  var indexes = Indexes()
  indexes["old"] = [
    edition_of("2026-03-05", [("2026-01-01", 100), ("2026-02-01", 100)]),
    edition_of("2026-04-05", [("2026-03-01", 110)]),
  ]
  expect cheese("2026-04-04").adjustments(indexes) fails :no_figure(Date { month: 4, .. }, _)
  expect cheese("2026-04-05").adjustments(indexes) == [0, 0, 20]
}

test "a month's average is of just the daily figures that were out by the cutoff" {
  var indexes = Indexes()
  indexes["old"] = [
    edition_of("2026-03-27", [("2026-01-30", 100), ("2026-02-27", 100), ("2026-03-26", 110)]),
    edition_of("2026-04-03", [("2026-03-31", 130)]),
  ]
  expect cheese("2026-04-02").adjustments(indexes) == [0, 0, 20]
  expect cheese("2026-04-03").adjustments(indexes) == [0, 0, 40]
}

test "with no max_gap, a daily index that stops early in a month still prices that month" {
  var indexes = Indexes()
  indexes["old"] = [
    edition_of("2026-03-03", [("2026-01-30", 100), ("2026-02-27", 100), ("2026-03-02", 130)]),
  ]
  expect cheese("2026-12-31").adjustments(indexes) == [0, 0, 60]
}

test "a month with more figures weighs more in an average" {
  var indexes = Indexes()
  indexes["old"] = [
    edition_of("2026-02-02", [
      ("2025-12-31", 100),
      ("2026-01-28", 100),
      ("2026-01-29", 100),
      ("2026-01-30", 100),
    ]),
  ]
  indexes["new"] = [
    edition_of("2026-04-01", [("2026-01-30", 100), ("2026-02-01", 140), ("2026-03-01", 140)]),
  ]
  var contract = cheese("2026-12-31", [("new", "2026-01-30")])
  contract.formula.schedule.average_over = 2

  // January and February average 110, and not 120.
  expect contract.adjustments(indexes) == [0, 20, 80]

  // With one average for each month, they weigh the same.
  indexes["old"] = [edition_of("2026-02-02", [("2025-12-31", 100), ("2026-01-30", 100)])]
  expect contract.adjustments(indexes) == [0, 40, 80]
}

test "the opening average needs its figures, but only from the first reset on" {
  var contract = cheese("2026-03-31")
  contract.deliveries.truncate(2)
  expect contract.adjustments() fails :no_figure(Date { month: 2, .. }, _)
  contract.deliveries.truncate(1)
  expect contract.adjustments() == [0]
}

test "a replacement with no figures yet still has to be listed" {
  contract = cheese("2026-05-09", [("planned", "2026-03-31")])
  var indexes = market()
  expect contract.adjustments(indexes) fails :unknown_index("planned")
  indexes["planned"] = []
  expect contract.adjustments(indexes) == [0, 0, 0]
}

test "with no deliveries, the path is just the opening price" {
  repriced = Contract { ..cheese("2026-05-10"), deliveries: [] }.reprice(market())
  expect repriced.path.map(reset => reset.outcome) == [:opening]
}

test "an unknown index, a repeated delivery and a start at the dawn of the calendar are refused" {
  expect cheese("2026-05-10", [("nwe", "2026-02-01")]).adjustments() fails :unknown_index("nwe")

  var contract = cheese("2026-05-10")
  contract.formula.start = day("0000-01-01")
  expect contract.adjustments() fails :before_year_zero
  contract.deliveries[2].id = "2026-02-15"
  expect contract.adjustments() fails :repeated_delivery("2026-02-15")
}

test "a vast schedule is refused before it uses much memory" {
  var contract = cheese("9999-12-31")
  contract.formula.schedule = Schedule { unit: :week, average_over: 100_000 }
  contract.deliveries[0].date = day("9999-12-31")
  expect contract.adjustments() fails :no_figure(_, _)
}

import ./amounts { Money }
import ../tests/fixtures { day, edition_of }
import ./schedule { Schedule }

// 100 units were delivered in each of February, March and April, and invoiced at the opening price.
fn cheese(cutoff: Date, replacements: [(Str, Date)] = []) -> Contract {
  Contract {
    id: "cheese",
    supplier: "Dairy",
    index: "old",
    replacements: replacements.map(((index, overlap)) => Replacement { index, overlap }),
    cutoff,
    formula: Formula { start: day(2, 1), opening_price: 2, schedule: Schedule { unit: :month } },
    deliveries: [day(2, 15), day(3, 15), day(4, 15)].map(date => Delivery {
      id: "{date}",
      date,
      quantity: 100,
      charged: 200,
    }),
  }
}

fn market() -> Indexes {
  var indexes = Indexes()
  indexes["old"] = [
    edition_of(day(4, 1), [(day(1, 1), 100), (day(2, 1), 100), (day(3, 1), 100)]),
    edition_of(day(5, 10), [(day(2, 1), 110)]),
  ]
  indexes["new"] = [edition_of(day(4, 20), [(day(1, 1), 2), (day(2, 1), 4), (day(3, 1), 5)])]
  indexes["newer"] = [edition_of(day(4, 20), [(day(2, 1), 70), (day(3, 1), 77)])]
  indexes
}

fn Contract.adjustments(self, indexes: Indexes = market()) -> List<Money> {
  @reprice(indexes).corrections.map(correction => correction.adjustment)
}

test "a revision counts on the day of the cutoff, and not the day after" {
  expect cheese(day(5, 10)).adjustments() == [0, 20, 0]
  expect cheese(day(5, 9)).adjustments() == [0, 0, 0]
}

test "an edition that restates the index on a new base changes nothing" {
  var indexes = market()
  indexes["old"].push(edition_of(day(6, 1), [
    (day(1, 1), 0.3),
    (day(2, 1), 0.33),
    (day(3, 1), 0.3),
  ]))
  contract = cheese(day(12, 31))
  expect contract.reprice(indexes) == contract.reprice(market())
}

test "an unmarked new base is read as a move, unless it's entered as a replacement" {
  // The market is flat, and the publisher halves its figures from February on.
  first = edition_of(day(3, 1), [(day(1, 1), 200), (day(2, 1), 200)])
  rebased = edition_of(day(4, 1), [(day(2, 1), 100), (day(3, 1), 100)])
  var indexes = Indexes()
  indexes["old"] = [first, rebased]
  expect cheese(day(12, 31)).adjustments(indexes) == [0, -100, -100]

  indexes["old"] = [first]
  indexes["new"] = [rebased]
  expect cheese(day(12, 31), [("new", day(2, 1))]).adjustments(indexes) == [0, 0, 0]
}

test "a revised overlap figure moves the prices that follow the link" {
  expect cheese(day(5, 9), [("new", day(2, 1))]).adjustments() == [0, 0, 50]
  expect cheese(day(5, 10), [("new", day(2, 1))]).adjustments() == [0, 20, 75]
}

test "a replacement can itself be replaced" {
  expect cheese(day(5, 10), [("new", day(1, 1)), ("newer", day(2, 1))]).adjustments()
    == [0, 200, 240]
  expect cheese(day(5, 10), [("newer", day(2, 1)), ("new", day(1, 1))])
    .adjustments() fails :overlaps_out_of_order
}

test "a link has to be published by the cutoff, unless no price needs it" {
  expect cheese(day(4, 19), [("new", day(2, 1))]).adjustments() fails :no_overlap("old", "new", _)
  expect cheese(day(4, 19), [("new", day(3, 31))]).adjustments() == [0, 0, 0]
}

test "an averaging period has to be over by the cutoff, and published" {
  expect cheese(day(3, 30)).adjustments() fails :open_at_cutoff(Date { month: 4, .. }, _)
  expect cheese(day(3, 31)).adjustments() fails :no_figure(_, _)
}

test "a figure that's first released after the cutoff is missing" {
  var indexes = Indexes()
  indexes["old"] = [
    edition_of(day(3, 5), [(day(1, 1), 100), (day(2, 1), 100)]),
    edition_of(day(4, 5), [(day(3, 1), 110)]),
  ]
  expect cheese(day(4, 4)).adjustments(indexes) fails :no_figure(Date { month: 4, .. }, _)
  expect cheese(day(4, 5)).adjustments(indexes) == [0, 0, 20]
}

test "a month's average is of just the daily figures that were out by the cutoff" {
  var indexes = Indexes()
  indexes["old"] = [
    edition_of(day(3, 27), [(day(1, 30), 100), (day(2, 27), 100), (day(3, 26), 110)]),
    edition_of(day(4, 3), [(day(3, 31), 130)]),
  ]
  expect cheese(day(4, 2)).adjustments(indexes) == [0, 0, 20]
  expect cheese(day(4, 3)).adjustments(indexes) == [0, 0, 40]
}

test "with no max_gap, a daily index that stops early in a month still prices that month" {
  var indexes = Indexes()
  indexes["old"] = [edition_of(day(3, 3), [(day(1, 30), 100), (day(2, 27), 100), (day(3, 2), 130)])]
  expect cheese(day(12, 31)).adjustments(indexes) == [0, 0, 60]
}

test "a month with more figures weighs more in an average" {
  var indexes = Indexes()
  indexes["old"] = [
    edition_of(day(2, 2), [
      (day(12, 31, 2025), 100),
      (day(1, 28), 100),
      (day(1, 29), 100),
      (day(1, 30), 100),
    ]),
  ]
  indexes["new"] = [edition_of(day(4, 1), [(day(1, 30), 100), (day(2, 1), 140), (day(3, 1), 140)])]
  var contract = cheese(day(12, 31), [("new", day(1, 30))])
  contract.formula.schedule.average_over = 2

  // January and February average 110, and not 120.
  expect contract.adjustments(indexes) == [0, 20, 80]

  // With one average for each month, they weigh the same.
  indexes["old"] = [edition_of(day(2, 2), [(day(12, 31, 2025), 100), (day(1, 30), 100)])]
  expect contract.adjustments(indexes) == [0, 40, 80]
}

test "the opening average needs its figures, but only from the first reset on" {
  var contract = cheese(day(3, 31))
  contract.deliveries.truncate(2)
  expect contract.adjustments() fails :no_figure(Date { month: 2, .. }, _)
  contract.deliveries.truncate(1)
  expect contract.adjustments() == [0]
}

test "a replacement with no figures yet still has to be listed" {
  contract = cheese(day(5, 9), [("planned", day(3, 31))])
  var indexes = market()
  expect contract.adjustments(indexes) fails :unknown_index("planned")
  indexes["planned"] = []
  expect contract.adjustments(indexes) == [0, 0, 0]
}

test "with no deliveries, the path is just the opening price" {
  repriced = Contract { ..cheese(day(5, 10)), deliveries: [] }.reprice(market())
  expect repriced.path.map(reset => reset.outcome) == [:opening]
}

test "an unknown index, a repeated delivery and a start at the dawn of the calendar are refused" {
  expect cheese(day(5, 10), [("nwe", day(2, 1))]).adjustments() fails :unknown_index("nwe")

  var contract = cheese(day(5, 10))
  contract.formula.start = day(1, 1, 0)
  expect contract.adjustments() fails :before_year_zero
  contract.deliveries[2].id = "2026-02-15"
  expect contract.adjustments() fails :repeated_delivery("2026-02-15")
}

test "a vast schedule is refused before it uses much memory" {
  var contract = cheese(day(12, 31, 9999))
  contract.formula.schedule = Schedule { unit: :week, average_over: 100_000 }
  contract.deliveries[0].date = day(12, 31, 9999)
  expect contract.adjustments() fails :no_figure(_, _)
}

import ./amounts { Level }
import ./contracts { Contract }
import ./deliveries { Delivery }
import ./editions { Indexes }
import ../tests/fixtures { day, edition_of }

fn monthly(steps: StepRules, carry_over: Bool = true) -> Formula {
  Formula {
    start: day(2, 1),
    opening_price: 2,
    schedule: Schedule { unit: :month },
    steps,
    carry_over,
  }
}

fn Formula.path_through(self, figures: [(Date, Level)], through: Date) -> List<Reset> {
  contract = Contract {
    id: "cheese",
    supplier: "Dairy",
    index: "cheddar",
    cutoff: day(12, 31),
    formula: self,
    deliveries: [Delivery { id: "A", date: through, quantity: 1, charged: 0 }],
  }

  var indexes = Indexes()
  indexes["cheddar"] = [edition_of(day(12, 31), figures)]
  contract.reprice(indexes).path
}

// The levels are for January 2026 and the months that follow.
fn Formula.prices(self, levels: [Level]) -> List<Price> {
  months = List.filled_by(levels.size + 1, at => day(at + 1, 1))
  figures: List<(Date, Level)> = List.filled_by(levels.size, at => (months[at], levels[at]))
  @path_through(figures, months[levels.size]).map(reset => reset.price)
}

test "a price moves in proportion to its index" {
  expect monthly(StepRules {}, each(true, false)).prices([100, 110, 90]) == [2, 2.2, 1.8]
}

test "small moves add up until they reach the minimum" {
  formula = monthly(StepRules { min_move: :percent(3) }, each(true, false))
  expect formula.prices([100, 101, 102, 103, 104]) == [2, 2, 2, 2.06, 2.06]
}

test "a move that a limit held back is carried over or forfeited" {
  limited = StepRules { max_rise: :percent(10) }
  expect monthly(limited).prices([100, 125, 125, 125, 100]) == [2, 2.2, 2.42, 2.5, 2]
  expect monthly(limited, carry_over: false).prices([100, 125, 125, 125, 100])
    == [2, 2.2, 2.2, 2.2, 1.76]
}

test "one revised figure changes resets that never average it" {
  formula = monthly(StepRules { min_move: :percent(3), max_rise: :percent(10) })
  expect formula.prices([100, 102, 101, 150]) == [2, 2, 2, 2.2]
  expect formula.prices([100, 103, 101, 150]) == [2, 2.06, 2.06, 2.266]
}

test "an average with a month missing is refused" {
  formula = Formula {
    ..monthly(StepRules {}),
    schedule: Schedule { unit: :month, average_over: 3 },
  }

  figures: List<(Date, Level)> = [(day(11, 1, 2025), 100), (day(1, 1), 100)]
  expect formula.path_through(figures, day(3, 1)) fails :no_figure(_, Period {
    first: Date { month: 12, .. },
    ..,
  })
}

test "a formula price of nothing, or one that's too large, is refused" {
  expect monthly(StepRules {}).prices([100_000, 1]) fails :price_out_of_range(_)
  expect monthly(StepRules {}).prices([0.000001, 9_000_000_000_000]) fails :price_out_of_range(_)
}

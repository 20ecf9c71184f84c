// Makes books that can always be priced, with revisions on both sides of each cutoff.
import random { Rng }
import time { Date }
import ./amounts { Level, Money, PerUnit, Points, Units }
import ./contracts { Contract, Replacement }
import ./deliveries { Delivery }
import ./editions { Edition, Indexes }
import ./fixtures { day }
import ./prices { Formula }
import ./repricing { Book }
import ./schedule { Schedule }
import ./steps { Movement, Percentage, StepRules }

// Each index has a figure for every seventh day, from day 0.
const weeks = 80

fn nth_day(n: Int) -> Date {
  day("2027-06-01").plus_days(n) else panic("the date is ordinary")
}

pub fn random_book(seed: u64) -> Book {
  var rng = random.new(seed), book = Book { indexes: Indexes(), contracts: [] }
  for index in 0..3 {
    var editions: List<Edition> = [random_edition(edit rng, nth_day(560), one_in: 1)]
    for _ in 0..rng.below(5) {
      published = nth_day(555 + rng.below(15))
      editions.push(random_edition(edit rng, published, one_in: 4))
    }

    book.indexes["I{index}"] = editions
  }

  for id in 0..4 { book.contracts.push(random_contract(edit rng, "C{id}")) }

  book
}

pub fn random_edition(edit rng: Rng, published: Date, one_in: Int) -> Edition {
  var levels = Map<Date, Level>()
  for week in 0..weeks {
    // Levels this small would show any rounding.
    if rng.below(one_in) == 0 { levels[nth_day(7 * week)] = Points.units(80 + rng.below(40)) }
  }

  Edition { published, levels }
}

fn random_contract(edit rng: Rng, id: Str) -> Contract {
  var replacements = List<Replacement>(), week = 15
  for _ in 0..rng.below(3) {
    week += rng.below(25)
    replacements.push(Replacement { index: "I{rng.below(3)}", overlap: nth_day(7 * week) })
  }

  start = 200 + rng.below(90)
  var deliveries = List<Delivery>()
  for number in 0..rng.below(6) {
    deliveries.push(Delivery {
      id: "D{number}",
      date: nth_day(start + rng.below(240)),
      quantity: Units.units(1 + rng.below(100_000)),
      charged: Money.units(rng.below(20_000)),
      adjustments: List.filled(rng.below(3), Money.units(rng.below(200) - 100)),
    })
  }

  Contract {
    id,
    supplier: "S{rng.below(3)}",
    index: "I{rng.below(3)}",
    replacements,
    cutoff: nth_day(560 + rng.below(10)),
    formula: random_formula(edit rng, nth_day(start)),
    deliveries,
  }
}

fn random_formula(edit rng: Rng, start: Date) -> Formula {
  Formula {
    start,
    opening_price: PerUnit.units(100 + rng.below(40_000)),
    schedule: Schedule {
      unit: if rng.below(2) == 0 { :week } else { :month },
      reset_every: 1 + rng.below(3),
      average_over: 1 + rng.below(3),
      lag: rng.below(3),
    },
    steps: StepRules {
      min_move: random_movement(edit rng),
      max_rise: random_movement(edit rng),
      max_fall: random_movement(edit rng),
    },
    carry_over: rng.below(2) == 0,
  }
}

fn random_movement(edit rng: Rng) -> Movement? {
  match rng.below(3) {
    0 => :percent(Percentage.units(rng.below(80_000)))
    1 => :amount(PerUnit.units(rng.below(1500)))
    else => none
  }
}

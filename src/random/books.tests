// Makes books whose cutoffs fall among their indexes' first releases and revisions, or after them.
// Some contracts lack a figure or have a mistake.
import random { Rng }
import time { Date }
import ../amounts { Level, Money, PerUnit, Points, Price, Units }
import ../contracts { CloseAfter, Contract, Replacement }
import ../deliveries { Delivery }
import ../editions { BaseChange, Edition, Indexes }
import ../../tests/fixtures { day }
import ../gap_limits { MaxGap }
import ../model
import ../prices { Formula }
import ../../repricing { Book }
import ../schedule { Schedule, Unit }
import ../steps { Movement, Percentage, StepRules }

pub type Frequency = daily | weekly | monthly

// Every figure is dated within this many days of day 0.
const history = 560

fn nth_day(n: Int) -> Date {
  day(6, 1, 2027).plus_days(n) else panic("the date is ordinary")
}

fn Frequency.has_day(self, n: Int) -> Bool {
  match self {
    :daily => n % 7 != 4 and n % 7 != 5  // Those are Saturday and Sunday.
    :weekly => n % 7 == 0
    :monthly => nth_day(n).day == 1
  }
}

// There are two indexes of each frequency, with names such as "daily 0".
pub fn random_book(seed: u64) -> Book {
  var rng = random.new(seed), book = Book { indexes: Indexes(), contracts: [] }
  for frequency in Frequency.all {
    for number in 0..2 {
      book.indexes["{frequency.name} {number}"] = random_editions(edit rng, frequency)
    }
  }

  for id in 0..8 {
    var contract = random_contract(edit rng, "C{id}", book.indexes)
    if rng.below(8) == 0 { make_a_mistake(edit rng, edit contract) }
    book.contracts.push(contract)
  }

  book
}

// Returns a random book without the contracts that the model refuses.
pub fn good_book(seed: u64) -> Book {
  var book = random_book(seed)
  book.contracts.retain(contract => model.problems(contract, book.indexes).is_empty())
  book
}

// The figures are first released in batches, or all at the end. Some indexes skip a few of them.
fn random_editions(edit rng: Rng, frequency: Frequency) -> List<Edition> {
  batch = [7, 28, history][rng.below(3)]
  has_gaps = rng.below(3) == 0
  var editions = List<Edition>()
  for first in 0..history by batch {
    var levels = Map<Date, Level>()
    for n in first..first + batch {
      if frequency.has_day(n) and not (has_gaps and rng.below(15) == 0) {
        levels[nth_day(n)] = random_level(edit rng)
      }
    }

    if not levels.is_empty() {
      editions.push(Edition { published: nth_day(first + batch + rng.below(5)), levels })
    }
  }

  // Each revision comes out within a day of another edition, so that some of them tie.
  for _ in 0..rng.below(8) {
    published = near(edit rng, editions[rng.below(editions.size)].published)
    editions.push(random_revision(edit rng, frequency, published))
  }

  // A new base comes with one of those editions, or by itself on about the same day.
  for _ in 0..rng.below(4) {
    at = rng.below(editions.size)
    rebased = BaseChange { from: random_level(edit rng), to: random_level(edit rng) }
    if rng.below(2) == 0 {
      editions[at].rebased = rebased
    } else {
      published = near(edit rng, editions[at].published)
      editions.push(Edition { published, levels: Map(), rebased })
    }
  }

  rng.shuffle(edit editions)
  editions
}

// Returns an edition with about half of the figures that are dated before it.
pub fn random_revision(edit rng: Rng, frequency: Frequency, published: Date) -> Edition {
  var levels = Map<Date, Level>()
  for n in 0..min(history, time.days_between(nth_day(0), published)) {
    if frequency.has_day(n) and rng.below(2) == 0 { levels[nth_day(n)] = random_level(edit rng) }
  }

  Edition { published, levels }
}

// Levels this small would show any rounding.
fn random_level(edit rng: Rng) -> Level { Points.units(80 + rng.below(40)) }

fn near(edit rng: Rng, date: Date) -> Date {
  date.plus_days(rng.between(-1, 1)) else panic("the date is ordinary")
}

fn random_index(edit rng: Rng, frequency: Frequency) -> Text { "{frequency.name} {rng.below(2)}" }

// Most limits are close to the usual gap between two figures.
fn random_max_gap(edit rng: Rng, frequency: Frequency) -> MaxGap? {
  if rng.below(3) > 0 { return none }

  match frequency {
    :daily => rng.between(0, 5)
    :weekly => [5, 6, 6, 12, 13][rng.below(5)]
    :monthly => rng.between(28, 32)
  }
}

// Half of the contracts have none.
fn random_close_after(edit rng: Rng) -> CloseAfter? {
  match rng.below(12) {
    0 | 1 => 0
    2 | 3 => rng.below(35)
    4 => rng.below(200)
    5 => [120, Int.max_value()][rng.below(2)]
    else => none
  }
}

fn random_contract(edit rng: Rng, id: Str, indexes: Indexes) -> Contract {
  var frequency = Frequency.all[rng.below(3)]
  index = random_index(edit rng, frequency)
  max_gap = random_max_gap(edit rng, frequency)

  // A monthly figure can't fill every week, so such an index is seldom averaged by the week.
  unit: Unit = if rng.below(if frequency is :monthly { 10 } else { 2 }) == 0 {
    :week
  } else {
    :month
  }

  var replacements = List<Replacement>(), overlap = 105
  for _ in 0..rng.below(3) {
    next = if rng.below(3) == 0 { Frequency.all[rng.below(3)] } else { frequency }
    overlap += max(0, rng.between(-20, 175))
    while not (frequency.has_day(overlap) and next.has_day(overlap)) { overlap += 1 }
    replacements.push(Replacement {
      index: random_index(edit rng, next),
      overlap: nth_day(overlap),
      max_gap: random_max_gap(edit rng, next),
    })

    frequency = next
  }

  start = 200 + rng.below(90)
  deliveries = List.filled_by(rng.below(6), number => random_delivery(edit rng, "D{number}", start))
  last = deliveries.map(delivery => delivery.date).max() else nth_day(start)
  later = indexes[index].map(edition => edition.published).filter(date => date >= last)
  cutoff = match rng.below(3) {
    0 => nth_day(history + rng.below(10))
    1 => near(edit rng, rng.choice(later) else last)
    else => last.plus_days(rng.between(-20, 40)) else panic("the date is ordinary")
  }

  Contract {
    id,
    supplier: "S{rng.below(3)}",
    index,
    max_gap,
    replacements,
    cutoff,
    close_after: random_close_after(edit rng),
    formula: random_formula(edit rng, nth_day(start), unit),
    deliveries,
  }
}

fn random_delivery(edit rng: Rng, id: Str, start: Int) -> Delivery {
  Delivery {
    id,
    date: nth_day(start + rng.below(240)),
    quantity: Units.units(1 + rng.below(100_000)),
    charged: Money.units(rng.below(20_000)),
    adjustments: List.filled(rng.below(3), Money.units(rng.below(200) - 100)),
  }
}

// Some of these turn out to be harmless.
fn make_a_mistake(edit rng: Rng, edit contract: Contract) {
  extra = random_delivery(edit rng, "D{rng.below(9)}", 200)
  match rng.below(6) {
    0 => contract.deliveries.push(extra)
    1 => contract.deliveries.push(Delivery {
      ..extra,
      date: near(edit rng, contract.formula.start),
    })
    2 => contract.replacements.push(Replacement { index: "misspelled", overlap: nth_day(history) })
    3 => contract.replacements.reverse()
    4 => contract.formula.round_to = 0.0002
    else => for edit link in contract.replacements { link.overlap = near(edit rng, link.overlap) }
  }
}

fn random_formula(edit rng: Rng, start: Date, unit: Unit) -> Formula {
  round_to = random_round_to(edit rng)
  multiple = round_to?.units else 1
  Formula {
    start,
    opening_price: PerUnit.units((100 + rng.below(40_000) / multiple) * multiple),
    schedule: Schedule {
      unit,
      reset_every: 1 + rng.below(3),
      average_over: 1 + rng.below(3),
      lag: rng.below(3),
    },
    steps: StepRules {
      min_move: random_movement(edit rng),
      max_rise: random_movement(edit rng),
      max_fall: random_movement(edit rng),
    },
    carry_over: rng.below(2) == 0,
    round_to,
  }
}

// Half of the formulas have none.
fn random_round_to(edit rng: Rng) -> Price? {
  match rng.below(6) {
    0 => PerUnit.units([25, 100][rng.below(2)])
    1 => PerUnit.units(rng.between(1, 4))
    2 => PerUnit.units(rng.between(1, 1000))
    else => none
  }
}

fn random_movement(edit rng: Rng) -> Movement? {
  match rng.below(3) {
    0 => :percent(Percentage.units(rng.below(80_000)))
    1 => :amount(PerUnit.units(rng.below(1500)))
    else => none
  }
}

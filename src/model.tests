// A slow, plain repricing in fractions. It shares the library's data types, and none of its logic.
import big { Integer }
import time { Date }
import ./amounts { Money, PerUnit }
import ./contracts { Contract, Repriced }
import ./deliveries { Correction, Delivery }
import ./editions { Indexes }
import ./prices { Reset }
import ./problems { Problem }
import ./schedule { Period }
import ./steps { Movement, Outcome }

data Fraction { top: Integer, bottom: Integer }

fn fraction(top: Int, bottom: Int = 1) -> Fraction {
  Fraction { top: Integer.from_int(top), bottom: Integer.from_int(bottom) }
}

fn Fraction.plus(self, other: Fraction) -> Fraction {
  Fraction {
    top: @top.mul(other.bottom).add(other.top.mul(@bottom)),
    bottom: @bottom.mul(other.bottom),
  }
}

fn Fraction.times(self, other: Fraction) -> Fraction {
  Fraction { top: @top.mul(other.top), bottom: @bottom.mul(other.bottom) }
}

fn Fraction.over(self, other: Fraction) -> Fraction {
  @times(Fraction { top: other.bottom, bottom: other.top })
}

fn Fraction.rounded(self) -> Int {
  @top.div_rounded(@bottom, :half_up)?.to_int() else panic("it's small")
}

// The figure that counts, on the base that the index had at the cutoff.
fn figure(indexes: Indexes, name: Str, date: Date, cutoff: Date) -> Fraction? {
  var newest: (Date, Int)? = none
  for at, edition in indexes[name] {
    if edition.levels.has(date) and edition.published <= cutoff {
      newest = max(newest else (edition.published, at), (edition.published, at))
    }
  }

  source = try newest
  var found = fraction(indexes[name][source.1].levels[date].units)
  for at, edition in indexes[name] {
    change = edition.rebased else continue
    if (edition.published, at) > source and edition.published <= cutoff {
      found = found.times(fraction(change.to.units, change.from.units))
    }
  }

  found
}

// The level on the first index's scale, using the contract's first `links` replacements.
fn level(contract: Contract, indexes: Indexes, date: Date, links: Int) -> Fraction? {
  if links == 0 {
    return figure(indexes, contract.index, date, contract.cutoff)
  }

  link = contract.replacements[links - 1]
  if date <= link.overlap { return level(contract, indexes, date, links - 1) }

  on_date = try figure(indexes, link.index, date, contract.cutoff)
  growth = on_date.over(try figure(indexes, link.index, link.overlap, contract.cutoff))
  growth.times(try level(contract, indexes, link.overlap, links - 1))
}

fn days_before(date: Date, days: Int) -> Date {
  date.plus_days(-days) else panic("the date is ordinary")
}

// Returns the days that a reset averages, oldest first, with a list for each week or month.
fn averaged_days(contract: Contract, reset: Date) -> List<List<Date>> {
  schedule = contract.formula.schedule
  var groups = List.filled(schedule.average_over, List<Date>())
  for days in reverse 1..=31 * (schedule.lag + schedule.average_over + 1) {
    date = days_before(reset, days)
    units_back = match schedule.unit {
      :week => days.ceil_div(7)
      :month => 12 * (reset.year - date.year) + reset.month - date.month
    }

    if 1 <= units_back - schedule.lag <= schedule.average_over {
      groups[schedule.lag + schedule.average_over - units_back].push(date)
    }
  }

  groups
}

fn period_of(days: [Date]) -> Period { Period { first: days[0], last: days[days.size - 1] } }

fn average(contract: Contract, indexes: Indexes, days: [Date]) -> Fraction {
  var total = fraction(0), count = 0
  for date in days {
    total = total.plus(level(contract, indexes, date, contract.replacements.size) else continue)
    count += 1
  }

  total.over(fraction(count))
}

fn is_reset_day(contract: Contract, date: Date) -> Bool {
  start = contract.formula.start
  gap = contract.formula.schedule.reset_every
  date > start and match contract.formula.schedule.unit {
    :week => time.days_between(start, date) % (7 * gap) == 0
    :month => (12 * (date.year - start.year) + date.month - start.month) % gap == 0
      and date.day == min(start.day, date.year_month().last_day().day)
  }
}

fn size_of(movement: Movement, price: Int, rounding: Round) -> Int {
  match movement {
    :percent(percent) =>
      price.mul_div(percent.units, 100 * 10_000, rounding) else panic("it's small")
    :amount(amount) => amount.units
  }
}

// Returns the start, and each reset up to the last delivery.
fn pricing_days(contract: Contract) -> List<Date> {
  start = contract.formula.start
  last = contract.deliveries.map(each => each.date).max() else start
  [start] + start.through(last).filter(date => is_reset_day(contract, date))
}

// Returns the day on which a reset closes: the first, once it's due, on which the contract could be
// priced if it ended with that reset.
fn closing_day(contract: Contract, indexes: Indexes, reset: Date) -> Date? {
  wait = try contract.close_after
  published = indexes.values().flat_map(editions => editions.map(edition => edition.published))
  ended = Contract {
    ..contract,
    deliveries: [Delivery { id: "last", date: reset, quantity: 1, charged: 0 }],
  }

  for date in reset.through(contract.cutoff) {
    days = time.days_between(reset, date)
    if days == wait or days > wait and published.has(date) {
      if problems(Contract { ..ended, cutoff: date }, indexes).is_empty() { return date }
    }
  }

  contract.cutoff
}

fn path(contract: Contract, indexes: Indexes) -> List<Reset> {
  formula = contract.formula
  opening_days = averaged_days(contract, formula.start).flat_map(group => group)
  var resets: List<Reset> = [
    Reset {
      date: formula.start,
      averaged: period_of(opening_days),
      formula_price: formula.opening_price,
      price: formula.opening_price,
      outcome: :opening,
    },
  ]
  dates = pricing_days(contract)
  if dates.size == 1 { return resets }

  var price: Int = formula.opening_price.units
  var base_price = price, base_ratio = fraction(1)
  for date in dates[1..] {
    days = averaged_days(contract, date).flat_map(group => group)
    closes = closing_day(contract, indexes, date)
    seen = Contract { ..contract, cutoff: closes else contract.cutoff }
    ratio = average(seen, indexes, days).over(average(seen, indexes, opening_days))
    target = fraction(base_price).times(ratio).over(base_ratio).rounded()
    var change = target - price, outcome = Outcome.followed
    if formula.steps.min_move is some(least) and change.abs() < size_of(least, price, :up) {
      change = 0
      outcome = :held
    } else if formula.steps.max_rise is some(most) and change > size_of(most, price, :down) {
      change = size_of(most, price, :down)
      outcome = :rise_limited
    } else if formula.steps.max_fall is some(most) and change < -size_of(most, price, :down) {
      change = -size_of(most, price, :down)
      outcome = :fall_limited
    }

    if formula.round_to is some(round_to) {
      change = fraction(price + change, round_to.units).rounded() * round_to.units - price
      while formula.steps.max_rise is some(most) and change > size_of(most, price, :down) {
        change -= round_to.units
        outcome = :rise_limited
      }

      while formula.steps.max_fall is some(most) and change < -size_of(most, price, :down) {
        change += round_to.units
        outcome = :fall_limited
      }
    }

    price += change
    if not formula.carry_over and outcome != :held {
      base_price = price
      base_ratio = ratio
    }

    resets.push(Reset {
      date,
      averaged: period_of(days),
      formula_price: PerUnit.units(target),
      price: PerUnit.units(price),
      outcome,
      closes,
    })
  }

  resets
}

fn correction(delivery: Delivery, resets: [Reset]) -> Correction {
  reset = resets.last_where(each => each.date <= delivery.date) else panic("it's too early")
  price = reset.price
  corrected = Money.units((price.units * delivery.quantity.units + 50_000) / 100_000)
  Correction {
    delivery: delivery.id,
    date: delivery.date,
    quantity: delivery.quantity,
    price,
    charged: delivery.charged,
    adjusted_before: delivery.adjustments.sum(),
    adjustment: corrected - delivery.charged - delivery.adjustments.sum(),
    corrected,
    closes: reset.closes,
  }
}

// Returns every reason to refuse a contract whose dates and amounts are of an ordinary size.
pub fn problems(contract: Contract, indexes: Indexes) -> List<Problem> {
  var found = List<Problem>()
  if contract.formula.round_to is some(round_to)
      and contract.formula.opening_price.units % round_to.units != 0 {
    found.push(:opening_price_not_rounded)
  }

  for delivery in contract.deliveries {
    if contract.deliveries.count(other => other.id == delivery.id) > 1 {
      found.push(:repeated_delivery(delivery.id))
    }

    if delivery.date < contract.formula.start { found.push(:delivered_before_start(delivery.id)) }
  }

  var last_averaged = Date { year: 0, month: 1, day: 1 }
  for reset in pricing_days(contract) {
    period = period_of(averaged_days(contract, reset).flat_map(group => group))
    if period.last > contract.cutoff { found.push(:open_at_cutoff(reset, period)) }
    last_averaged = max(last_averaged, period.last)
  }

  broken = chain_problems(contract, indexes, last_averaged)
  if pricing_days(contract) == [contract.formula.start] {
    return found + broken.filter(problem => problem is not :no_overlap(_, _, _))
  }

  // It makes no sense to look for figures along a broken chain.
  found + if broken.is_empty() { missing_figures(contract, indexes) } else { broken }
}

fn chain_problems(contract: Contract, indexes: Indexes, last_averaged: Date) -> List<Problem> {
  names = [contract.index] + contract.replacements.map(link => link.index)
  var found = names.filter(name => not indexes.has(name)).map(name => Problem.unknown_index(name))
  if not found.is_empty() { return found }

  found += repeated_marks(contract, indexes)
  for at, link in contract.replacements {
    if contract.replacements[..at].any(earlier => earlier.overlap > link.overlap) {
      found.push(:overlaps_out_of_order)
    }

    if link.overlap < last_averaged
        and names[at..at + 2].any(
          name => figure(indexes, name, link.overlap, contract.cutoff) is none
        ) {
      found.push(:no_overlap(names[at], link.index, link.overlap))
    }
  }

  found
}

pub fn repeated_marks(contract: Contract, indexes: Indexes) -> List<Problem> {
  var found = List<Problem>()
  for name in [contract.index] + contract.replacements.map(link => link.index) {
    editions = indexes.get(name) else continue
    marked = editions.filter(each => each.rebased is not none).map(each => each.published)
    for date in marked {
      if date <= contract.cutoff and marked.count(other => other == date) > 1 {
        found.push_unique(:repeated_mark(name, date))
      }
    }
  }

  found
}

// These are in the order in which they have to be reported.
fn missing_figures(contract: Contract, indexes: Indexes) -> List<Problem> {
  var found = List<Problem>()
  for reset in pricing_days(contract) {
    for days in averaged_days(contract, reset) {
      if days.all(date => level(contract, indexes, date, contract.replacements.size) is none) {
        found.push(:no_figure(reset, period_of(days)))
      }
    }

    found += long_gaps(contract, indexes, reset)
  }

  found
}

// Returns how many of the replacements have taken over by this date.
fn link_on(contract: Contract, date: Date) -> Int {
  contract.replacements.count(link => link.overlap < date)
}

fn long_gaps(contract: Contract, indexes: Indexes, reset: Date) -> List<Problem> {
  names = [contract.index] + contract.replacements.map(link => link.index)
  limits = [contract.max_gap] + contract.replacements.map(link => link.max_gap)
  var runs = List<List<Date>>()
  for date in averaged_days(contract, reset).flat_map(group => group) {
    link = link_on(contract, date)
    if figure(indexes, names[link], date, contract.cutoff) is not none { continue }

    yesterday = days_before(date, 1)
    if runs.last()?.last() != yesterday or link_on(contract, yesterday) != link { runs.push([]) }
    runs[runs.size - 1].push(date)
  }

  runs.filter_map(run => {
    link = link_on(contract, run[0])
    most = try limits[link]
    if run.size > most { Problem.gap_too_long(names[link], reset, period_of(run)) } else { none }
  })
}

// The contract mustn't have any problems.
pub fn repriced(contract: Contract, indexes: Indexes) -> Repriced {
  resets = path(contract, indexes)
  Repriced {
    contract: contract.id,
    supplier: contract.supplier,
    path: resets,
    corrections: contract.deliveries.map(delivery => correction(delivery, resets)),
  }
}

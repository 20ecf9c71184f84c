// How far one reset may move a price: the minimum movement, the step limits and rounding.
import ./amounts { PerUnit, Price }

pub type Percentage = Decimal(4)
pub type Percent = Percentage where it >= 0, "can't be negative"
pub type Amount = PerUnit where it >= 0, "can't be negative"

// The size of a move, as a percentage of the price before it or as money for each unit.
pub type Movement = percent(Percent) | amount(Amount)

// A rule that's left out doesn't apply.
pub data StepRules {
  min_move: Movement? = none,
  max_rise: Movement? = none,
  max_fall: Movement? = none,
}

pub type Outcome = opening | followed | held | rise_limited | fall_limited
pub data Step { price: Price, outcome: Outcome }

// Moves are compared in millionths of a price's last place, in which any Percent of it is whole.
const fine = 1_000_000

fn Movement.fine_size(self, last: Price) -> i128 {
  match self {
    :percent(percent) => i128(last.units) * percent.units
    :amount(amount) => i128(amount.units) * fine
  }
}

// Returns the price that follows `last`, when the formula alone would give `target`.
internal fn StepRules.step(self, last: Price, target: Price) -> Step {
  claim @allows(last.units, result.price.units)

  // The price never moves against the formula, or past it.
  claim min(last, target) <= result.price <= max(last, target)

  // It stays put if the move is too small, and otherwise goes as far as the limits allow.
  claim (result.outcome is :held) == @is_too_small(last.units, target.units)
  claim match result.outcome {
    :opening => false
    :held => result.price == last
    :followed => result.price == target
    :rise_limited => result.price < target and not @allows(last.units, result.price.units + 1)
    :fall_limited => result.price > target and not @allows(last.units, result.price.units - 1)
  }

  rise = i128(target.units - last.units) * fine
  if @min_move is some(minimum) and max(rise, -rise) < minimum.fine_size(last) {
    return Step { price: last, outcome: :held }
  }

  // A limit is rounded down, since rounding it to the nearest could exceed it.
  if @max_rise is some(limit) and rise > limit.fine_size(last) {
    allowed = PerUnit.units(Int(limit.fine_size(last) / fine))
    return Step { price: last + allowed, outcome: :rise_limited }
  }

  if @max_fall is some(limit) and -rise > limit.fine_size(last) {
    allowed = PerUnit.units(Int(limit.fine_size(last) / fine))
    return Step { price: last - allowed, outcome: :fall_limited }
  }

  Step { price: target, outcome: :followed }
}

// Rounds a step from `last`, which is a multiple of `round_to` already. Returns none if the nearest
// multiple is 0 or too large.
internal fn StepRules.round(self, last: Price, step: Step, round_to: Price) -> Step? {
  spec rounded = half_up(step.price, round_to)
  claim (result is none) == not (0 < rounded < 1 << 63)
  claim if result is some(next) { is_multiple(next.price, round_to) }
  claim if result is some(next) and @allows(last.units, step.price.units) {
    @is_rounding(last, step, round_to, next)
      and if is_multiple(last, round_to) { @allows(last.units, next.price.units) }
  }

  nearest = try nearest_multiple(step.price, round_to)

  // A limit outranks rounding, so the price stops a multiple short of passing one.
  rise = i128(nearest.units - last.units) * fine
  if @max_rise is some(limit) and rise > limit.fine_size(last) {
    return Step { price: nearest - round_to, outcome: :rise_limited }
  }

  if @max_fall is some(limit) and -rise > limit.fine_size(last) {
    return Step { price: nearest + round_to, outcome: :fall_limited }
  }

  Step { ..step, price: nearest }
}

fn nearest_multiple(price: Price, round_to: Price) -> Price? {
  spec rounded = half_up(price, round_to)
  claim if result is some(nearest) { nearest.units == rounded } else { not 0 < rounded < 1 << 63 }

  count = try price.units.mul_div(1, round_to.units, :half_up)
  Price.of(PerUnit.units(try count.checked_mul(round_to.units)))
}

pub spec fn is_multiple(price: Price, round_to: Price?) -> Bool {
  if round_to is some(amount) { price.units % amount.units == 0 }
}

// The multiple of `round_to` that's nearest to `price`, or the higher of two that are as near.
pub spec fn half_up(price: Price, round_to: Price) -> Int {
  claim result % round_to.units == 0
  claim -round_to.units < 2 * (result - price.units) <= round_to.units

  (2 * price.units + round_to.units) / (2 * round_to.units) * round_to.units
}

// Whether `rounded` is `step` at the nearest multiple. If a limit forbids that, it has to be at the
// multiple on the other side of `step`, and name the limit.
internal spec fn StepRules.is_rounding(
  self,
  last: Price,
  step: Step,
  round_to: Price,
  rounded: Step,
) -> Bool {
  nearest = half_up(step.price, round_to)
  if @allows(last.units, nearest) {
    rounded.price.units == nearest and rounded.outcome == step.outcome
  } else if nearest > step.price.units {
    rounded.price.units == nearest - round_to.units and rounded.outcome is :rise_limited
  } else {
    rounded.price.units == nearest + round_to.units and rounded.outcome is :fall_limited
  }
}

// Whether a step is within the limits. Prices here count ten-thousandths.
internal spec fn StepRules.allows(self, last: Int, next: Int) -> Bool {
  is_within(@max_rise, next - last, last) and is_within(@max_fall, last - next, last)
}

spec fn is_within(limit: Movement?, change: Int, last: Int) -> Bool {
  match limit {
    none => true
    some(:percent(percent)) => change * 100 * 10_000 <= last * percent.units
    some(:amount(amount)) => change <= amount.units
  }
}

internal spec fn StepRules.is_too_small(self, last: Int, next: Int) -> Bool {
  change = max(next - last, last - next)
  match @min_move {
    none => false
    some(:percent(percent)) => change * 100 * 10_000 < last * percent.units
    some(:amount(amount)) => change < amount.units
  }
}

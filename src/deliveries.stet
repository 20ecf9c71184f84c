// What each invoiced delivery should have cost, and the adjustment that gets it there.
import big
import time { Date }
import ./amounts { Charge, Money, Price, Quantity }
import ./prices { Reset }
import ./problems { Problem }

pub data Delivery {
  id: Text,
  date: Date,
  quantity: Quantity,
  charged: Charge,

  // What earlier notes have already debited, or credited if it's negative.
  adjustments: List<Money> = [],
}

pub data Correction {
  delivery: Text,
  date: Date,
  quantity: Quantity,
  price: Price,
  charged: Charge,
  adjusted_before: Money,

  // What the buyer still has to pay, or gets back if it's negative.
  adjustment: Money,
  corrected: Charge,

  // The closing day of the reset that prices it, if that has one.
  closes: Date? = none,
}

// A price's last place times a quantity's is this fraction of a cent.
const parts_of_a_cent = 100_000

internal fn Delivery.correction(self, path: [Reset]) -> Correction {
  claim if succeeds { @is_corrected_by(result, path) }
  claim if fails problem { @is_refused_for(path, problem) }

  // Nobody pays for a correction twice.
  claim if succeeds and @paid() == result.corrected.units { result.adjustment == 0 }

  reset = reset_on(path, @date) else fail Problem.delivered_before_start(@id)
  @correction_at(reset) else fail Problem.charge_too_large(@id)
}

// Returns none if an amount doesn't fit.
fn Delivery.correction_at(self, reset: Reset) -> Correction? {
  corrected = try reset.price.units.mul_div(@quantity.units, parts_of_a_cent, :half_up)
  before = try Int.of(@adjustments.sum(each => i128(each.units)))
  adjustment = try Int.of(i128(corrected) - @charged.units - before)
  Correction {
    delivery: @id,
    date: @date,
    quantity: @quantity,
    price: reset.price,
    charged: @charged,
    adjusted_before: Money.units(before),
    adjustment: Money.units(adjustment),
    corrected: Money.units(corrected),
    closes: reset.closes,
  }
}

fn reset_on(path: [Reset], date: Date) -> Reset? {
  claim if result is some(reset) { is_in_force(path, date, reset.price, reset.closes) }
  claim if result is none { path.is_empty() or date < path[0].date }

  path.get(path.partition_point(reset => reset.date <= date) - 1)
}

// The cents that have been charged so far.
internal spec fn Delivery.paid(self) -> Int {
  @charged.units + @adjustments.sum(each => each.units)
}

// Whether the correction has the delivery's own details, its corrected charge is the quantity at
// the price in force, to the nearest cent, and the original charge and the adjustments add up to
// that.
internal spec fn Delivery.is_corrected_by(self, correction: Correction, path: [Reset]) -> Bool {
  cents = correction.corrected.units
  correction.delivery == @id
    and correction.date == @date
    and correction.quantity == @quantity
    and is_in_force(path, @date, correction.price, correction.closes)
    and big.is_rounded_quotient(
      cents,
      100 * correction.price.units * @quantity.units,
      10_000 * 1000,
      :half_up,
    )
    and correction.charged == @charged
    and correction.charged.units + correction.adjusted_before.units == @paid()
    and @paid() + correction.adjustment.units == cents
}

pub spec fn is_in_force(path: [Reset], date: Date, price: Price, closes: Date?) -> Bool {
  any at in 0..path.size {
    path[at].price == price
      and path[at].closes == closes
      and path[at].date <= date
      and (at + 1 == path.size or date < path[at + 1].date)
  }
}

// Whether `problem` really does stop the delivery from being corrected.
internal spec fn Delivery.is_refused_for(self, path: [Reset], problem: Problem) -> Bool {
  match problem {
    :delivered_before_start(id) => id == @id and (path.is_empty() or @date < path[0].date)
    :charge_too_large(id) => id == @id and any reset in path {
      is_in_force(path, @date, reset.price, reset.closes) and @is_too_large_at(reset.price)
    }
    else => false
  }
}

// Whether the corrected charge, the earlier adjustments or the new one would overflow 64 bits.
internal spec fn Delivery.is_too_large_at(self, price: Price) -> Bool {
  cents = (price.units * @quantity.units + 50_000) / 100_000
  not (fits(cents) and fits(@paid() - @charged.units) and fits(cents - @paid()))
}

spec fn fits(cents: Int) -> Bool { -(1 << 63) <= cents < 1 << 63 }

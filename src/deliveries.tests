import ./fixtures { day, period_of }

fn reset_to(price: Price, date: Str) -> Reset {
  Reset {
    date: day(date),
    averaged: period_of(date, date),
    formula_price: price,
    price,
    outcome: :followed,
  }
}

fn correct(
  date: Str,
  quantity: Quantity,
  charged: Charge,
  adjustments: [Money] = [],
) -> Correction {
  delivery = Delivery { id: "A", date: day(date), quantity, charged, adjustments }
  delivery.correction([reset_to(2, "2026-02-01"), reset_to(2.125, "2026-03-01")])
}

test "a new price applies from the day of its reset" {
  expect correct("2026-01-31", 1, 2) fails :delivered_before_start("A")
  expect correct(each("2026-02-01", "2026-02-28"), 1, 2).price == 2
  expect correct("2026-03-01", 1, 2).price == 2.125
}

test "a charge is rounded once, with half a cent going up" {
  expect correct("2026-03-01", 1, 0).corrected == 2.13
  expect correct("2026-03-01", 0.999, 0).corrected == 2.12
  expect correct("2026-03-01", 1000, 0).corrected == 2125
}

test "an adjustment is only what earlier ones left" {
  expect correct("2026-03-01", 100, 200).adjustment == 12.5
  expect correct("2026-03-01", 100, 200, [12.5]).adjustment == 0
  expect correct("2026-03-01", 100, 200, [20, -5]).adjustment == -2.5
}

test "amounts that don't fit are refused" {
  most = Money.units(Int.max_value())
  expect correct("2026-03-01", 1, 0, [most, most]) fails :charge_too_large("A")
  expect correct("2026-03-01", 1, most, [most]) fails :charge_too_large("A")

  huge = Delivery { id: "A", date: day("2026-03-01"), quantity: 9_000_000_000_000_000, charged: 0 }
  expect huge.correction([reset_to(100, "2026-03-01")]) fails :charge_too_large("A")
}

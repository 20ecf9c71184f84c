import ../tests/fixtures { day, period_of }

fn reset_to(price: Price, date: Date) -> Reset {
  Reset { date, averaged: period_of(date, date), formula_price: price, price, outcome: :followed }
}

fn correct(
  date: Date,
  quantity: Quantity,
  charged: Charge,
  adjustments: [Money] = [],
) -> Correction {
  delivery = Delivery { id: "A", date, quantity, charged, adjustments }
  delivery.correction([reset_to(2, day(2, 1)), reset_to(2.125, day(3, 1))])
}

test "a new price applies from the day of its reset" {
  expect correct(day(1, 31), 1, 2) fails :delivered_before_start("A")
  expect correct(each(day(2, 1), day(2, 28)), 1, 2).price == 2
  expect correct(day(3, 1), 1, 2).price == 2.125
}

test "a charge is rounded once, with half a cent going up" {
  expect correct(day(3, 1), 1, 0).corrected == 2.13
  expect correct(day(3, 1), 0.999, 0).corrected == 2.12
  expect correct(day(3, 1), 1000, 0).corrected == 2125
}

test "an adjustment is only what earlier ones left" {
  expect correct(day(3, 1), 100, 200).adjustment == 12.5
  expect correct(day(3, 1), 100, 200, [12.5]).adjustment == 0
  expect correct(day(3, 1), 100, 200, [20, -5]).adjustment == -2.5
}

test "amounts that don't fit are refused" {
  most = Money.units(Int.max_value())
  expect correct(day(3, 1), 1, 0, [most, most]) fails :charge_too_large("A")
  expect correct(day(3, 1), 1, most, [most]) fails :charge_too_large("A")

  huge = Delivery { id: "A", date: day(3, 1), quantity: 9_000_000_000_000_000, charged: 0 }
  expect huge.correction([reset_to(100, day(3, 1))]) fails :charge_too_large("A")
}

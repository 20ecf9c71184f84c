import ../tests/fixtures { day, millionths_of, period_of }

fn month(number: Int) -> Period { period_of(day(number, 1), day(number, 28)) }

// Moves an amount by the change in the series between two months.
fn Series.move(self, amount: Int, from: Int, to: Int) -> Int? {
  @ratio(month(from), month(to)).times(amount)
}

test "an average takes in a period's first and last days, and no others" {
  series = Series.of(millionths_of([
    (day(1, 15), 100),
    (day(1, 31), 900),
    (day(2, 1), 110),
    (day(2, 28), 130),
    (day(3, 1), 900),
  ]))
  expect series.move(1000, from: 1, to: 2) == 1200
  expect series.average(month(4)) is none
}

test "an average isn't rounded, however small its levels are" {
  series = Series.of(millionths_of([
    (day(1, 1), 0.000001),
    (day(2, 1), 0.000001),
    (day(2, 2), 0.000001),
    (day(2, 3), 0.000002),
  ]))
  expect series.move(3_000_000_000, from: 1, to: 2) == 4_000_000_000
}

test "a half is rounded up, and an amount that's too large is none" {
  series = Series.of(millionths_of([(day(1, 1), 2), (day(2, 1), 3)]))
  expect series.move(3, from: 1, to: 2) == 5
  expect series.move(2, from: 2, to: 1) == 1
  expect series.move(Int.max_value(), from: 1, to: 2) is none
}

test "a linked series follows the old index up to the overlap, and the new one after it" {
  first = Series.of(millionths_of([(day(1, 1), 100), (day(2, 1), 120), (day(3, 1), 999)]))
  second = Series.of(millionths_of([(day(1, 1), 999), (day(2, 1), 3), (day(3, 1), 4)]))
  linked = first.linked_to(second, day(2, 1)) else panic("both have the overlap")
  expect linked.move(1000, from: 1, to: 2) == 1200
  expect linked.move(1000, from: 1, to: 3) == 1600
}

test "an average that spans the overlap counts that date once" {
  first = Series.of(millionths_of([(day(1, 1), 100), (day(2, 1), 100), (day(2, 10), 200)]))
  second = Series.of(millionths_of([(day(2, 10), 1), (day(2, 20), 3)]))
  linked = first.linked_to(second, day(2, 10)) else panic("both have the overlap")
  expect linked.move(1000, from: 1, to: 2) == 3000
}

test "a link needs both figures for the overlap date" {
  first = Series.of(millionths_of([(day(1, 1), 100)]))
  second = Series.of(millionths_of([(day(2, 1), 100)]))
  expect first.linked_to(second, each(day(1, 1), day(2, 1))) is none
}

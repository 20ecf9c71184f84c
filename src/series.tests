import ./fixtures { day, millionths_of, period_of }

fn month(name: Str) -> Period { period_of("{name}-01", "{name}-28") }

// Moves an amount by the change in the series between two months.
fn Series.move(self, amount: Int, from: Str, to: Str) -> Int? {
  @ratio(month(from), month(to)).times(amount)
}

test "an average takes in a period's first and last days, and no others" {
  series = Series.of(millionths_of([
    ("2026-01-15", 100),
    ("2026-01-31", 900),
    ("2026-02-01", 110),
    ("2026-02-28", 130),
    ("2026-03-01", 900),
  ]))
  expect series.move(1000, "2026-01", "2026-02") == 1200
  expect series.average(month("2026-04")) is none
}

test "an average isn't rounded, however small its levels are" {
  series = Series.of(millionths_of([
    ("2026-01-01", 0.000001),
    ("2026-02-01", 0.000001),
    ("2026-02-02", 0.000001),
    ("2026-02-03", 0.000002),
  ]))
  expect series.move(3_000_000_000, "2026-01", "2026-02") == 4_000_000_000
}

test "a half is rounded up, and an amount that's too large is none" {
  series = Series.of(millionths_of([("2026-01-01", 2), ("2026-02-01", 3)]))
  expect series.move(3, "2026-01", "2026-02") == 5
  expect series.move(2, "2026-02", "2026-01") == 1
  expect series.move(Int.max_value(), "2026-01", "2026-02") is none
}

test "a linked series follows the old index up to the overlap, and the new one after it" {
  first = Series.of(millionths_of([("2026-01-01", 100), ("2026-02-01", 120), ("2026-03-01", 999)]))
  second = Series.of(millionths_of([("2026-01-01", 999), ("2026-02-01", 3), ("2026-03-01", 4)]))
  linked = first.linked_to(second, day("2026-02-01")) else panic("both have the overlap")
  expect linked.move(1000, "2026-01", "2026-02") == 1200
  expect linked.move(1000, "2026-01", "2026-03") == 1600
}

test "an average that spans the overlap counts that date once" {
  first = Series.of(millionths_of([("2026-01-01", 100), ("2026-02-01", 100), ("2026-02-10", 200)]))
  second = Series.of(millionths_of([("2026-02-10", 1), ("2026-02-20", 3)]))
  linked = first.linked_to(second, day("2026-02-10")) else panic("both have the overlap")
  expect linked.move(1000, "2026-01", "2026-02") == 3000
}

test "a link needs both figures for the overlap date" {
  first = Series.of(millionths_of([("2026-01-01", 100)]))
  second = Series.of(millionths_of([("2026-02-01", 100)]))
  expect first.linked_to(second, day(each("2026-01-01", "2026-02-01"))) is none
}

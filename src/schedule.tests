import ./fixtures { day, period_of }

test "resets run up to and including the last day" {
  quarterly = Schedule { unit: :month, reset_every: 3 }
  start = day("2026-01-01")
  expect quarterly.reset_dates(start, day("2026-07-01")) == [day("2026-04-01"), day("2026-07-01")]
  expect quarterly.reset_dates(start, day("2026-06-30")) == [day("2026-04-01")]
  expect quarterly.reset_dates(start, start).is_empty()
}

test "a short month doesn't move later resets" {
  expect Schedule { unit: :month }.reset_dates(day("2028-01-31"), day("2028-04-01"))
    == [day("2028-02-29"), day("2028-03-31")]
}

test "a monthly schedule averages whole calendar months" {
  expect Schedule { unit: :month, average_over: 2, lag: 1 }.averaged_periods(day("2026-03-15"))
    == [period_of("2025-12-01", "2025-12-31"), period_of("2026-01-01", "2026-01-31")]
}

test "a weekly schedule averages the weeks just before the reset" {
  fortnightly = Schedule { unit: :week, reset_every: 2, average_over: 2 }
  expect fortnightly.reset_dates(day("2026-01-04"), day("2026-01-31")) == [day("2026-01-18")]
  expect fortnightly.averaged_periods(day("2026-01-18"))
    == [period_of("2026-01-04", "2026-01-10"), period_of("2026-01-11", "2026-01-17")]
}

test "a schedule stops at the ends of the calendar" {
  schedule = Schedule { unit: each(Unit.all) }
  expect schedule.reset_dates(day("9999-12-30"), day("9999-12-31")).is_empty()
  expect schedule.averaged_periods(day("0000-01-03")) is none
}

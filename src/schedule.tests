import ../tests/fixtures { day, period_of }

test "resets run up to and including the last day" {
  quarterly = Schedule { unit: :month, reset_every: 3 }
  start = day(1, 1)
  expect quarterly.reset_dates(start, day(7, 1)) == [day(4, 1), day(7, 1)]
  expect quarterly.reset_dates(start, day(6, 30)) == [day(4, 1)]
  expect quarterly.reset_dates(start, start).is_empty()
}

test "a short month doesn't move later resets" {
  expect Schedule { unit: :month }.reset_dates(day(1, 31, 2028), day(4, 1, 2028))
    == [day(2, 29, 2028), day(3, 31, 2028)]
}

test "a monthly schedule averages whole calendar months" {
  expect Schedule { unit: :month, average_over: 2, lag: 1 }.averaged_periods(day(3, 15))
    == [period_of(day(12, 1, 2025), day(12, 31, 2025)), period_of(day(1, 1), day(1, 31))]
}

test "a weekly schedule averages the weeks just before the reset" {
  fortnightly = Schedule { unit: :week, reset_every: 2, average_over: 2 }
  expect fortnightly.reset_dates(day(1, 4), day(1, 31)) == [day(1, 18)]
  expect fortnightly.averaged_periods(day(1, 18))
    == [period_of(day(1, 4), day(1, 10)), period_of(day(1, 11), day(1, 17))]
}

test "a schedule stops at the ends of the calendar" {
  schedule = Schedule { unit: each(Unit.all) }
  expect schedule.reset_dates(day(12, 30, 9999), day(12, 31, 9999)).is_empty()
  expect schedule.averaged_periods(day(1, 3, 0)) is none
}

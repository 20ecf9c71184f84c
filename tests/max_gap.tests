import repricing { Book, MaxGap, Period, Problem, Replacement }
import time { Date }
import ./books { book_of, expect_first_delivery_at, expect_refused }
import ./fixtures { day, edition_of, weekdays_at_100 }

fn gap(index: Str, reset: Date, first: Date, last: Date) -> Problem {
  Problem.gap_too_long(index, reset, Period { first, last })
}

// The index is daily, and ends on 2 February.
fn stopped_early(max_gap: MaxGap?) -> Book {
  var levels = weekdays_at_100(day(1, 1), day(1, 31))
  levels.push((day(2, 2), 130))
  var book = book_of([edition_of(day(2, 3), levels)])
  book.contracts[0].max_gap = max_gap
  book
}

test "an index that stops early is refused, if its gap is longer than the contract allows" {
  expect_refused(stopped_early(each(4, 25)), gap("cheddar", day(3, 1), day(2, 3), day(2, 28)))
  expect_first_delivery_at(stopped_early(26), 2.6, :debit, 600)
  expect_first_delivery_at(stopped_early(Int.max_value()), 2.6, :debit, 600)
  expect_first_delivery_at(stopped_early(none), 2.6, :debit, 600)
}

test "only figures that were published by the cutoff fill a gap" {
  var book = stopped_early(4)
  book.indexes["cheddar"].push(edition_of(day(4, 2), weekdays_at_100(day(2, 3), day(2, 28))))
  book.contracts[0].cutoff = day(4, 1)
  expect_refused(book, gap("cheddar", day(3, 1), day(2, 3), day(2, 28)))
  book.contracts[0].cutoff = day(4, 2)
  expect_first_delivery_at(book, 2.03, :debit, 30)
}

fn replaced_by_weekly(max_gap: MaxGap?) -> Book {
  var book = stopped_early(4)
  book.indexes["weekly"] = [
    edition_of(day(3, 1), [(day(2, 2), 65), (day(2, 9), 50), (day(2, 16), 50), (day(2, 23), 50)]),
  ]
  book.contracts[0].replacements = [Replacement { index: "weekly", overlap: day(2, 2), max_gap }]
  book
}

test "a replacement has its own limit, and doesn't inherit one" {
  expect_first_delivery_at(replaced_by_weekly(6), 2.15, :debit, 150)
  expect_first_delivery_at(replaced_by_weekly(none), 2.15, :debit, 150)
  expect_refused(replaced_by_weekly(5), gap("weekly", day(3, 1), day(2, 3), day(2, 8)))
}

test "the overlap day belongs to the old index" {
  var book = replaced_by_weekly(0)
  book.contracts[0].replacements[0].overlap = day(2, 28)
  expect_refused(book, gap("cheddar", day(3, 1), day(2, 3), day(2, 28)))
  book.contracts[0].max_gap = 26
  expect_first_delivery_at(book, 2.6, :debit, 600)
}

test "a gap runs across the months of one averaging period, but not past its ends" {
  levels = weekdays_at_100(day(12, 1, 2025), day(1, 28)) + weekdays_at_100(day(2, 4), day(2, 27))
  var book = book_of([edition_of(day(3, 1), levels)])
  book.contracts[0].max_gap = 4
  expect_first_delivery_at(book, 2, :settled, 0)
  book.contracts[0].formula.schedule.average_over = 2
  expect_refused(book, gap("cheddar", day(3, 1), day(1, 29), day(2, 3)))
}

test "the earliest gap is named, even in the opening average" {
  expect_refused(stopped_early(each(0, 1)), gap("cheddar", day(2, 1), day(1, 3), day(1, 4)))
}

test "an empty month is reported before a gap, unless it's in a later reset" {
  var book = stopped_early(4)
  book.contracts[0].deliveries[0].date = day(4, 10)
  expect_refused(book, gap("cheddar", day(3, 1), day(2, 3), day(2, 28)))

  // Now the only reset averages both February and March.
  book.indexes["cheddar"].push(
    edition_of(day(1, 1), weekdays_at_100(day(12, 1, 2025), day(12, 31, 2025)))
  )
  book.contracts[0].formula.schedule.reset_every = 2
  book.contracts[0].formula.schedule.average_over = 2
  expect_refused(book, :no_figure(day(4, 1), Period { first: day(3, 1), last: day(3, 31) }))
}

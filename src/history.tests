import ./editions { BaseChange }
import ../tests/fixtures { day, edition_of }

// These are out of order on purpose.
fn revised() -> List<Edition> {
  [
    edition_of(day(4, 10), [(day(1, 1), 103)]),
    edition_of(day(2, 10), [(day(1, 1), 100)]),
    edition_of(day(3, 10), [(day(1, 1), 102), (day(2, 1), 110)]),
    edition_of(day(3, 10), [(day(1, 1), 101)]),
  ]
}

fn millionths(editions: [Edition], date: Date, as_of: Date) -> Int? {
  History.of(editions).level(date, as_of)?.to_int()
}

test "a level is from the latest edition by that day, and in a tie the one that's listed later" {
  expect millionths(revised(), day(1, 1), day(2, 9)) is none
  expect millionths(revised(), day(1, 1), each(day(2, 10), day(3, 9))) == 100_000_000
  expect millionths(revised(), day(1, 1), day(3, 10)) == 101_000_000
  expect millionths(revised(), day(1, 1), day(4, 10)) == 103_000_000
  expect millionths(revised(), day(2, 1), day(4, 10)) == 110_000_000
  expect millionths(revised(), day(3, 1), day(4, 10)) is none
}

test "a day's levels are on one scale, whether a new base came before it or after" {
  var editions = revised()
  editions[0] = edition_of(day(4, 10), [(day(2, 1), 55)])
  editions[0].rebased = BaseChange { from: 0.000002, to: 0.000001 }
  as_of = each(day(4, 9), day(4, 10))
  january = millionths(editions, day(1, 1), as_of) else panic("it's published")
  expect millionths(editions, day(2, 1), as_of) == january * 110 / 101
}

test "a figure's first release is the earliest edition that lists it" {
  editions = revised()
  history = History.of(editions)
  expect history.first_release(day(1, 1)) == day(2, 10)
  expect history.first_release(day(2, 1)) == day(3, 10)
  expect history.first_release(day(3, 1)) is none
}

import ./editions { BaseChange }
import ./fixtures { day, edition_of }

// These are out of order on purpose.
fn revised() -> List<Edition> {
  [
    edition_of("2026-04-10", [("2026-01-01", 103)]),
    edition_of("2026-02-10", [("2026-01-01", 100)]),
    edition_of("2026-03-10", [("2026-01-01", 102), ("2026-02-01", 110)]),
    edition_of("2026-03-10", [("2026-01-01", 101)]),
  ]
}

fn millionths(editions: [Edition], date: Str, as_of: Str) -> Int? {
  History.of(editions).level(day(date), day(as_of))?.to_int()
}

test "a level is from the latest edition by that day, and in a tie the one that's listed later" {
  expect millionths(revised(), "2026-01-01", "2026-02-09") is none
  expect millionths(revised(), "2026-01-01", each("2026-02-10", "2026-03-09")) == 100_000_000
  expect millionths(revised(), "2026-01-01", "2026-03-10") == 101_000_000
  expect millionths(revised(), "2026-01-01", "2026-04-10") == 103_000_000
  expect millionths(revised(), "2026-02-01", "2026-04-10") == 110_000_000
  expect millionths(revised(), "2026-03-01", "2026-04-10") is none
}

test "a day's levels are on one scale, whether a new base came before it or after" {
  var editions = revised()
  editions[0] = edition_of("2026-04-10", [("2026-02-01", 55)])
  editions[0].rebased = BaseChange { from: 0.000002, to: 0.000001 }
  as_of = each("2026-04-09", "2026-04-10")
  january = millionths(editions, "2026-01-01", as_of) else panic("it's published")
  expect millionths(editions, "2026-02-01", as_of) == january * 110 / 101
}

test "a figure's first release is the earliest edition that lists it" {
  editions = revised()
  history = History.of(editions)
  expect history.first_release(day("2026-01-01")) == day("2026-02-10")
  expect history.first_release(day("2026-02-01")) == day("2026-03-10")
  expect history.first_release(day("2026-03-01")) is none
}

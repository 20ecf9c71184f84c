import ./fixtures { day, edition_of, millionths_of }

// These are out of order on purpose.
fn history() -> List<Edition> {
  [
    edition_of("2026-04-10", [("2026-01-01", 103)]),
    edition_of("2026-02-10", [("2026-01-01", 100)]),
    edition_of("2026-03-10", [("2026-01-01", 101), ("2026-02-01", 110)]),
  ]
}

fn levels_on(cutoff: Str) -> Map<Date, Integer> {
  latest_levels(published_by(history(), day(cutoff)))
}

test "a revision replaces the figures that it lists, and keeps the rest" {
  expect levels_on("9999-12-31") == millionths_of([("2026-01-01", 103), ("2026-02-01", 110)])
}

test "an edition counts from the day that it's published" {
  expect levels_on("2026-02-09").is_empty()
  expect levels_on("2026-03-09") == millionths_of([("2026-01-01", 100)])
  expect levels_on("2026-03-10") == millionths_of([("2026-01-01", 101), ("2026-02-01", 110)])
}

test "of two editions from one day, the one that's listed later wins" {
  editions = [
    edition_of("2026-02-10", [("2026-01-01", 101)]),
    edition_of("2026-02-10", [("2026-01-01", 100)]),
  ]
  expect latest_levels(editions) == millionths_of([("2026-01-01", 100)])
}

import ../tests/fixtures { day, edition_of, millionths_of }

// These are out of order on purpose.
fn history() -> List<Edition> {
  [
    edition_of(day(4, 10), [(day(1, 1), 103)]),
    edition_of(day(2, 10), [(day(1, 1), 100)]),
    edition_of(day(3, 10), [(day(1, 1), 101), (day(2, 1), 110)]),
  ]
}

fn levels_on(cutoff: Date) -> Map<Date, Integer> { latest_levels(published_by(history(), cutoff)) }

test "a revision replaces the figures that it lists, and keeps the rest" {
  expect levels_on(day(12, 31, 9999)) == millionths_of([(day(1, 1), 103), (day(2, 1), 110)])
}

test "an edition counts from the day that it's published" {
  expect levels_on(day(2, 9)).is_empty()
  expect levels_on(day(3, 9)) == millionths_of([(day(1, 1), 100)])
  expect levels_on(day(3, 10)) == millionths_of([(day(1, 1), 101), (day(2, 1), 110)])
}

test "of two editions from one day, the one that's listed later wins" {
  editions = [
    edition_of(day(2, 10), [(day(1, 1), 101)]),
    edition_of(day(2, 10), [(day(1, 1), 100)]),
  ]
  expect latest_levels(editions) == millionths_of([(day(1, 1), 100)])
}

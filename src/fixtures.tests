// Short ways to write the tests' data.
import big { Integer }
import time { Date }
import ./amounts { Level }
import ./editions { Edition }
import ./schedule { Period }

pub fn day(text: Str) -> Date { Date.parse(text) else panic("a test has a bad date") }

fn levels_of(figures: [(Str, Level)]) -> Map<Date, Level> {
  Map.of(figures, ((date, level)) => (day(date), level))
}

pub fn millionths_of(figures: [(Str, Level)]) -> Map<Date, Integer> {
  Map.of(figures, ((date, level)) => (day(date), Integer.from_int(level.units)))
}

pub fn edition_of(published: Str, figures: [(Str, Level)]) -> Edition {
  Edition { published: day(published), levels: levels_of(figures) }
}

pub fn period_of(first: Str, last: Str) -> Period { Period { first: day(first), last: day(last) } }

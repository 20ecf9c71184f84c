// Short ways to write dates and figures. The tests in src/ use these too.
import big { Integer }
import repricing { BaseChange, Edition, Level, Period }
import time { Date }

pub fn day(month: Int, day: Int, year: Int = 2026) -> Date {
  Date.of(year, month, day) else panic("it's a real date")
}

pub fn period_of(first: Date, last: Date) -> Period { Period { first, last } }

pub fn edition_of(published: Date, levels: [(Date, Level)]) -> Edition {
  Edition { published, levels: Map.of_pairs(levels) }
}

pub fn millionths_of(levels: [(Date, Level)]) -> Map<Date, Integer> {
  Map.of(levels, ((date, level)) => (date, Integer.from_int(level.units)))
}

pub fn weekdays_at_100(first: Date, last: Date) -> List<(Date, Level)> {
  first.through(last).filter(date => 1 <= date.weekday() <= 5).map(date => (date, 100))
}

// An edition that halves the index's base, and has no figures.
pub fn notice(published: Date) -> Edition {
  Edition { published, levels: Map(), rebased: BaseChange { from: 100, to: 50 } }
}

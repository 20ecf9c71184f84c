// The checks that a contract has to pass before any figure is read.
part of contracts

// Returns a fixing for the start, and one for each reset up to the last delivery.
//
// A contract with several problems is refused for the first that's found, so reordering these
// checks would change some refusals. tests/refusal_order.tests holds them to this order.
fn Contract.checked_fixings(self, editions: [List<Edition>]) -> List<Fixing> {
  proved require @are_timely(editions)
  claim if succeeds { @has_sound_terms(result) and has_single_marks(editions) }
  claim if succeeds {
    every at, delivery in @deliveries {
      every earlier in 0..at { @deliveries[earlier].id != delivery.id }
    }
  }

  claim if fails problem { @has_problem(editions, problem) }

  if first_repeat(@deliveries, delivery => delivery.id) is some(id) {
    fail Problem.repeated_delivery(id)
  }

  if not @formula.is_rounded(@formula.opening_price) { fail Problem.opening_price_not_rounded }

  through = @deliveries.max_by(delivery => delivery.date)?.date else @formula.start
  fixings = @formula.schedule.fixings(@formula.start, through) else fail Problem.before_year_zero
  if fixings.first_where(fixing => fixing.averaged.last > @cutoff) is some(fixing) {
    fail Problem.open_at_cutoff(reset: fixing.date, period: fixing.averaged)
  }

  if not @replacements.map(each => each.overlap).is_sorted() { fail Problem.overlaps_out_of_order }

  // A marked edition that was entered twice would change the base twice.
  for at, name in @index_names() {
    if day_marked_twice(editions[at]) is some(day) { fail Problem.repeated_mark(name, day) }
  }

  // The fixings run to the last delivery.
  prove through == @last_day()
  fixings
}

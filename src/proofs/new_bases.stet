// Proves that moving an index to a new base from any edition on, and marking it so, changes no
// statement.
import time { Date }
import ../../repricing { Book, reprice }
import ../contracts { Contract }
import ../editions { Edition, figure, source, timely, timely_grows, weight }
import ../lemmas/proportions { proportion_on_each_day_is_enough }
import ../specs/changes { change_by, change_for }
import ../specs/factors { Factor }
import ./proportional_figures { has_no_pair, proportional_figures_change_no_statement }

// A move to a new base, from the edition that's listed at `at` and was `published` on that day.
pub spec data Move { published: Date, at: Int, factor: Factor }

// Whether the books differ only in that some of their indexes have each made such a move.
pub spec fn has_new_bases(before: Book, after: Book) -> Bool {
  identical(before.contracts, after.contracts) and every name: Text {
    before.indexes.has(name) == after.indexes.has(name)
      and is_moved_or_same(before.indexes.get(name) else [], after.indexes.get(name) else [])
  }
}

spec fn is_moved_or_same(before: [Edition], after: [Edition]) -> Bool {
  identical(before, after)
    or any move: Move { move.starts_in(before) and move.takes(before, after) }
}

spec fn Move.starts_in(self, editions: [Edition]) -> Bool {
  0 <= @at < editions.size and editions[@at].published == @published
}

// Whether the levels are multiplied from the move's edition on, and that edition is marked. If it
// already had a mark, the two are combined.
pub spec fn Move.takes(self, before: [Edition], after: [Edition]) -> Bool {
  @factor.times > 0
    and @factor.over > 0
    and before.size == after.size
    and every at, edition in before {
      edition.published == after[at].published
        and scales_mark(@factor_if(at == @at), edition, after[at])
        and every date: Date {
          @factor_if(@reaches(edition, at)).takes(edition.level_on(date), after[at].level_on(date))
        }
    }
}

spec fn Move.reaches(self, edition: Edition, at: Int) -> Bool {
  edition.published > @published or edition.published == @published and at >= @at
}

spec fn Move.factor_if(self, applies: Bool) -> Factor {
  if applies { @factor } else { Factor { times: 1, over: 1 } }
}

// Whether `to / from` has been multiplied by the factor.
spec fn scales_mark(factor: Factor, before: Edition, after: Edition) -> Bool {
  factor.takes(before.to() * after.from(), after.to() * before.from())
}

// Both books get the same statement, or both are refused, unless just one has a pair of marks.
pub proof fn a_marked_new_base_changes_no_statement(before: Book, after: Book) {
  require has_new_bases(before, after)
  claim if reprice(before) returns a and reprice(after) returns b { a == b }
  claim if reprice(before) returns _ and has_no_pair(after) { reprice(after) never fails }
  claim if reprice(after) returns _ and has_no_pair(before) { reprice(before) never fails }

  prove every contract in before.contracts {
    change_for(contract, before, after).is_proportional()
  } by {
    prove every day: Date { change_by(day, contract, before, after).scales_indexes() } by {
      new_bases_scale_the_figures(day, contract, before, after)
    }

    proportion_on_each_day_is_enough(contract, before, after)
  }

  proportional_figures_change_no_statement(before, after)
}

proof fn new_bases_scale_the_figures(day: Date, contract: Contract, before: Book, after: Book) {
  require has_new_bases(before, after)

  spec change = change_by(day, contract, before, after)
  claim change.scales_indexes()

  prove every link in 0..=contract.replacements.size {
    any factor: Factor { change.scales_figures(link, factor) }
  } by {
    spec a = before.indexes.get(contract.index_at(link)) else []
    spec b = after.indexes.get(contract.index_at(link)) else []
    prove if identical(a, b) {
      are_in_proportion(Factor { times: 1, over: 1 }, change.before[link], change.after[link])
    }

    prove every move: Move {
      if move.starts_in(a) and move.takes(a, b) {
        any factor: Factor {
          are_in_proportion(factor, change.before[link], change.after[link])
        }
      }
    } by {
      timely_figures_scale(move, a, b, day)
    }
  }
}

pub spec fn are_in_proportion(factor: Factor, before: [Edition], after: [Edition]) -> Bool {
  factor.times > 0
    and factor.over > 0
    and every date: Date { factor.takes(figure(before, date), figure(after, date)) }
}

// A move needs no marked edition if it reaches all of the editions, or changes nothing.
pub spec fn Move.fits(self, editions: [Edition]) -> Bool {
  @starts_in(editions)
    or @at == -1
      and (@factor.times == @factor.over
        or every edition in editions { edition.published >= @published })
}

// At any cutoff, a move only multiplies the figures that count by one factor.
pub proof fn timely_figures_scale(move: Move, before: [Edition], after: [Edition], cutoff: Date) {
  require move.fits(before), move.takes(before, after)
  claim any factor: Factor {
    are_in_proportion(factor, timely(before, cutoff), timely(after, cutoff))
  }

  timely_editions_move(move, before, after, cutoff, before.size)
  figures_scale(move.seen_at(before, cutoff), timely(before, cutoff), timely(after, cutoff))
}

// The same move, among just the editions that were published by the cutoff.
spec fn Move.seen_at(self, editions: [Edition], cutoff: Date) -> Move {
  if @published > cutoff {
    return Move { ..self, at: -1, factor: Factor { times: 1, over: 1 } }
  }

  Move { ..self, at: if @starts_in(editions) { timely(editions[..@at], cutoff).size } else { -1 } }
}

proof fn timely_editions_move(
  move: Move,
  before: [Edition],
  after: [Edition],
  cutoff: Date,
  count: Int,
) {
  require move.fits(before), move.takes(before, after), 0 <= count <= before.size

  spec seen = move.seen_at(before, cutoff)
  spec so_far = timely(before[..count], cutoff)
  claim seen.takes(so_far, timely(after[..count], cutoff))
  claim if seen.at >= 0 and move.at < count { seen.starts_in(so_far) }

  if count == 0 { return }
  timely_editions_move(move, before, after, cutoff, count - 1)
  if seen.at >= 0 and count <= move.at { timely_grows(before, cutoff, count, move.at) }
}

// The weight of an edition that's on the newest base, by the first `count` editions' marks.
spec fn newest_weight(editions: [Edition], count: Int) -> Int {
  claim result > 0

  if 0 < count <= editions.size {
    newest_weight(editions, count - 1) * editions[count - 1].from()
  } else {
    1
  }
}

// Each edition gains the move's factor just once: in its levels if it's reached, or else in its
// weight.
proof fn figures_scale(move: Move, before: [Edition], after: [Edition]) {
  require move.fits(before), move.takes(before, after)

  spec factor = Factor {
    times: move.factor.times * newest_weight(after, after.size),
    over: move.factor.over * newest_weight(before, before.size),
  }

  claim are_in_proportion(factor, before, after)

  prove every date: Date { factor.takes(figure(before, date), figure(after, date)) } by {
    prove every at, edition in before {
      edition.levels.has(date) == after[at].levels.has(date)
    } by {
      prove move.factor_if(move.reaches(edition, at))
        .takes(edition.level_on(date), after[at].level_on(date))
    }

    spec at = source(before, date)
    prove at == source(after, date)
    if at >= 0 {
      weights_scale(move, before, after, at, before.size)
      spec is_reached = move.reaches(before[at], at)
      factors_multiply(
        move.factor_if(is_reached),
        before[at].level_on(date),
        after[at].level_on(date),
        move.factor_if(not is_reached),
        weight(before, at, before.size) * newest_weight(after, after.size),
        weight(after, at, after.size) * newest_weight(before, before.size),
      )
    }
  }
}

// Relative to the newest base, the move's mark multiplies the weight of each edition before it.
proof fn weights_scale(move: Move, before: [Edition], after: [Edition], at: Int, count: Int) {
  require move.fits(before),
    move.takes(before, after),
    0 <= at < before.size,
    0 <= count <= before.size
  claim move.factor_if(0 <= move.at < count and not move.reaches(before[at], at)).takes(
    weight(before, at, count) * newest_weight(after, count),
    weight(after, at, count) * newest_weight(before, count),
  )

  if count == 0 { return }
  last = count - 1
  weights_scale(move, before, after, at, last)
  spec is_earlier =
    not Move { ..move, published: before[last].published, at: last }.reaches(before[at], at)
  factors_multiply(
    move.factor_if(0 <= move.at < last and not move.reaches(before[at], at)),
    weight(before, at, last) * newest_weight(after, last),
    weight(after, at, last) * newest_weight(before, last),
    move.factor_if(move.at == last and is_earlier),
    (if is_earlier { before[last].to() } else { before[last].from() }) * after[last].from(),
    (if is_earlier { after[last].to() } else { after[last].from() }) * before[last].from(),
  )
}

proof fn factors_multiply(first: Factor, a: Int, new_a: Int, next: Factor, b: Int, new_b: Int) {
  require first.takes(a, new_a), next.takes(b, new_b)
  claim first.and_then(next).takes(a * b, new_a * new_b)
}

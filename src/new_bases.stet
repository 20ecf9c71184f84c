// Proves that moving an index to a new base from any edition on, and marking it so, changes no
// statement. None of this code runs.
import time { Date }
import ./editions { Edition }
import ./rebasing { Factor }
import ../repricing { Book, reprice }

// A move to a new base, from the edition that's listed at `at` and was `published` on that day.
pub spec data Move { published: Date, at: Int, factor: Factor }

// Whether the books differ only in that some of their indexes have each made such a move.
pub spec fn has_new_bases(before: Book, after: Book) -> Bool {
  identical(before.contracts, after.contracts) and every name: Text {
    before.indexes.has(name) == after.indexes.has(name)
      and is_moved_or_same(before.indexes.get(name) else [], after.indexes.get(name) else [])
  }
}

spec fn is_moved_or_same(before: [Edition], after: [Edition]) -> Bool {
  identical(before, after)
    or any move: Move { move.starts_in(before) and move.takes(before, after) }
}

spec fn Move.starts_in(self, editions: [Edition]) -> Bool {
  0 <= @at < editions.size and editions[@at].published == @published
}

// Whether the levels are multiplied from the move's edition on, and that edition is marked. If it
// already had a mark, the two are combined.
spec fn Move.takes(self, before: [Edition], after: [Edition]) -> Bool {
  @factor.times > 0
    and @factor.over > 0
    and before.size == after.size
    and every at, edition in before {
      edition.published == after[at].published
        and scales_mark(@factor_if(at == @at), edition, after[at])
        and every date: Date {
          @factor_if(@reaches(edition, at)).takes(edition.level_on(date), after[at].level_on(date))
        }
    }
}

spec fn Move.reaches(self, edition: Edition, at: Int) -> Bool {
  edition.published > @published or edition.published == @published and at >= @at
}

spec fn Move.factor_if(self, applies: Bool) -> Factor {
  if applies { @factor } else { Factor { times: 1, over: 1 } }
}

// Whether `to / from` has been multiplied by the factor.
spec fn scales_mark(factor: Factor, before: Edition, after: Edition) -> Bool {
  factor.takes(before.to() * after.from(), after.to() * before.from())
}

// Both books get the same statement, or both are refused.
pub proof fn a_marked_new_base_changes_no_statement(before: Book, after: Book) {
  require has_new_bases(before, after)
  claim if reprice(before) returns a and reprice(after) returns b { a == b }
  claim if reprice(before) returns _ { reprice(after) never fails }
  claim if reprice(after) returns _ { reprice(before) never fails }
}

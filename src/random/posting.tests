// Posts random books' adjustments, to see that nobody pays for a correction twice.
import ../../repricing { Book, reprice }
import ../../tests/fixtures { day }
import ../contracts { Contract }
import ../model
import ./answers { expect_refused_as_modeled }
import ./books { good_book }

fn post_adjustments(edit book: Book) {
  statement = reprice(book)
  for at, repriced in statement.contracts {
    for line, correction in repriced.corrections {
      book.contracts[at].deliveries[line].adjustments.push(correction.adjustment)
    }
  }
}

test "after each round of revisions is posted, nothing more is owed" (seed: u64) {
  var book = good_book(seed)
  post_adjustments(edit book)
  expect reprice(book).notes.all(note => note.kind is :settled)

  for edit contract in book.contracts {
    extended = Contract { ..contract, cutoff: day(12, 31, 9999) }
    if model.repeated_marks(extended, book.indexes).is_empty() {
      contract = extended
    } else {
      expect_refused_as_modeled(extended, book.indexes)
    }
  }

  post_adjustments(edit book)
  expect reprice(book).notes.all(note => note.kind is :settled)
}

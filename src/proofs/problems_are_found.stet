// Proves that no problem in a book is overlooked.
import ../../repricing { Book, Refusal, reprice }
import ../lemmas/proportions { no_change_is_proportional }
import ../specs/changes { change_for }
import ./proportional_figures { no_refusal }

// `reprice` claims that a refusal names a real problem. This is the other half: none is overlooked.
pub proof fn a_problem_gives_no_statement(book: Book, refusal: Refusal) {
  require book.is_refused_for(refusal)
  claim not (reprice(book) returns _)

  // A book is a rescaling of itself, by 1.
  prove every contract in book.contracts { change_for(contract, book, book).is_proportional() } by {
    no_change_is_proportional(change_for(contract, book, book))
  }

  if reprice(book) returns statement { no_refusal(book, book, statement, refusal) }
}

// Compares the answers for random books with those of the plain model in src/model.tests.
import ../../repricing { Note, reprice }
import ../model
import ../problems { Problem }
import ./answers { problem_of }
import ./books { good_book, random_book }
import ./editing { listed_whole }

fn signed_cents(note: Note) -> Int {
  if note.kind is :credit { -note.amount.units } else { note.amount.units }
}

fn is_missing_figures(problem: Problem) -> Bool {
  problem is :no_figure(_, _) | :gap_too_long(_, _, _)
}

test "every reset, correction and note matches a plain model" (seed: u64) {
  book = good_book(seed)
  statement = reprice(book)
  var owed = Map<Text, Int>()
  for at, contract in book.contracts {
    expected = model.repriced(contract, book.indexes)
    expect statement.contracts[at] == expected
    owed.get_or_insert(contract.supplier, 0) += expected.corrections.sum(
      each => each.adjustment.units
    )
  }

  expect statement.notes.map(note => (note.supplier, signed_cents(note)))
    == owed.map((supplier, cents) => (supplier, cents))
}

test "the same number on a new base is a revision, as the model has it" (seed: u64) {
  var book = good_book(seed)
  for name in book.indexes.keys() {
    book.indexes[name] = listed_whole(book.indexes[name], converts: false)
  }

  expect reprice(book).contracts == book.contracts.map(each => model.repriced(each, book.indexes))
}

test "a contract is refused just when the model finds a problem, and for one that it finds" (
  seed: u64,
) {
  book = random_book(seed)
  for contract in book.contracts {
    expected = model.problems(contract, book.indexes)
    match problem_of(contract, book.indexes) {
      some(problem) => expect expected.has(problem)
      none => expect expected == []
    }
  }
}

test "of several gaps and empty weeks or months, the model's first is reported" (seed: u64) {
  book = random_book(seed)
  for contract in book.contracts {
    if problem_of(contract, book.indexes) is some(problem) and is_missing_figures(problem) {
      expect model.problems(contract, book.indexes).first_where(is_missing_figures) == problem
    }
  }
}

test "a book is refused for the problem of its first contract that has one" (seed: u64) {
  book = random_book(seed)
  for contract in book.contracts {
    problem = problem_of(contract, book.indexes) else continue
    expect reprice(book) fails :in_contract(id, reported)
      and id == contract.id
      and reported == problem
    return
  }
}

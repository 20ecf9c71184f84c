// reprice [--json] [BOOK]
//
// Reads a book as JSON, from the named file or standard input, and prints its statement.
import cli
import io
import json
import repricing { Book, reprice }
import system
import ./misreading { explain }
import ./report { report }

// Reprices a book's deliveries, and prints each price path and each supplier's debit or credit.
data Options {
  book: cli.File?,
  json: Bool,  // print the statement as JSON
}

Options is cli.Cli { book as "BOOK" }

table Failure | exit_code: u8 {
  refused     | 1
  unreadable  | 2
  output_lost | 3
}

fn Failure.report(self, message: Str) -> u8 {
  io.report(@exit_code, "reprice: {system.unquoted_line(message)}")
}

fn main() -> u8 {
  options = cli.read<Options>("reprice") catch e { return cli.report(e) }
  input = (io.reader_or_stdin(options.book?.path()).read_all()) catch e {
    return Failure.unreadable.report("{e}")
  }

  // It's read strictly, so that a misspelled limit isn't taken for no limit.
  book = json.decode_strict<Book>(input) catch e {
    return Failure.refused.report(explain(e, input))
  }

  statement = reprice(book) catch e { return Failure.refused.report("{e}") }
  output = if options.json { json.encode(statement) + "\n" } else { report(book, statement) }

  io.with_stdout(print => print(output)) catch e {
    return Failure.output_lost.report("the output is incomplete: {e}")
  }

  0
}

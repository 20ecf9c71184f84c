// Uses the library to ask what a later cutoff would be worth.
import json
import repricing { Book, reprice }
import time { Date }

const example: Str = embed "book.json"

fn main() {
  var book = json.decode_strict<Book>(example)
  for month in [4, 6, 8] {
    cutoff = Date { year: 2026, month, day: 30 }
    book.contracts[0].cutoff = cutoff
    statement = reprice(book)
    note = statement.notes[0]
    Console.print("With a cutoff of {cutoff}: {note.supplier}, {note.kind.name}, {note.amount}")
  }
}

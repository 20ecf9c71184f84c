#!/bin/sh
# Adds the library to a new project, as a buyer's programmer would, and reprices the example there.
set -eu

library=$PWD
work=$(mktemp -d)
trap 'rm -rf "$work"' EXIT
cd "$work"

stet new . tool empty
stet add "$library" buyer/repricing
cp "$library/examples/book.json" src/
cat > src/main.stet <<'END'
import json
import buyer/repricing { Book, reprice }

const example: Str = embed "book.json"

fn main() {
  for note in reprice(json.decode_strict<Book>(example)).notes {
    Console.print("{note.supplier}: {note.kind.name} {note.amount}")
  }
}
END

stet run > out
printf '%s\n' 'Valley Dairy: debit 245.19' 'Prairie Mills: credit 560.72' | diff - out

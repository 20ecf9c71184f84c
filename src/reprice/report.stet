// Lays a statement out for a buyer to read.
import printf
import repricing { Book, Note, Outcome, Repriced, Statement }
import time { Date }
import unicode { format_table }

pub fn report(book: Book, statement: Statement) -> Text {
  // A statement doesn't show that a contract has a `close_after` until it has a reset, so that's
  // looked up in the book. No two of its contracts have the same id, or it would have been refused.
  close_afters = Map.of(book.contracts, contract => (copy contract.id, contract.close_after))
  var sections = List<Text>()
  for repriced in statement.contracts {
    has_closings = close_afters[repriced.contract] is not none
    sections.push(
      printf.replace_control_chars("{repriced.contract} with {repriced.supplier}") + "\n"
    )
    sections.push(path_table(repriced, has_closings))
    sections.push(deliveries_table(repriced, has_closings))
  }

  sections.push(notes_table(statement.notes))
  sections.join("\n")
}

fn path_table(contract: Repriced, has_closings: Bool) -> Text {
  var rows: List<List<Text>> = [["Reset", "Averaged", "Formula", "Price", "Why"]]
  for reset in contract.path {
    rows.push([
      "{reset.date}",
      "{reset.averaged.first} to {reset.averaged.last}",
      "{reset.formula_price}",
      "{reset.price}",
      describe(reset.outcome),
    ])
  }

  if has_closings {
    add_closings(edit rows, contract.path.map(reset => reset.closes))
  }

  format_table(rows, [:left, :left, :right, :right])
}

// Adds a last column. The first of the rows is the heading.
fn add_closings(edit rows: List<List<Text>>, closings: [Date?]) {
  rows[0].push("Closes")
  for at, closes in closings {
    if closes is some(day) { rows[at + 1].push("{day}") }
  }
}

table describe(outcome: Outcome) -> Str {
  :opening      => "opening price"
  :followed     => "follows the index"
  :held         => "below the minimum move"
  :rise_limited => "rise limited"
  :fall_limited => "fall limited"
}

fn deliveries_table(contract: Repriced, has_closings: Bool) -> Text {
  var rows: List<List<Text>> = [
    ["Delivery", "Date", "Quantity", "Price", "Charged", "Adjusted", "Now due", "Corrected"],
  ]
  for correction in contract.corrections {
    rows.push([
      correction.delivery,
      "{correction.date}",
      correction.quantity.text().without_trailing_zeros(),
      "{correction.price}",
      "{correction.charged}",
      "{correction.adjusted_before}",
      "{correction.adjustment}",
      "{correction.corrected}",
    ])
  }

  if has_closings {
    add_closings(edit rows, contract.corrections.map(each => each.closes))
  }

  format_table(rows, [:left, :left, :right, :right, :right, :right, :right, :right])
}

fn notes_table(notes: [Note]) -> Text {
  var rows: List<List<Text>> = [["Supplier", "Amount", "Note"]]
  for note in notes {
    meaning = match note.kind {
      :debit => "debit: the buyer pays"
      :credit => "credit: the supplier pays back"
      :settled => "settled"
    }

    rows.push([note.supplier, "{note.amount}", meaning])
  }

  format_table(rows, [:left, :right])
}

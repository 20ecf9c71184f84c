// Lays a statement out for a buyer to read.
import printf
import repricing { Note, Outcome, Repriced, Statement }
import unicode { format_table }

pub fn report(statement: Statement) -> Text {
  var sections = List<Text>()
  for contract in statement.contracts {
    sections.push(
      printf.replace_control_chars("{contract.contract} with {contract.supplier}") + "\n"
    )
    sections.push(path_table(contract))
    sections.push(deliveries_table(contract))
  }

  sections.push(notes_table(statement.notes))
  sections.join("\n")
}

fn path_table(contract: Repriced) -> Text {
  var rows: List<List<Text>> = [["Reset", "Averaged", "Formula", "Price", "Why"]]
  for reset in contract.path {
    rows.push([
      "{reset.date}",
      "{reset.averaged.first} to {reset.averaged.last}",
      "{reset.formula_price}",
      "{reset.price}",
      describe(reset.outcome),
    ])
  }

  format_table(rows, [:left, :left, :right, :right])
}

table describe(outcome: Outcome) -> Str {
  :opening      => "opening price"
  :followed     => "follows the index"
  :held         => "below the minimum move"
  :rise_limited => "rise limited"
  :fall_limited => "fall limited"
}

fn deliveries_table(contract: Repriced) -> Text {
  var rows: List<List<Text>> = [
    ["Delivery", "Date", "Quantity", "Price", "Charged", "Adjusted", "Now due", "Corrected"],
  ]
  for correction in contract.corrections {
    rows.push([
      correction.delivery,
      "{correction.date}",
      correction.quantity.text().without_trailing_zeros(),
      "{correction.price}",
      "{correction.charged}",
      "{correction.adjusted_before}",
      "{correction.adjustment}",
      "{correction.corrected}",
    ])
  }

  format_table(rows, [:left, :left, :right, :right, :right, :right, :right, :right])
}

fn notes_table(notes: [Note]) -> Text {
  var rows: List<List<Text>> = [["Supplier", "Amount", "Note"]]
  for note in notes {
    meaning = match note.kind {
      :debit => "debit: the buyer pays"
      :credit => "credit: the supplier pays back"
      :settled => "settled"
    }

    rows.push([note.supplier, "{note.amount}", meaning])
  }

  format_table(rows, [:left, :right])
}

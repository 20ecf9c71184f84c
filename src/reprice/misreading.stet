// Says why a book couldn't be read.
import json { Node }

pub fn explain(error: json.Error, book: [u8]) -> Text {
  place = place_in_edition(error, book) else return "{error}"
  "\"{place}\": {error.reason}"
}

// Returns the wrong value's place, such as `indexes.oil[1].levels.2026-02-28`, or none if it isn't
// in an edition. The error's own `path` cuts long names short and keeps their escapes, so the
// index's name and the level's date are looked up in the book.
fn place_in_edition(error: json.Error, book: [u8]) -> Text? {
  // A book that's cut short goes wrong at its very end, where there's no value to blame.
  if error.cause is :not_json and error.offset == book.size { return none }

  steps = try steps_to(error, book)
  ["indexes", index, _, ..] = steps else return none
  "indexes.{index}{try place_in_index(error, steps[2..])}"
}

// Returns the rest of that place. The first of the steps is the edition's position.
fn place_in_index(error: json.Error, steps: [Text]) -> Text? {
  // A value such as NaN isn't JSON, so its error has no path. Outside any field, such an error is
  // more likely a stray comma, which its line and column show better.
  if error.cause is :not_json {
    return if steps.size == 1 { none } else { "[{steps[0]}].{steps[1..].join(".")}" }
  }

  // The logged path is used if there is one, since it also names a field that's missing, and may
  // end with a line number. It has a star for each key of a map. After the index's name, that can
  // only be a level's date, which is the last step.
  error.logged_path().trim_prefix("indexes.*").replace("*", steps[steps.size - 1])
}

// Returns the names and positions that lead to the wrong value, or none if the error isn't at a
// value. The book is cut off there, with an empty list in its place, so that each step is the last
// in its object or list.
fn steps_to(error: json.Error, book: [u8]) -> List<Text>? {
  before = try book[..try error.offset].utf8()
  cut_off = try json.complete_partial(before.trim_prefix("\u{feff}") + "[]")
  document = json.parse_with(cut_off, json.Options { allow_duplicates: true }) catch _ {
    return none
  }

  var steps = List<Text>(), node = document.root()
  while last_child(node) is some((step, child)) {
    steps.push(step)
    node = child
  }

  if node.value() is :list(_) { steps } else { none }
}

fn last_child(node: Node) -> (Text, Node)? {
  match node.value() {
    :object(members) => members.last().map(member => (copy member.name, member.value))
    :list(items) => {
      all = items.list()
      ("{all.size - 1}", try all.last())
    }
    else => none
  }
}

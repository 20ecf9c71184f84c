// Says why a book couldn't be read.
import json { Node }

// A json.Error shows a star for an index's name and for a level's date. Its `path` has them, but
// cut short and with their escapes, so they're looked up in the book.
pub fn explain(error: json.Error, book: [u8]) -> Text {
  steps = steps_to(error, book) else []
  ["indexes", index, position, ..] = steps else return "{error}"
  fields = steps[3..]
  if error.cause is not :not_json {
    rest = error.logged_path().trim_prefix("indexes.*").replace("*", steps[steps.size - 1])
    return "\"indexes.{index}{rest}\": {error.reason}"
  }

  // A value such as NaN isn't JSON, so its error has no path at all.
  if fields.is_empty() or error.offset == book.size { return "{error}" }
  "\"indexes.{index}[{position}].{fields.join(".")}\": {error.reason}"
}

// Returns the names and positions that lead to the wrong value, or none if the error isn't at a
// value. The book is cut off there, with an empty list in its place, so that each step is the last
// in its object or list.
fn steps_to(error: json.Error, book: [u8]) -> List<Text>? {
  before = try book[..try error.offset].utf8()
  cut_off = try json.complete_partial(before.trim_prefix("\u{feff}") + "[]")
  document = json.parse_with(cut_off, json.Options { allow_duplicates: true }) catch _ {
    return none
  }

  var steps = List<Text>(), node = document.root()
  while last_child(node) is some((step, child)) {
    steps.push(step)
    node = child
  }

  if node.value() is :list(_) { steps } else { none }
}

fn last_child(node: Node) -> (Text, Node)? {
  match node.value() {
    :object(members) => members.last().map(member => (copy member.name, member.value))
    :list(items) => {
      all = items.list()
      ("{all.size - 1}", try all.last())
    }
    else => none
  }
}

// Reads the operations that were performed, from lines such as "insert 22 33" and "delete 22".
import ./dump { Markers }
import ./formula { Formula }
import ./input { BadInput, content_lines, quoted }
import ./layout { home_of }

const separators = ascii_set(" \t,")

pub type Action = insert | delete | search

// The homes that the formula gives a key, at one size.
pub data Homes {
  assigned: Size,
  unsigned: Size?,  // The home of the key's absolute value, if the formula gives it one.
}

pub data Operation { line: Int, action: Action, key: Int, homes: Homes }

pub spec fn are_hashed_by(operations: [Operation], formula: Formula, size: Size) -> Bool {
  every operation in operations {
    formula.home(operation.key, size) returns home
      and home == operation.homes.assigned
      and home < size
  }
}

// `size` is the number of slots, and `markers` are those that the dump was read with.
pub fn parse(text: Str, formula: Formula, size: Size, markers: Markers) -> List<Operation> {
  claim if succeeds { are_hashed_by(result, formula, size) }
  claim if succeeds { not result.is_empty() }

  var operations = List<Operation>()
  for line in content_lines(text) {
    invariant are_hashed_by(operations, formula, size)

    words = line.text.split_in(separators).filter(word => not word.is_empty())
    action = action_named(words.first() else "")
      else fail line.error("expected insert, delete or search, but found {quoted(line.text)}")

    if words.size == 1 { fail line.error("expected a key after {quoted(words[0])}") }
    for word in words[1..] {
      key = word.to_int() else fail line.error("{quoted(word)} isn't a 64-bit whole number")
      if action is :insert and markers.is_marker(key) {
        fail line.error("the dump can't show key {key}, since that marks a slot with no key")
      }

      homes = homes_of(key, formula, size)
      operations.push(Operation { line: line.number, action, key, homes })
    }
  }

  if operations.is_empty() {
    fail BadInput { line: none, reason: "the file has no operations" }
  }

  operations
}

pub fn homes_of(key: Int, formula: Formula, size: Size) -> Homes {
  assigned: Size = home_of(key, formula, size)
  unsigned: Size? = if key >= 0 { assigned } else { home_of_negation(key, formula, size) }
  Homes { assigned, unsigned }
}

// The formula only has to suit the real keys, so it's no error if it has no slot for this one.
fn home_of_negation(key: Int, formula: Formula, size: Size) -> Size? {
  formula.home(try key.checked_mul(-1), size) catch _ { return none }
}

fn action_named(word: Str) -> Action? {
  match word.lower_ascii() {
    "insert" | "add" => :insert
    "delete" | "remove" => :delete
    "search" | "find" | "lookup" => :search
    else => none
  }
}

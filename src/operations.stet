// Reads the operations that were performed, from lines such as "insert 22 33" and "delete 22".
import ./dump { Markers }
import ./formula { Formula }
import ./input { BadInput, content_lines, quoted }
import ./layout { Layout, home_of }
import ./slots { Slot }

const separators = ascii_set(" \t,")

pub type Action = insert | delete | search

pub data Operation {
  line: Int,
  action: Action,
  key: Int,
  home: Size,
  unsigned_home: Size?,  // The home of the key's absolute value, if the formula gives it one.
}

pub spec fn are_hashed_by(operations: [Operation], formula: Formula, size: Size) -> Bool {
  every operation in operations {
    formula.home(operation.key, size) returns home and home == operation.home and home < size
  }
}

// Whether each key has one home, which is a slot of the table.
pub spec fn have_fixed_homes(operations: [Operation], size: Int) -> Bool {
  every a in operations {
    a.home < size and every b in operations {
      if a.key == b.key { a.home == b.home }
    }
  }
}

// Whether the operations and the dump give their keys the same homes, as one formula does.
pub spec fn hash_alike(operations: [Operation], layout: Layout) -> Bool {
  have_fixed_homes(operations, layout.slots.size) and every operation in operations {
    every at in 0..layout.slots.size {
      if layout.slots[at] == :key(operation.key) { layout.homes[at] == operation.home }
    }
  }
}

// The keys that should be left in a table of this size. This knows nothing of slots or probing.
pub spec fn kept_keys(operations: [Operation], size: Int) -> SpecSet<Int> {
  last = operations.last() else return SpecSet<Int>()
  keys = kept_keys(operations[..operations.size - 1], size)
  match last.action {
    :insert => if keys.size() < size { keys.with_key(last.key) } else { keys }
    :delete => keys.without(last.key)
    :search => keys
  }
}

// Whether the table has every key that it should have, and no other.
pub spec fn has_the_right_keys(slots: [Slot], operations: [Operation]) -> Bool {
  every key: Int {
    slots.has(:key(key)) == kept_keys(operations, slots.size).has(key)
  }
}

// `size` is the number of slots, and `markers` are those that the dump was read with.
pub fn parse(text: Str, formula: Formula, size: Size, markers: Markers) -> List<Operation> {
  claim if succeeds { are_hashed_by(result, formula, size) }
  claim if succeeds { not result.is_empty() }

  var operations = List<Operation>()
  for line in content_lines(text) {
    invariant are_hashed_by(operations, formula, size)

    words = line.text.split_in(separators).filter(word => not word.is_empty())
    action = action_named(words.first() else "")
      else fail line.error("expected insert, delete or search, but found {quoted(line.text)}")

    if words.size == 1 { fail line.error("expected a key after {quoted(words[0])}") }
    for word in words[1..] {
      key = word.to_int() else fail line.error("{quoted(word)} isn't a 64-bit whole number")
      if action is :insert and markers.is_marker(key) {
        fail line.error("the dump can't show key {key}, since that marks a slot with no key")
      }

      home = home_of(key, formula, size)
      unsigned_home = if key >= 0 { home } else { home_of_negation(key, formula, size) }
      operations.push(Operation { line: line.number, action, key, home, unsigned_home })
    }
  }

  if operations.is_empty() {
    fail BadInput { line: none, reason: "the file has no operations" }
  }

  operations
}

// The formula only has to suit the real keys, so it's no error if it has no slot for this one.
fn home_of_negation(key: Int, formula: Formula, size: Size) -> Size? {
  formula.home(try key.checked_mul(-1), size) catch _ { return none }
}

fn action_named(word: Str) -> Action? {
  match word.lower_ascii() {
    "insert" | "add" => :insert
    "delete" | "remove" => :delete
    "search" | "find" | "lookup" => :search
    else => none
  }
}

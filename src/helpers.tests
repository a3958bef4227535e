// Shared by the tests of several modules.
import ./dump { Markers }
import ./exercise { Exercise }
import ./formula
import ./layout { Layout }
import ./operations { Operation }
import ./program { Program }
import ./replay { final_slots }
import ./slots { Slot, Slots }

pub fn slots_of(text: Str) -> Slots { dump.parse(text, Markers {}) }

// The tests hash by k mod m, unless they say otherwise.
pub fn layout_of(take slots: Slots) -> Layout { Layout.new(slots, formula.parse("k mod m")) }

// Calls `visit` with every table of this size whose slots come from `choices`.
pub fn each_table<E>(size: Size, choices: [Slot], visit: fn(Slots) fails E) {
  for code in 0..choices.size.pow(size) {
    visit(List.filled_by(size, at => choices[code / choices.size.pow(at) % choices.size]))
  }
}

// Textbook insertion by k mod m, into a table that has only the dump's tombstones.
pub fn rebuild(dump: [Slot], keys: [Int]) -> List<Slot> {
  var slots = dump.map(slot => if slot == :tombstone { Slot.tombstone } else { Slot.empty })
  for key in keys {
    var at = key.floor_mod(slots.size)
    while slots[at] != :empty { at = (at + 1) % slots.size }
    slots[at] = :key(key)
  }

  slots
}

// Tries every order of the dump's keys, and returns those that rebuild it.
pub fn all_orders(dump: [Slot]) -> List<List<Int>> {
  keys = keys_of(dump)
  permutations(keys).filter(order => rebuild(dump, order) == dump)
}

fn permutations(keys: [Int]) -> List<List<Int>> {
  if keys.is_empty() { return [[]] }
  keys.flat_map(last => permutations(keys.filter(key => key != last)).map(rest => rest + [last]))
}

// Calls `visit` with every layout of this size that has no key twice. Each slot is empty, is a
// tombstone, or has a key from any home.
pub fn each_layout<E>(size: Size, visit: fn(Layout) fails E) {
  choices = List.filled_by(size, home => Slot.key(home)) + [:empty, :tombstone]
  each_table(size, choices, homes => {
    slots = List.filled_by(size, at => {
      if homes[at] is :key(home) { Slot.key(at * size + home) } else { homes[at] }
    })

    visit(layout_of(slots))
  })
}

// A semicolon stands for a line break.
pub fn operations_of(text: Str, size: Size, hash: Str = "k mod m") -> List<Operation> {
  operations.parse(text.replace(";", "\n"), formula.parse(hash), size, Markers {})
}

pub fn exercise_of(text: Str, size: Size, hash: Str = "k mod m") -> Exercise {
  // The reader refuses a file with no operations.
  performed = if text.is_empty() { List<Operation>() } else { operations_of(text, size, hash) }
  Exercise.new(performed, formula.parse(hash), size)
}

// Generated operations use few keys and small tables, so that they collide and fill the table.
pub type SmallKey = Int where -3 <= it <= 12
pub type SmallSize = Int where 1 <= it <= 7
pub type Step = insert(SmallKey) | delete(SmallKey)

pub fn exercise_from(steps: [Step], size: Size, hash: Str = "k mod m") -> Exercise {
  lines = steps.map(step => match step {
    :insert(key) => "insert {key}"
    :delete(key) => "delete {key}"
  })

  exercise_of(lines.join(";"), size, hash)
}

// A program that crashes leaves no dump.
pub fn can_run(program: Program, exercise: Exercise) -> Bool {
  _ = final_slots(program, exercise) catch _ { return false }
  true
}

pub fn keys_of(slots: [Slot]) -> List<Int> {
  slots.filter_map(slot => if slot is :key(key) { some(key) } else { none })
}

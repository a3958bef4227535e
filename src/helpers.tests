// Shared by the tests of several modules.
import ./dump { Markers }
import ./exercise { Exercise }
import ./formula
import ./layout { Layout }
import ./operations { Operation }
import ./program { Program }
import ./replay { final_slots }
import ./schedule { Schedule }
import ./slots { Slot, Slots }

pub fn slots_of(text: Str) -> Slots { dump.parse(text, Markers {}) }

// The tests hash by k mod m, unless they say otherwise.
pub fn layout_of(take slots: Slots) -> Layout { Layout.new(slots, formula.parse("k mod m")) }

// Calls `visit` with every table of this size whose slots come from `choices`.
pub fn each_table<E>(size: Size, choices: [Slot], visit: fn(Slots) fails E) {
  for code in 0..choices.size.pow(size) {
    visit(List.filled_by(size, at => choices[code / choices.size.pow(at) % choices.size]))
  }
}

// Textbook insertion by k mod m, into a table that has only the dump's tombstones.
pub fn rebuild(dump: [Slot], keys: [Int]) -> List<Slot> {
  var slots = dump.map(slot => if slot == :tombstone { Slot.tombstone } else { Slot.empty })
  for key in keys {
    var at = key.floor_mod(slots.size)
    while slots[at] != :empty { at = (at + 1) % slots.size }
    slots[at] = :key(key)
  }

  slots
}

// Tries every order of the dump's keys, and returns those that rebuild it.
pub fn all_orders(dump: [Slot]) -> List<List<Int>> {
  keys = keys_of(dump)
  permutations(keys).filter(order => rebuild(dump, order) == dump)
}

pub fn permutations(keys: [Int]) -> List<List<Int>> {
  if keys.is_empty() { return [[]] }
  keys.flat_map(last => permutations(keys.filter(key => key != last)).map(rest => rest + [last]))
}

// Calls `visit` with every layout of this size that has no key twice. Each slot is empty, is a
// tombstone, or has a key from any home.
pub fn each_layout<E>(size: Size, visit: fn(Layout) fails E) {
  choices = List.filled_by(size, home => Slot.key(home)) + [:empty, :tombstone]
  each_table(size, choices, homes => {
    slots = List.filled_by(size, at => {
      if homes[at] is :key(home) { Slot.key(at * size + home) } else { homes[at] }
    })

    visit(layout_of(slots))
  })
}

// A semicolon stands for a line break.
pub fn operations_of(text: Str, size: Size, hash: Str = "k mod m") -> List<Operation> {
  operations.parse(text.replace(";", "\n"), formula.parse(hash), size, Markers {})
}

// The reader refuses a file with no operations, but a generated list of them can be empty.
fn exercise_on(plan: Schedule, text: Str, dump_size: Size, hash: Str) -> Exercise {
  performed = if text.is_empty() { List<Operation>() } else { operations_of(text, dump_size, hash) }
  Exercise.new(performed, formula.parse(hash), plan, dump_size)
}

// The table doesn't grow.
pub fn fixed_exercise(text: Str, size: Size, hash: Str = "k mod m") -> Exercise {
  exercise_on(Schedule.fixed(size), text, size, hash)
}

// The sizes and the load are written as for --grow and --load.
pub fn growing_exercise(
  text: Str,
  sizes: Str,
  load: Str,
  dump_size: Size,
  hash: Str = "k mod m",
) -> Exercise {
  plan = Schedule.new(
    schedule.parse_sizes(sizes) else panic("bad sizes"),
    schedule.parse_load(load) else panic("bad load"),
  )

  exercise_on(plan, text, dump_size, hash)
}

// Generated operations use few keys and small tables, so that they collide and fill the table.
pub type SmallKey = Int where -3 <= it <= 12
pub type SmallSize = Int where 1 <= it <= 7
pub type Step = insert(SmallKey) | delete(SmallKey)

// Writes the steps as a file of operations would have them.
pub fn text_of(steps: [Step]) -> Text {
  lines = steps.map(step => match step {
    :insert(key) => "insert {key}"
    :delete(key) => "delete {key}"
  })

  lines.join(";")
}

pub type Rise = Int where 1 <= it <= 4
pub type Eighths = Int where 1 <= it <= 7
pub type Stage = Int where 0 <= it <= 2

// A generated table of three sizes. Its dump may have any of them.
pub data Sizing { first: Rise, second: Rise, third: Rise, load: Eighths, dumped: Stage }

pub fn Sizing.sizes(self) -> List<Int> { [@first, @first + @second, @first + @second + @third] }

pub fn Sizing.growing_exercise(self, steps: [Step], hash: Str = "k mod m") -> Exercise {
  sizes = @sizes()
  listed = "{sizes[0]},{sizes[1]},{sizes[2]}"
  growing_exercise(text_of(steps), listed, "{@load}/8", sizes[@dumped], hash)
}

// A test that loops over these tries a table that doesn't grow, and one that does.
pub fn fixed_and_growing(steps: [Step], size: Size, sizing: Sizing) -> List<Exercise> {
  [fixed_exercise(text_of(steps), size), sizing.growing_exercise(steps)]
}

// A program that crashes leaves no dump.
pub fn can_run(program: Program, exercise: Exercise) -> Bool {
  _ = final_slots(program, exercise) catch _ { return false }
  true
}

pub fn keys_of(slots: [Slot]) -> List<Int> {
  slots.filter_map(slot => if slot is :key(key) { some(key) } else { none })
}

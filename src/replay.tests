import ./helpers {
  SmallSize, Step, can_run, exercise_from, exercise_of, keys_of, layout_of, slots_of,
}
import ./program { Mistakes, Style }
import ./reach

fn gives(program: Program, operations: Str, dump: Str) -> Bool {
  slots = slots_of(dump)
  final_slots(program, exercise_of(operations, slots.size)) == slots
}

test "each style deletes in its own way" {
  operations = "insert 4 9 1 14;delete 9;insert 19"
  expect gives(Program { style: :reuses_tombstones }, operations, "19 1 14 - 4")
  expect gives(Program { style: :keeps_tombstones }, operations, "X 1 14 19 4")
  expect gives(Program { style: :shifts_back }, operations, "14 1 19 - 4")
}

test "a deletion before an empty slot can spare a tombstone or clear a row, around the end" {
  (style, dump) = each(
    (Style.reuses_tombstones, "X X - X 4 X"),
    (Style.keeps_tombstones, "X X - X 4 X"),
    (Style.reuses_and_spares, "X - - X 4 X"),
    (Style.keeps_and_spares, "X - - X 4 X"),
    (Style.reuses_and_clears, "- - - X 4 -"),
    (Style.keeps_and_clears, "- - - X 4 -"),
  )
  expect gives(Program { style }, "insert 3 4 5 0 1;delete 3 5 0 1", dump)
}

test "the slot after the last is the first, even if that's the key's own" {
  style = each(Style.all.filter(style => style.tidying is not :leaves_all))
  expect gives(Program { style }, "insert 2;delete 2", "- - -")
  expect gives(Program { style }, "insert 2 5;delete 2", "5 - X")
  expect gives(Program { style }, "insert 0 1;delete 0 1", "X X")
  expect gives(Program { style }, "insert 0;delete 0", "X")
}

fn mistake_gives(mistakes: Mistakes, operations: Str, dump: Str) -> Bool {
  gives(Program { style: :reuses_tombstones, mistakes }, operations, dump)
}

test "each mistake in deleting leaves the table that was worked out by hand" {
  run = "insert 0 1 5;delete 0"
  expect mistake_gives(Mistakes { deleting: :clears_slot }, run, "- 1 5 - -")
  expect mistake_gives(Mistakes { deleting: :does_nothing }, run, "0 1 5 - -")
  expect mistake_gives(Mistakes { deleting: :shifts_all }, run, "1 5 - - -")
  expect mistake_gives(
    Mistakes { deleting: :stops_shifting },
    "insert 0 5 2 10;delete 0",
    "5 - 2 10 -",
  )
  expect mistake_gives(Mistakes { deleting: :shifts_unwrapped }, "insert 4 0;delete 4", "- - - - 0")
  expect mistake_gives(Mistakes { deleting: :takes_home_slot }, "insert 0 5;delete 5", "X 5 - - -")
  expect mistake_gives(Mistakes { deleting: :never_probes }, "insert 0 5 2;delete 5 2", "0 5 X - -")
  expect mistake_gives(Mistakes { deleting: :stops_at_tombstone }, "{run} 5", "X 1 5 - -")
}

test "each mistake in inserting leaves the table that was worked out by hand" {
  expect mistake_gives(Mistakes { inserting: :overwrites }, "insert 0 5", "5 - - - -")
  expect mistake_gives(Mistakes { inserting: :gives_up }, "insert 0 5", "0 - - - -")
  expect mistake_gives(Mistakes { inserting: :never_compares }, "insert 0 0", "0 0 - - -")
  again = "insert 0 5;delete 0;insert 5"
  expect mistake_gives(Mistakes { inserting: :takes_first_tombstone }, again, "5 5 - - -")
  expect mistake_gives(Mistakes { inserting: :never_reuses }, "insert 0;delete 0;insert 2 4", "X 2")
}

test "each mistake in probing leaves the table that was worked out by hand" {
  run = "insert 5 12 19 26"
  expect mistake_gives(Mistakes { probing: :stops_at_end }, run, "- - - - - 5 12")
  expect mistake_gives(Mistakes { probing: :wraps_to_one }, run, "- 19 26 - - 5 12")
  expect mistake_gives(Mistakes { probing: :goes_backward }, run, "- - 26 19 12 5 -")
  expect mistake_gives(Mistakes { probing: :steps_by_two }, run, "12 - 19 - 26 5 -")
  expect mistake_gives(Mistakes { probing: :adds_up_steps }, run, "- 19 - - 26 5 12")
  expect mistake_gives(Mistakes { probing: :squares_steps }, run, "26 - 19 - - 5 12")
}

test "a deletion probes in the same mistaken way as an insertion" {
  expect mistake_gives(Mistakes { probing: :goes_backward }, "insert 0 3;delete 3", "0 - X")
}

test "each mistake in hashing leaves the table that was worked out by hand" {
  (hashing, dump) = each(
    (Hashing.starts_late, "- - - 6 -2"),
    (Hashing.ignores_formula, "- 6 - -2 -"),
    (Hashing.short_modulus, "- - 6 -2 -"),
    (Hashing.drops_sign, "- - 6 - -2"),
  )
  exercise = exercise_of("insert 6 -2", 5, "(k^3 + 1) mod m")
  program = Program { style: :shifts_back, mistakes: Mistakes { hashing } }
  expect final_slots(program, exercise) == slots_of(dump)
}

// The keys that a table should have, in the order in which they arrived.
fn model_keys(steps: [Step], size: Size) -> List<Int> {
  var keys = List<Int>()
  for step in steps {
    match step {
      :insert(key) => if keys.size < size and not keys.has(key) { keys.push(key) }
      :delete(key) => keys.retain(held => held != key)
    }
  }

  keys
}

test "a correct program holds what a set would, and can find it all" (
  style: Style,
  steps: List<Step>,
  size: SmallSize,
) {
  slots = final_slots(Program { style }, exercise_from(steps, size))
  expect keys_of(slots).sorted() == model_keys(steps, size).sorted()
  expect reach.unreachable_keys(layout_of(slots)).is_empty()
}

test "shifting leaves the table as if the deleted keys had never come" (
  steps: List<Step>,
  size: SmallSize,
) {
  expect final_slots(Program { style: :shifts_back }, exercise_from(steps, size))
    == helpers.rebuild(List.filled(size, Slot.empty), model_keys(steps, size))
}

test "two programs part at the shortest prefix that gives different tables" (
  a: Program,
  b: Program,
  steps: List<Step>,
  size: SmallSize,
) {
  exercise = exercise_from(steps, size)
  if not can_run(a, exercise) or not can_run(b, exercise) { return }
  prefixes = List.filled_by(steps.size, last => exercise_from(steps[..last + 1], size))
  expect first_difference(a, b, exercise)
    == prefixes.find_where(prefix => final_slots(a, prefix) != final_slots(b, prefix))
}

fn filled(slots: [Slot]) -> List<Bool> { slots.map(slot => slot is :key(_)) }

test "stopping early gives the answer that a whole replay does" (
  student: Program,
  other: Program,
  steps: List<Step>,
  size: SmallSize,
) {
  exercise = exercise_from(steps, size)
  if not can_run(student, exercise) { return }  // It leaves no dump.
  dump = final_slots(student, exercise)
  expect fills_the_same_slots(student, exercise, dump)
  expect fills_the_same_slots(other, exercise, dump)
    == (can_run(other, exercise) and filled(final_slots(other, exercise)) == filled(dump))
}

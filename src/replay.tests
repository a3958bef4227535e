import ./helpers {
  Sizing, SmallSize, Step, can_run, each_table, fixed_and_growing, fixed_exercise, growing_exercise,
  keys_of, layout_of, slots_of, text_of,
}
import ./program { Growing, Mistakes, Style, Timing }
import ./reach

fn gives(program: Program, operations: Str, dump: Str) -> Bool {
  slots = slots_of(dump)
  final_slots(program, fixed_exercise(operations, slots.size)) == slots
}

fn mistake_gives(mistakes: Mistakes, operations: Str, dump: Str) -> Bool {
  gives(Program { style: :reuses_tombstones, mistakes }, operations, dump)
}

// The table has 3 slots and then 7, and grows for its third key.
fn grows_to(program: Program, operations: Str, dump: Str) -> Bool {
  slots = slots_of(dump)
  final_slots(program, growing_exercise(operations, "3,7", "2/3", slots.size)) == slots
}

fn growing_wrongly(growing: Growing, timing: Timing = :key_first) -> Program {
  Program { style: :reuses_tombstones, timing, mistakes: Mistakes { growing } }
}

// The keys that a table should have, in the order in which they arrived.
fn model_keys(steps: [Step], size: Size) -> List<Int> {
  var keys = List<Int>()
  for step in steps {
    match step {
      :insert(key) => if keys.size < size and not keys.has(key) { keys.push(key) }
      :delete(key) => keys.retain(held => held != key)
    }
  }

  keys
}

// The size that a table should have. It has grown once for each new key that came above the load.
fn model_size(steps: [Step], sizing: Sizing) -> Int {
  sizes = sizing.sizes()
  var stage = 0
  for done, step in steps {
    keys = model_keys(steps[..done], sizes[2])
    is_new = step is :insert(key) and not keys.has(key)
    if is_new and stage < 2 and (keys.size + 1) * 8 > sizing.load * sizes[stage] { stage += 1 }
  }

  sizes[stage]
}

// The same exercise, with only its first operations.
fn prefix_of(exercise: Exercise, count: Size) -> Exercise {
  Exercise.new(
    exercise.operations[..count],
    exercise.formula,
    exercise.schedule,
    exercise.dump_size,
  )
}

// These tables are too small to be given an index, so the tests give them one.
fn Replay.make_index(edit self) { @index = Index.new(@slots, @program.mistakes.probing) }

test "each style deletes in its own way" {
  operations = "insert 4 9 1 14;delete 9;insert 19"
  expect gives(Program { style: :reuses_tombstones }, operations, "19 1 14 - 4")
  expect gives(Program { style: :keeps_tombstones }, operations, "X 1 14 19 4")
  expect gives(Program { style: :shifts_back }, operations, "14 1 19 - 4")
}

test "a deletion before an empty slot can spare a tombstone or clear a row, around the end" {
  (style, dump) = each(
    (Style.reuses_tombstones, "X X - X 4 X"),
    (Style.keeps_tombstones, "X X - X 4 X"),
    (Style.reuses_and_spares, "X - - X 4 X"),
    (Style.keeps_and_spares, "X - - X 4 X"),
    (Style.reuses_and_clears, "- - - X 4 -"),
    (Style.keeps_and_clears, "- - - X 4 -"),
  )
  expect gives(Program { style }, "insert 3 4 5 0 1;delete 3 5 0 1", dump)
}

test "the slot after the last is the first, even if that's the key's own" {
  style = each(Style.all.filter(style => style.tidying is not :leaves_all))
  expect gives(Program { style }, "insert 2;delete 2", "- - -")
  expect gives(Program { style }, "insert 2 5;delete 2", "5 - X")
  expect gives(Program { style }, "insert 0 1;delete 0 1", "X X")
  expect gives(Program { style }, "insert 0;delete 0", "X")
}

test "each mistake in deleting leaves the table that was worked out by hand" {
  run = "insert 0 1 5;delete 0"
  expect mistake_gives(Mistakes { deleting: :clears_slot }, run, "- 1 5 - -")
  expect mistake_gives(Mistakes { deleting: :does_nothing }, run, "0 1 5 - -")
  expect mistake_gives(Mistakes { deleting: :shifts_all }, run, "1 5 - - -")
  expect mistake_gives(
    Mistakes { deleting: :stops_shifting },
    "insert 0 5 2 10;delete 0",
    "5 - 2 10 -",
  )
  expect mistake_gives(Mistakes { deleting: :shifts_unwrapped }, "insert 4 0;delete 4", "- - - - 0")
  expect mistake_gives(Mistakes { deleting: :takes_home_slot }, "insert 0 5;delete 5", "X 5 - - -")
  expect mistake_gives(Mistakes { deleting: :never_probes }, "insert 0 5 2;delete 5 2", "0 5 X - -")
  expect mistake_gives(Mistakes { deleting: :stops_at_tombstone }, "{run} 5", "X 1 5 - -")
}

test "each mistake in inserting leaves the table that was worked out by hand" {
  expect mistake_gives(Mistakes { inserting: :overwrites }, "insert 0 5", "5 - - - -")
  expect mistake_gives(Mistakes { inserting: :gives_up }, "insert 0 5", "0 - - - -")
  expect mistake_gives(Mistakes { inserting: :never_compares }, "insert 0 0", "0 0 - - -")
  again = "insert 0 5;delete 0;insert 5"
  expect mistake_gives(Mistakes { inserting: :takes_first_tombstone }, again, "5 5 - - -")
  expect mistake_gives(Mistakes { inserting: :never_reuses }, "insert 0;delete 0;insert 2 4", "X 2")
}

test "each mistake in probing leaves the table that was worked out by hand" {
  run = "insert 5 12 19 26"
  expect mistake_gives(Mistakes { probing: :stops_at_end }, run, "- - - - - 5 12")
  expect mistake_gives(Mistakes { probing: :wraps_to_one }, run, "- 19 26 - - 5 12")
  expect mistake_gives(Mistakes { probing: :goes_backward }, run, "- - 26 19 12 5 -")
  expect mistake_gives(Mistakes { probing: :steps_by_two }, run, "12 - 19 - 26 5 -")
  expect mistake_gives(Mistakes { probing: :adds_up_steps }, run, "- 19 - - 26 5 12")
  expect mistake_gives(Mistakes { probing: :squares_steps }, run, "26 - 19 - - 5 12")
}

test "a deletion probes in the same mistaken way as an insertion" {
  expect mistake_gives(Mistakes { probing: :goes_backward }, "insert 0 3;delete 3", "0 - X")
}

test "each mistake in hashing leaves the table that was worked out by hand" {
  (hashing, dump) = each(
    (Hashing.starts_late, "- - - 6 -2"),
    (Hashing.ignores_formula, "- 6 - -2 -"),
    (Hashing.short_modulus, "- - 6 -2 -"),
    (Hashing.drops_sign, "- - 6 - -2"),
  )
  exercise = fixed_exercise("insert 6 -2", 5, "(k^3 + 1) mod m")
  program = Program { style: :shifts_back, mistakes: Mistakes { hashing } }
  expect final_slots(program, exercise) == slots_of(dump)
}

test "a correct program holds what a set would, and can find it all" (
  style: Style,
  steps: List<Step>,
  size: SmallSize,
) {
  slots = final_slots(Program { style }, fixed_exercise(text_of(steps), size))
  expect keys_of(slots).sorted() == model_keys(steps, size).sorted()
  expect reach.unreachable_keys(layout_of(slots)).is_empty()
}

test "shifting leaves the table as if the deleted keys had never come" (
  steps: List<Step>,
  size: SmallSize,
) {
  expect final_slots(Program { style: :shifts_back }, fixed_exercise(text_of(steps), size))
    == helpers.rebuild(List.filled(size, Slot.empty), model_keys(steps, size))
}

test "the new key goes in before growing or after, and the others in the order of their slots" {
  style = each(Style.all)
  expect grows_to(Program { style, timing: :key_first }, "insert 14 7 0", "0 7 14 - - - -")
  expect grows_to(Program { style, timing: :growth_first }, "insert 14 7 0", "7 14 0 - - - -")
}

test "only a new key grows the table, which drops its tombstones and never shrinks" {
  program = Program { style: :keeps_tombstones, timing: each(Timing.all) }
  expect grows_to(program, "insert 3 4 3 4;search 5;delete 5", "3 4 -")
  expect grows_to(program, "insert 3 4;delete 3;insert 5", "X 4 5")
  expect grows_to(program, "insert 3 4;delete 3;insert 5 1", "- 1 - - 4 5 -")
  expect grows_to(program, "insert 3 4 5;delete 3 4 5", "- - - X X X -")
  expect grows_to(program, "insert 0 1 2 3 4 5 6 7", "0 1 2 3 4 5 6")
}

test "an insertion grows the table once, even if it's still above the load" {
  exercise = growing_exercise("insert 1 0", "1,2,3,4", "0.1", 3)
  expect final_slots(Program { style: :shifts_back, timing: each(Timing.all) }, exercise)
    == slots_of("0 1 -")
}

test "mistakes in hashing, probing and inserting act on reinsertions, at the new size" {
  (mistakes, dump) = each(
    (Mistakes { hashing: :starts_late }, "- 14 0 7 - - -"),
    (Mistakes { hashing: :short_modulus }, "0 7 14 - - - -"),
    (Mistakes { probing: :goes_backward }, "0 - - - - 14 7"),
    (Mistakes { inserting: :overwrites }, "14 - - - - - -"),
    (Mistakes { inserting: :gives_up }, "0 - - - - - -"),
  )
  expect grows_to(Program { style: :shifts_back, mistakes }, "insert 14 7 0", dump)
}

test "each mistake in when to grow leaves the table that was worked out by hand" {
  expect grows_to(growing_wrongly(:never_grows), "insert 3 4 5 6", "3 4 5")
  expect grows_to(growing_wrongly(:grows_at_load), "insert 3 4", "- - - 3 4 - -")
  expect grows_to(growing_wrongly(:forgets_new_key), "insert 3 4 5", "3 4 5")
  expect grows_to(growing_wrongly(:forgets_new_key), "insert 3 4 5 6", "- - - 3 4 5 -")
  expect grows_to(
    growing_wrongly(:forgets_new_key, :growth_first),
    "insert 3 4 5 6",
    "- - - 3 4 5 6",
  )
  again = "insert 3 4;delete 3;insert 6"
  expect grows_to(growing_wrongly(:counts_tombstones), again, "- - - - 4 - 6")
}

test "each mistake in how to grow leaves the table that was worked out by hand" {
  (growing, key_first, growth_first) = each(
    (Growing.copies_slots, "12 4 11 - - - -", "X 4 11 - - 12 -"),
    (Growing.uses_old_size, "12 4 11 - - - -", "- 4 11 - - 12 -"),
    (Growing.overwrites_homes, "- - - - 11 12 -", "- - - - 11 12 -"),
    (Growing.revives_deleted, "- - - - 4 12 11", "- - - 3 4 11 12"),
  )
  operations = "insert 3 4;delete 3;insert 11 12"
  expect grows_to(growing_wrongly(growing), operations, key_first)
  expect grows_to(growing_wrongly(growing, :growth_first), operations, growth_first)
}

test "after a growth that doesn't rehash, shifting goes by the new size" {
  growing = each(Growing.copies_slots, Growing.uses_old_size)
  program = Program { style: :shifts_back, mistakes: Mistakes { growing } }
  expect grows_to(program, "insert 0 7 2;delete 0", "7 - 2 - - - -")
}

test "the key that's brought back is the one that was in the slot" {
  mistakes = Mistakes { deleting: :takes_home_slot, growing: :revives_deleted }
  program = Program { style: :keeps_tombstones, timing: :growth_first, mistakes }
  expect grows_to(program, "insert 3 4;delete 6;insert 5 1", "- 1 - 3 4 5 -")
}

test "a hash only crashes at a size where it's used" {
  program = Program { style: :shifts_back, mistakes: Mistakes { hashing: :drops_sign } }
  expect can_run(program, growing_exercise("insert 0 -2", "3,7", "0.1", 7, "k + 2"))
  expect not can_run(program, growing_exercise("insert -2 0", "3,7", "0.1", 7, "k + 2"))
}

test "growing correctly never loses, doubles or brings back a key" (
  style: Style,
  timing: Timing,
  steps: List<Step>,
  sizing: Sizing,
) {
  slots = final_slots(Program { style, timing }, sizing.growing_exercise(steps))
  expect slots.size == model_size(steps, sizing)
  expect keys_of(slots).sorted() == model_keys(steps, sizing.sizes()[2]).sorted()
  expect reach.unreachable_keys(layout_of(slots)).is_empty()
}

test "two programs part at the shortest prefix that gives different tables" (
  a: Program,
  b: Program,
  steps: List<Step>,
  size: SmallSize,
  sizing: Sizing,
) {
  for exercise in fixed_and_growing(steps, size, sizing) {
    if not can_run(a, exercise) or not can_run(b, exercise) { continue }
    prefixes = List.filled_by(steps.size, last => prefix_of(exercise, last + 1))
    expect first_difference(a, b, exercise)
      == prefixes.find_where(prefix => final_slots(a, prefix) != final_slots(b, prefix))
  }
}

test "every search of an indexed table ends where a walk does" {
  each_table(each(1..=5), [:empty, :tombstone, :key(0), :key(1)], slots => {
    for probing in [none] + Probing.all.map(mistake => some(mistake)) {
      mistakes = Mistakes { probing }
      var replay = Replay.new(Program { style: :keeps_tombstones, mistakes }, slots.size)
      for at, slot in slots { replay.write(at, slot, at) }
      replay.make_index()
      for home in 0..slots.size {
        for stop in Stop.all {
          for key in [none, some(0)] {
            expect replay.search(key, home, stop) == replay.walk(key, home, stop).0
          }
        }
      }
    }
  })
}

test "an index changes no program's table, whenever it's made" (
  program: Program,
  steps: List<Step>,
  size: SmallSize,
  made_at: SmallSize,
) {
  exercise = fixed_exercise(text_of(steps), size)
  if not can_run(program, exercise) { return }
  var replay = Replay.new(program, size)
  for done, operation in exercise.operations {
    if done + 1 == made_at { replay.make_index() }
    move = replay.plan(operation, exercise)
    replay.apply(move, exercise.formula)
  }

  expect replay.slots == final_slots(program, exercise)
}

test "long searches bring an index, and a long shift drops it" {
  size = 200
  keys = List.filled_by(size, at => at * size)
  var replay = Replay.new(Program { style: :shifts_back }, size)
  for done, key in keys {
    replay.insert(key, 0)
    if done < quick_search { expect replay.index is none }
  }

  expect replay.index is not none
  replay.delete(0, 0)
  expect replay.index is none and keys_of(replay.slots) == keys[1..]
}

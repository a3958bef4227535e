import ./helpers { Sizing, SmallSize, Step, can_run, fixed_exercise, slots_of, text_of }
import ./program { Style, Timing }

fn named(dump: Str, operations: Str) -> List<Mistakes> {
  slots = slots_of(dump)
  suspects(slots, fixed_exercise(operations, slots.size)).map(suspect => suspect.program.mistakes)
}

// Tries every style and timing with every combination, with no shortcuts.
fn plain_named(dump: [Slot], exercise: Exercise, count: Int) -> List<Mistakes> {
  program.combinations(count, exercise.schedule.can_grow()).filter(mistakes => {
    Style.all.any(style => {
      Timing.all.any(timing => reproduces(Program { style, timing, mistakes }, dump, exercise))
    })
  })
}

fn expect_plain_diagnosis(student: Program, exercise: Exercise) {
  if not can_run(student, exercise) { return }  // It leaves no dump.
  dump = final_slots(student, exercise)
  fewest = [0, 1, 2].first_where(count => not plain_named(dump, exercise, count).is_empty())
  expect suspects(dump, exercise).map(suspect => suspect.program.mistakes)
    == if fewest is some(count) and count > 0 { plain_named(dump, exercise, count) } else { [] }
}

test "every mistake that gives the dump is named" {
  expect named("- 1 5 - -", "insert 0 1 5;delete 0") == [
    Mistakes { deleting: :clears_slot },
    Mistakes { deleting: :stops_shifting },
    Mistakes { hashing: :short_modulus },
  ]
}

test "a mistake that did no harm isn't named" {
  expect named("- 1 - - -", "insert 0 1;delete 0").is_empty()
}

test "a mistake that's one slot out isn't named" {
  expect named("- 1 5 - X", "insert 0 1 5;delete 0").is_empty()
}

test "a mistake that would have crashed isn't named" {
  expect suspects(slots_of("- - -"), fixed_exercise("insert -1", 3, "-k")).is_empty()
  expect named("-", "insert -9223372036854775808").is_empty()
}

test "two mistakes are named together when neither is enough" {
  expect named("- 0 7 - - - -", "insert 0 0 7;delete 0")
    .has(Mistakes { inserting: :never_compares, deleting: :clears_slot })
}

test "a careless deletion goes wrong when it first does harm" {
  careless = Program { style: :shifts_back, mistakes: Mistakes { deleting: :clears_slot } }
  exercise = fixed_exercise("insert 0 5 3;delete 3;delete 0;insert 4", 5)
  expect first_wrong_step(careless, exercise).line == 3
}

test "a table that doesn't grow is diagnosed as it would be with no shortcuts" (
  student: Program,
  steps: List<Step>,
  size: SmallSize,
) {
  expect_plain_diagnosis(student, fixed_exercise(text_of(steps), size, "(3k + 1) mod m"))
}

test "a table that grows is diagnosed as it would be with no shortcuts" (
  student: Program,
  steps: List<Step>,
  sizing: Sizing,
) {
  expect_plain_diagnosis(student, sizing.growing_exercise(steps, "(3k + 1) mod m"))
}

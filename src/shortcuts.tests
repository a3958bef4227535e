import ./clues { clues_from }
import ./helpers {
  Sizing, SmallSize, Step, can_run, fixed_and_growing, fixed_exercise, growing_exercise, slots_of,
}
import ./program { Mistakes, Style }
import ./replay { final_slots }

fn misfit_of(program: Program, exercise: Exercise, dump: [Slot]) -> Misfit? {
  find_misfit(program, exercise, dump, clues_from(dump, exercise.operations))
}

fn filled(slots: [Slot]) -> List<Bool> { slots.map(slot => slot is :key(_)) }

// Whether a whole replay ends with the dump's size, and with keys in just the dump's slots.
fn fills_the_same_slots(program: Program, exercise: Exercise, dump: [Slot]) -> Bool {
  can_run(program, exercise) and filled(final_slots(program, exercise)) == filled(dump)
}

// Whether Filling lets a replay through, with no other shortcut to drop it first.
fn stays_in_reach(program: Program, exercise: Exercise, dump: [Slot]) -> Bool {
  var replay = Replay.new(program, exercise.schedule.sizes[0])
  var filling = Filling.new(dump, exercise, clues_from(dump, exercise.operations))
  for operation in exercise.operations {
    if replay.slots.size == dump.size and filling.is_out_of_reach() { return false }
    move = replay.plan(operation, exercise)
    replay.apply(move, exercise.formula)
    filling.spend(operation.action)
    if replay.slots.size == dump.size { filling.follow(replay, dump) }
  }

  not filling.is_out_of_reach()
}

test "a program that shifts is dropped if the dump has a tombstone" {
  exercise = fixed_exercise("insert 0 1;delete 0", 3)
  shifter = Program { style: :shifts_back }
  expect misfit_of(shifter, exercise, slots_of("X 1 -")) == :leaves_no_tombstone
}

test "a program is dropped for a key that's left behind or misplaced, even in the right slots" {
  (mistakes, operations, slots, misfit) = each(
    (
      Mistakes { deleting: :does_nothing },
      "insert 0;delete 0",
      "3 - -",
      Misfit.leaves_a_key_behind,
    ),
    (Mistakes { inserting: :never_compares }, "insert 0 0", "3 0 -", Misfit.leaves_a_key_behind),
    (Mistakes { hashing: :starts_late }, "insert 0 1 2", "0 1 2", Misfit.misplaces_a_key),
  )
  (program, dump) = (Program { style: :reuses_tombstones, mistakes }, slots_of(slots))
  expect fills_the_same_slots(program, fixed_exercise(operations, 3), dump)
  expect misfit_of(program, fixed_exercise(operations, 3), dump) == misfit
}

test "a program that copies slots is dropped for a misplaced key, even before it grows" {
  exercise = growing_exercise("insert 4 1 2;delete 1", "3,7", "2/3", 7)
  copier = Program { style: :reuses_tombstones, mistakes: Mistakes { growing: :copies_slots } }
  expect misfit_of(copier, exercise, slots_of("- X 2 - 4 - -")) == :misplaces_a_key
  expect misfit_of(copier, exercise, slots_of("2 4 X - - - -")) is none

  // Only key 4 is misplaced here, and it's inserted before the growth.
  expect misfit_of(copier, exercise, slots_of("2 - X - 4 - -")) == :misplaces_a_key
}

test "no program is dropped for its own table" (
  student: Program,
  steps: List<Step>,
  size: SmallSize,
  sizing: Sizing,
) {
  for exercise in fixed_and_growing(steps, size, sizing) {
    if not can_run(student, exercise) { continue }  // It leaves no dump.
    expect misfit_of(student, exercise, final_slots(student, exercise)) is none
  }
}

test "no program that copies slots is dropped for its own table, in any style" (
  student: Program,
  steps: List<Step>,
  sizing: Sizing,
) {
  exercise = sizing.growing_exercise(steps)
  for style in Style.all {
    mistakes = Mistakes { ..student.mistakes, growing: :copies_slots }
    copier = Program { ..student, style, mistakes }
    if not can_run(copier, exercise) { continue }  // It leaves no dump.
    expect misfit_of(copier, exercise, final_slots(copier, exercise)) is none
  }
}

test "stopping early gives an answer that a whole replay bears out" (
  student: Program,
  other: Program,
  steps: List<Step>,
  size: SmallSize,
  sizing: Sizing,
) {
  for exercise in fixed_and_growing(steps, size, sizing) {
    if not can_run(student, exercise) { continue }  // It leaves no dump.
    dump = final_slots(student, exercise)
    misfit = misfit_of(other, exercise, dump)
    if not can_run(other, exercise) {
      expect misfit is not none
      continue
    }

    slots = final_slots(other, exercise)
    expect match misfit {
      none => filled(slots) == filled(dump)
      some(:crashes) => false
      some(:has_another_size) => slots.size != dump.size
      some(:fills_other_slots) => filled(slots) != filled(dump)
      some(:leaves_no_tombstone | :misplaces_a_key | :leaves_a_key_behind) => slots != dump
    }
  }
}

test "counting the slots to fill and to free gives the answer that a whole replay does" (
  student: Program,
  other: Program,
  steps: List<Step>,
  size: SmallSize,
  sizing: Sizing,
) {
  for exercise in fixed_and_growing(steps, size, sizing) {
    if not can_run(student, exercise) { continue }  // It leaves no dump.
    dump = final_slots(student, exercise)
    expect stays_in_reach(student, exercise, dump)
    if can_run(other, exercise) and final_slots(other, exercise).size == dump.size {
      expect stays_in_reach(other, exercise, dump) == fills_the_same_slots(other, exercise, dump)
    }
  }
}

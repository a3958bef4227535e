import ./helpers { Sizing, SmallSize, Step, fixed_exercise, growing_exercise, slots_of, text_of }

test "the nearest style is the one with the fewest differences" {
  compared = compare(slots_of("X 5 10 - 9"), fixed_exercise("insert 0 5;delete 0;insert 10", 5))
  expect compared.nearest
    == :table(:keeps_tombstones, [Difference { slot: 4, dumped: :key(9), expected: :empty }])
  expect compared.extra == [9] and compared.missing.is_empty()
}

test "the right keys in the wrong order differ" {
  compared = compare(slots_of("3 0 -"), fixed_exercise("insert 0 3", 3))
  expect compared.nearest is :table(_, found)
    and found.size == 2
    and compared.missing.is_empty()
    and compared.extra.is_empty()
}

test "a correct table has no faults, and has one as soon as it loses a key" (
  style: Style,
  steps: List<Step>,
  size: SmallSize,
) {
  exercise = fixed_exercise(text_of(steps), size)
  slots = final_slots(Program { style }, exercise)
  compared = compare(slots, exercise)
  expect compared.is_exact() and compared.missing.is_empty() and compared.extra.is_empty()
  for at, slot in slots {
    :key(key) = slot else continue
    for left in [Slot.empty, Slot.tombstone] {
      damaged = compare(slots[..at] + [left] + slots[at + 1..], exercise)
      expect damaged.missing == [key] and not damaged.is_exact()
    }
  }
}

test "a tie goes by style, and then to the key that goes in first" {
  exercise = growing_exercise("insert 14 7 0;delete 5", "3,7", "2/3", 7)
  expect compare(slots_of("7 14 0 - - - -"), exercise).nearest == :table(:reuses_tombstones, [])
  expect compare(slots_of("X X X - - - -"), exercise).nearest is :table(_, found)
    and found.map(difference => difference.expected) == slots_of("0 7 14")
}

test "a correct table of another size is never made" {
  exercise = growing_exercise("insert 1 2", "3,9223372036854775807", "0.5", 3)
  expect compare(slots_of("- 1 2"), exercise).nearest == :other_size(Int.max_value())
}

test "the growths are those of every correct program, and no other size is exact" (
  style: Style,
  timing: Timing,
  steps: List<Step>,
  sizing: Sizing,
) {
  correct = Program { style, timing }
  exercise = sizing.growing_exercise(steps)
  slots = final_slots(correct, exercise)
  compared = compare(slots, exercise)
  expect compared.is_exact() and compared.missing.is_empty() and compared.extra.is_empty()

  var size_before = sizing.sizes()[0], growths = List<Growth>()
  for done, cause in exercise.operations {
    size = final_slots(correct, sizing.growing_exercise(steps[..done + 1])).size
    if size != size_before { growths.push(Growth { cause, size }) }
    size_before = size
  }

  expect compared.expected.growths == growths
  for size in sizing.sizes().filter(size => size != slots.size) {
    resized = List.filled_by(size, at => slots.get(at) else Slot.empty)
    expect compare(resized, exercise).nearest == :other_size(slots.size)
  }
}

test "a key that's left goes by the insertion that last added it" {
  (operations, added_by) = each(
    ("insert 1 0", Map<Int, Size>.of_pairs([(1, 0), (0, 1)])),
    ("insert 1 0 1;search 1", Map<Int, Size>.of_pairs([(1, 0), (0, 1)])),
    ("insert 1 0;delete 1", Map<Int, Size>.of_pairs([(0, 1)])),
    ("insert 1 0;delete 1;insert 1", Map<Int, Size>.of_pairs([(1, 3), (0, 1)])),
    ("insert 1 0 3;delete 1;insert 3 1", Map<Int, Size>.of_pairs([(3, 4), (0, 1)])),
  )
  expect compare(slots_of("- -"), fixed_exercise(operations, 2)).expected.added_by == added_by
}

import ./helpers { SmallSize, Step, exercise_from, exercise_of, slots_of }

test "the nearest style is the one with the fewest differences" {
  compared = compare(slots_of("X 5 10 - 9"), exercise_of("insert 0 5;delete 0;insert 10", 5))
  expect compared.style == :keeps_tombstones
  expect compared.differences == [Difference { slot: 4, dumped: :key(9), expected: :empty }]
  expect compared.extra == [9] and compared.missing.is_empty()
}

test "the right keys in the wrong order differ" {
  compared = compare(slots_of("3 0 -"), exercise_of("insert 0 3", 3))
  expect compared.differences.size == 2
    and compared.missing.is_empty()
    and compared.extra.is_empty()
}

test "a correct table has no faults, and has one as soon as it loses a key" (
  style: Style,
  steps: List<Step>,
  size: SmallSize,
) {
  exercise = exercise_from(steps, size)
  slots = final_slots(Program { style }, exercise)
  compared = compare(slots, exercise)
  expect compared.differences.is_empty()
    and compared.missing.is_empty()
    and compared.extra.is_empty()
  for at, slot in slots {
    :key(key) = slot else continue
    for left in [Slot.empty, Slot.tombstone] {
      damaged = compare(slots[..at] + [left] + slots[at + 1..], exercise)
      expect damaged.missing == [key] and not damaged.differences.is_empty()
    }
  }
}

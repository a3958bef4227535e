// Compares a dump with what the operations should have left.
import parallel
import ./exercise { Exercise, has_just }
import ./layout { Layout, is_hashed_by }
import ./operations { Operation }
import ./program { Mistakes, Program, Style, Timing, programs_with }
import ./reach { is_sound }
import ./replay { final_slots }
import ./slots { Slot }

pub data Difference { slot: Size, dumped: Slot, expected: Slot }

// The insertion that makes a correct table grow to this size.
pub data Growth { cause: Operation, size: Int }

pub type Nearest =
  | table(style: Style?, differences: List<Difference>)  // It has a style if anything was deleted.
  | other_size(Int)  // Every correct table has this size, and the dump doesn't.

pub fn Nearest.is_exact(self) -> Bool { self is :table(_, differences) and differences.is_empty() }

// What every correct program does, whichever slots it picks.
pub data Expected {
  added_by: Map<Int, Size>,  // Each key that should be left, and the operation that last added it.
  size: Int,
  growths: List<Growth>,
  refused: List<Operation>,  // Insertions that even a correct table has no room for.
}

// The right keys are those that should be left, which are just the ones in `added_by`.
fn Expected.right_keys(self) -> List<Int> { @added_by.keys() }

fn Expected.is_right_key(self, key: Int) -> Bool { @added_by.has(key) }

pub data Comparison { expected: Expected, nearest: Nearest, missing: List<Int>, extra: List<Int> }

pub fn Comparison.is_exact(self) -> Bool { @nearest.is_exact() }

fn correct_table(style: Style, timing: Timing, exercise: Exercise) -> List<Slot>? {
  final_slots(Program { style, timing }, exercise) catch _ { return none }
}

// Whether a program with no mistakes leaves exactly this table.
pub spec fn is_correct(dump: [Slot], exercise: Exercise) -> Bool {
  any style: Style {
    any timing: Timing {
      (exercise.schedule.can_grow() or timing is :key_first)
        and correct_table(style, timing, exercise) == dump
    }
  }
}

// So a correct table passes whether or not its operations are given.
pub proof fn correct_is_sound(layout: Layout, exercise: Exercise) {
  require is_hashed_by(layout, exercise.formula), is_correct(layout.slots, exercise)
  claim is_sound(layout) and has_just(layout.slots, exercise.kept_keys())
}

// Whether it's exact just when the table is correct, and has the right size and the right keys.
pub spec fn Comparison.is_true_of(self, dump: [Slot], exercise: Exercise) -> Bool {
  kept = exercise.kept_keys()
  is_sized_right = match @nearest {
    :table(_, _) => dump.size == exercise.right_size()
    :other_size(size) => size == exercise.right_size() and size != dump.size
  }

  @is_exact() == is_correct(dump, exercise) and is_sized_right and every key: Int {
    @missing.has(key) == (kept.has(key) and not dump.has(:key(key)))
      and @extra.has(key) == (dump.has(:key(key)) and not kept.has(key))
  }
}

pub fn compare(dump: [Slot], exercise: Exercise) -> Comparison {
  claim result.is_true_of(dump, exercise)
  claim exercise.agrees_with(result.expected.added_by)

  expected = expected_outcome(exercise)

  // A table of another size isn't replayed, since it could be far too large to make.
  nearest: Nearest = if expected.size == dump.size {
    nearest_table(dump, exercise)
  } else {
    :other_size(expected.size)
  }

  // A correct table has just the right keys, so there's no need to look each one up.
  if nearest.is_exact() {
    return Comparison { expected, nearest, missing: [], extra: [] }
  }

  dumped = Set.of(dump.filter_map(slot => if slot is :key(key) { some(key) } else { none }))
  missing = expected.right_keys().filter(key => not dumped.has(key)).sorted()
  extra = dumped.keys().filter(key => not expected.is_right_key(key)).sorted()
  Comparison { expected, nearest, missing, extra }
}

fn nearest_table(dump: [Slot], exercise: Exercise) -> Nearest {
  claim result is :table(_, found) and found.is_empty() == is_correct(dump, exercise)

  candidates = parallel.map(programs_with(Mistakes {}, exercise.schedule.can_grow()), correct => {
    expected =
      correct_table(correct.style, correct.timing, exercise) else panic("only a mistake crashes")
    (correct.style, differences(dump, expected))
  })

  (style, fewest) = candidates.min_by(candidate => candidate.1.size) else panic("there are styles")
  :table(if exercise.has_deletion() { style } else { none }, fewest)
}

fn differences(dump: [Slot], expected: [Slot]) -> List<Difference> {
  require dump.size == expected.size
  claim result.is_empty() == (dump == expected)

  var found = List<Difference>()
  for slot, dumped in dump {
    if dumped != expected[slot] {
      found.push(Difference { slot, dumped, expected: expected[slot] })
    }
  }

  found
}

fn expected_outcome(exercise: Exercise) -> Expected {
  claim exercise.agrees_with(result.added_by)
  claim result.size == exercise.right_size()

  schedule = exercise.schedule
  var keys = Map<Int, Size>(), growths = List<Growth>(), refused = List<Operation>()
  for done, operation in exercise.operations {
    invariant every key: Int { keys.has(key) == exercise.keys_after(done).has(key) }
    invariant every key: Int {
      if keys.get(key) is some(index) {
        exercise.last_to_add(key, done) is some(latest) and latest == index
      }
    }

    invariant keys.size == exercise.keys_after(done).size() and keys.size <= schedule.capacity()
    invariant growths.size == exercise.stage_after(done)
    invariant growths.size == schedule.thresholds.size or keys.size < schedule.sizes[growths.size]

    match operation.action {
      :insert if keys.has(operation.key) => {}
      :insert if keys.size == schedule.capacity() => refused.push(operation)
      :insert => {
        if schedule.thresholds.get(growths.size) is some(threshold)
            and keys.size + 1 > threshold.floor {
          growths.push(Growth { cause: operation, size: schedule.sizes[growths.size + 1] })
        }

        keys[operation.key] = done
      }
      :delete => keys.swap_remove(operation.key)
      :search => {}
    }
  }

  size = schedule.sizes[growths.size]
  Expected { added_by: keys, size, growths, refused }
}

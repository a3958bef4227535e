// Compares a dump with what the operations should have left.
import parallel
import ./exercise { Exercise, has_just }
import ./layout { Layout, is_hashed_by }
import ./operations { Operation }
import ./program { Program, Style }
import ./reach { is_sound }
import ./replay { final_slots }
import ./slots { Slot }

pub data Difference { slot: Size, dumped: Slot, expected: Slot }

pub data Comparison {
  style: Style?,  // The correct style that's nearest to the dump, if anything was deleted.
  differences: List<Difference>,
  missing: List<Int>,
  extra: List<Int>,
  refused: List<Operation>,  // Insertions that even a correct table has no room for.
}

// Whether a program with no mistakes leaves exactly this table.
pub spec fn is_correct(dump: [Slot], exercise: Exercise) -> Bool {
  any style: Style {
    final_slots(Program { style }, exercise) returns slots and slots == dump
  }
}

// So a correct table passes whether or not its operations are given.
pub proof fn correct_is_sound(layout: Layout, exercise: Exercise) {
  require is_hashed_by(layout, exercise.formula), is_correct(layout.slots, exercise)
  claim is_sound(layout) and has_just(layout.slots, exercise.kept_keys())
}

// Whether it has differences just when the table isn't correct, and lists the right keys.
pub spec fn Comparison.is_true_of(self, dump: [Slot], exercise: Exercise) -> Bool {
  kept = exercise.kept_keys()
  @differences.is_empty() == is_correct(dump, exercise) and every key: Int {
    @missing.has(key) == (kept.has(key) and not dump.has(:key(key)))
      and @extra.has(key) == (dump.has(:key(key)) and not kept.has(key))
  }
}

pub fn compare(dump: [Slot], exercise: Exercise) -> Comparison {
  claim result.is_true_of(dump, exercise)

  (style, differences) = nearest_style(dump, exercise)
  (expected, refused) = expected_keys(exercise)
  dumped = Set.of(dump.filter_map(slot => if slot is :key(key) { some(key) } else { none }))
  Comparison {
    style: if exercise.has_deletion() { style } else { none },
    differences,
    missing: expected.difference(dumped).keys().sorted(),
    extra: dumped.difference(expected).keys().sorted(),
    refused,
  }
}

fn nearest_style(dump: [Slot], exercise: Exercise) -> (Style, List<Difference>) {
  claim result.1.is_empty() == is_correct(dump, exercise)

  candidates = parallel.map(Style.all, style => {
    expected = final_slots(Program { style }, exercise) catch _ { panic("only a mistake crashes") }
    (style, differences(dump, expected))
  })

  candidates.min_by(candidate => candidate.1.size) else panic("there are styles")
}

fn differences(dump: [Slot], expected: [Slot]) -> List<Difference> {
  require dump.size == expected.size
  claim result.is_empty() == (dump == expected)

  var found = List<Difference>()
  for slot, dumped in dump {
    if dumped != expected[slot] {
      found.push(Difference { slot, dumped, expected: expected[slot] })
    }
  }

  found
}

// Returns the keys that should be left, and the insertions that came when every slot had a key.
fn expected_keys(exercise: Exercise) -> (Set<Int>, List<Operation>) {
  claim every key: Int { result.0.has(key) == exercise.kept_keys().has(key) }

  size = exercise.dump_size
  var keys = Set<Int>(), refused = List<Operation>()
  for done, operation in exercise.operations {
    invariant every key: Int { keys.has(key) == exercise.keys_after(done).has(key) }

    invariant keys.size == exercise.keys_after(done).size() and keys.size <= size

    match operation.action {
      :insert if keys.size == size and not keys.has(operation.key) => refused.push(operation)
      :insert => keys.add(operation.key)
      :delete => keys.swap_remove(operation.key)
      :search => {}
    }
  }

  (keys, refused)
}

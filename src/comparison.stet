// Compares a dump with what the operations should have left.
import parallel
import ./layout { Layout }
import ./operations { Operation, has_the_right_keys, hash_alike, kept_keys }
import ./program { Program, Style }
import ./reach { is_sound }
import ./replay { final_slots }
import ./slots { Slot }

pub data Difference { slot: Size, dumped: Slot, expected: Slot }

pub data Comparison {
  style: Style?,  // The correct style that's nearest to the dump, if anything was deleted.
  differences: List<Difference>,
  missing: List<Int>,
  extra: List<Int>,
  refused: List<Operation>,  // Insertions that even a correct table has no room for.
}

// Whether a program with no mistakes leaves exactly this table.
pub spec fn is_correct(dump: [Slot], operations: [Operation]) -> Bool {
  any style: Style {
    final_slots(Program { style }, operations, dump.size) == dump
  }
}

// So a correct table passes whether or not its operations are given.
pub proof fn correct_is_sound(layout: Layout, operations: [Operation]) {
  require hash_alike(operations, layout), is_correct(layout.slots, operations)
  claim is_sound(layout) and has_the_right_keys(layout.slots, operations)
}

// Whether it has differences just when the table isn't correct, and lists the right keys.
pub spec fn Comparison.is_true_of(self, dump: [Slot], operations: [Operation]) -> Bool {
  kept = kept_keys(operations, dump.size)
  @differences.is_empty() == is_correct(dump, operations) and every key: Int {
    @missing.has(key) == (kept.has(key) and not dump.has(:key(key)))
      and @extra.has(key) == (dump.has(:key(key)) and not kept.has(key))
  }
}

pub fn compare(dump: [Slot], operations: [Operation]) -> Comparison {
  claim result.is_true_of(dump, operations)

  (style, differences) = nearest_style(dump, operations)
  (expected, refused) = expected_keys(operations, dump.size)
  dumped = Set.of(dump.filter_map(slot => if slot is :key(key) { some(key) } else { none }))
  Comparison {
    style: if operations.any(operation => operation.action is :delete) { style } else { none },
    differences,
    missing: expected.difference(dumped).keys().sorted(),
    extra: dumped.difference(expected).keys().sorted(),
    refused,
  }
}

fn nearest_style(dump: [Slot], operations: [Operation]) -> (Style, List<Difference>) {
  claim result.1.is_empty() == is_correct(dump, operations)

  candidates = parallel.map(Style.all, style => {
    (style, differences(dump, final_slots(Program { style }, operations, dump.size)))
  })

  candidates.min_by(candidate => candidate.1.size) else panic("there are styles")
}

fn differences(dump: [Slot], expected: [Slot]) -> List<Difference> {
  require dump.size == expected.size
  claim result.is_empty() == (dump == expected)

  var found = List<Difference>()
  for slot, dumped in dump {
    if dumped != expected[slot] {
      found.push(Difference { slot, dumped, expected: expected[slot] })
    }
  }

  found
}

// Returns the keys that should be left, and the insertions that came when every slot had a key.
fn expected_keys(operations: [Operation], size: Size) -> (Set<Int>, List<Operation>) {
  claim every key: Int { result.0.has(key) == kept_keys(operations, size).has(key) }

  var keys = Set<Int>(), refused = List<Operation>()
  for done, operation in operations {
    invariant every key: Int {
      keys.has(key) == kept_keys(operations[..done], size).has(key)
    }

    invariant keys.size == kept_keys(operations[..done], size).size() and keys.size <= size

    match operation.action {
      :insert if keys.size == size and not keys.has(operation.key) => refused.push(operation)
      :insert => keys.add(operation.key)
      :delete => keys.swap_remove(operation.key)
      :search => {}
    }
  }

  (keys, refused)
}

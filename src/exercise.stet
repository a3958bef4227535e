// What a student's program was given to do. It's all that a replay needs.
import ./formula { Formula }
import ./operations { Operation, are_hashed_by }
import ./slots { Slot }

pub type Exercise {
  pub readonly operations: List<Operation>,
  pub readonly formula: Formula,
  pub readonly dump_size: Size,  // The size that the operations' homes are for.
}
  claim @dump_size > 0 and are_hashed_by(@operations, @formula, @dump_size)

pub fn Exercise.new(
  take operations: List<Operation>,
  take formula: Formula,
  dump_size: Size,
) -> Exercise {
  proved require dump_size > 0 and are_hashed_by(operations, formula, dump_size)

  Exercise { operations, formula, dump_size }
}

pub fn Exercise.has_deletion(self) -> Bool {
  @operations.any(operation => operation.action is :delete)
}

// The keys that should be left after this many operations. This knows nothing of slots or probing.
pub spec fn Exercise.keys_after(self, done: Int) -> SpecSet<Int> {
  if not (0 < done <= @operations.size) { return SpecSet<Int>() }
  last = @operations[done - 1]
  keys = @keys_after(done - 1)
  match last.action {
    :insert => if keys.size() < @dump_size { keys.with_key(last.key) } else { keys }
    :delete => keys.without(last.key)
    :search => keys
  }
}

pub spec fn Exercise.kept_keys(self) -> SpecSet<Int> { @keys_after(@operations.size) }

// Whether the table has every one of these keys, and no other.
pub spec fn has_just(slots: [Slot], keys: SpecSet<Int>) -> Bool {
  every key: Int { slots.has(:key(key)) == keys.has(key) }
}

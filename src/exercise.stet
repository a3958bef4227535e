// What a student's program was given to do. It's all that a replay needs.
import ./formula { Formula }
import ./layout { home_of }
import ./operations { Operation, are_hashed_by }
import ./schedule { Schedule }
import ./slots { Slot }

pub type Exercise {
  pub readonly operations: List<Operation>,
  pub readonly insertions: Int,
  pub readonly deletions: Int,
  pub readonly formula: Formula,
  pub readonly schedule: Schedule,
  pub readonly dump_size: Size,  // The size that the operations' homes are for.
}
  claim @dump_size > 0 and are_hashed_by(@operations, @formula, @dump_size)

// Fails if the formula gives one of the keys no slot at one of the sizes.
pub fn Exercise.new(
  take operations: List<Operation>,
  take formula: Formula,
  take schedule: Schedule,
  dump_size: Size,
) -> Exercise {
  proved require dump_size > 0 and are_hashed_by(operations, formula, dump_size)

  for size in schedule.sizes {
    if size == dump_size { continue }
    for operation in operations { _ = home_of(operation.key, formula, size) }
  }

  insertions = operations.count(operation => operation.action is :insert)
  deletions = operations.count(operation => operation.action is :delete)
  Exercise { operations, insertions, deletions, formula, schedule, dump_size }
}

pub fn Exercise.has_deletion(self) -> Bool { @deletions > 0 }

// Whether a table of this size is past its first.
pub fn Exercise.has_grown_to(self, size: Size) -> Bool { size > @schedule.sizes[0] }

// The keys that should be left after this many operations. This knows nothing of slots or probing.
pub spec fn Exercise.keys_after(self, done: Int) -> SpecSet<Int> {
  if not (0 < done <= @operations.size) { return SpecSet<Int>() }
  last = @operations[done - 1]
  keys = @keys_after(done - 1)
  match last.action {
    :insert => if keys.size() < @schedule.capacity() { keys.with_key(last.key) } else { keys }
    :delete => keys.without(last.key)
    :search => keys
  }
}

pub spec fn Exercise.kept_keys(self) -> SpecSet<Int> { @keys_after(@operations.size) }

// The index of the last of this many operations that added the key, if any did.
pub spec fn Exercise.last_to_add(self, key: Int, done: Int) -> Int? {
  claim if result is some(index) {
    0 <= index < @operations.size and @operations[index].key == key
  }

  if not (0 < done <= @operations.size) { return none }
  adds = @keys_after(done).has(key) and not @keys_after(done - 1).has(key)
  if adds { done - 1 } else { @last_to_add(key, done - 1) }
}

// Whether it gives each key that should be left the operation that last added it.
pub spec fn Exercise.agrees_with(self, added_by: Map<Int, Size>) -> Bool {
  every key: Int {
    added_by.has(key) == @kept_keys().has(key)
      and if added_by.get(key) is some(index) {
        @last_to_add(key, @operations.size) is some(latest) and latest == index
      }
  }
}

// How many times a correct table has grown after this many operations.
pub spec fn Exercise.stage_after(self, done: Int) -> Int {
  claim 0 <= result < @schedule.sizes.size

  if not (0 < done <= @operations.size) { return 0 }
  last = @operations[done - 1]
  keys = @keys_after(done - 1)
  stage = @stage_after(done - 1)
  threshold = @schedule.thresholds.get(stage) else return stage
  grows = last.action is :insert and not keys.has(last.key) and keys.size() + 1 > threshold.floor
  if grows { stage + 1 } else { stage }
}

pub spec fn Exercise.right_size(self) -> Int { @schedule.sizes[@stage_after(@operations.size)] }

// Whether the table has every one of these keys, and no other.
pub spec fn has_just(slots: [Slot], keys: SpecSet<Int>) -> Bool {
  every key: Int { slots.has(:key(key)) == keys.has(key) }
}

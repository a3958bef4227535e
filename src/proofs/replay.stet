// What a program with no mistakes keeps true of its table.
part of replay

// Whether the key in `at` went past `slot`.
spec fn Replay.passes(self, at: Int, slot: Int) -> Bool {
  0 <= at < @slots.size and @slots[at] is :key(_) and is_on_the_way(@homes[at], slot, at)
}

spec fn Replay.is_never_passed(self, slot: Int) -> Bool {
  every at in 0..@slots.size { not @passes(at, slot) }
}

spec fn Replay.reaches_every_key(self) -> Bool {
  every slot in 0..@slots.size {
    if @slots[slot] is :empty { @is_never_passed(slot) }
  }
}

// Shifting goes around the table only once. That's enough because it leaves no tombstone to reuse,
// so there's always a slot that no key went past.
spec fn Replay.can_shift(self) -> Bool {
  not @slots.has(:tombstone) and any slot in 0..@slots.size { @is_never_passed(slot) }
}

spec fn Replay.is_healthy(self) -> Bool {
  @program.mistakes == Mistakes {}
    and (every home in @homes { home < @slots.size })
    and has_each_key_once(@slots)
    and @reaches_every_key()
    and if @program.style.method is :shifts_back { @can_shift() }
}

// Whether the key was stored with this home, if it's there at all.
spec fn Replay.agrees(self, key: Int, home: Int) -> Bool {
  0 <= home < @slots.size and every at in 0..@slots.size {
    if @slots[at] == :key(key) { @homes[at] == home }
  }
}

spec fn Replay.is_hashed_by(self, formula: Formula) -> Bool {
  @is_healthy() and every at in 0..@slots.size {
    if @slots[at] is :key(key) {
      formula.home(key, @slots.size) returns home and home == @homes[at]
    }
  }
}

// Whether it's healthy, and the key's home is the one that the formula gives at its present size.
spec fn Replay.is_ready(self, key: Int, home: Int, formula: Formula) -> Bool {
  @is_hashed_by(formula)
    and 0 <= home < @slots.size
    and formula.home(key, @slots.size) returns assigned
    and assigned == home
}

// A correct table is never full until it has its last size, so the key that makes it grow has room.
spec fn Replay.is_fit_for(self, exercise: Exercise) -> Bool {
  sizes = exercise.schedule.sizes
  @is_hashed_by(exercise.formula)
    and @stage < sizes.size
    and @slots.size == sizes[@stage]
    and (@stage == sizes.size - 1 or @keys < @slots.size)
}

// Whether each key has the home that it had before, or else is this key, with this home.
spec fn Replay.keeps_homes(self, before: Replay, key: Int, home: Int) -> Bool {
  @slots.size == before.slots.size and every at in 0..@slots.size {
    if @slots[at] is :key(held) {
      (held == key and @homes[at] == home) or any from in 0..before.slots.size {
        before.slots[from] == @slots[at] and before.homes[from] == @homes[at]
      }
    }
  }
}

spec fn key_count(slots: [Slot]) -> Int { slots.count(slot => slot is :key(_)) }

// Whether no key has come, gone, moved or changed its home.
spec fn Replay.has_the_keys_of(self, before: Replay) -> Bool {
  @slots.size == before.slots.size
    and key_count(@slots) == key_count(before.slots)
    and every at in 0..@slots.size {
      if @slots[at] is :key(_) or before.slots[at] is :key(_) {
        @slots[at] == before.slots[at] and @homes[at] == before.homes[at]
      }
    }
}

spec fn is_done(move: Move, before: [Slot], after: [Slot]) -> Bool {
  match move.action {
    :insert if move.new_size is some(size) =>
      after.size == size and is_added(move.key, before, after)
    :insert => after.size == before.size and is_inserted(move.key, before, after)
    :delete => after.size == before.size and is_deleted(move.key, before, after)
    :search => after == before
  }
}

// Whether a table can take the key, before it grows to this size or after.
spec fn has_room_to_grow(slots: [Slot], key: Int, size: Int) -> Bool {
  key_count(slots) < slots.size < size and not slots.has(:key(key))
}

spec fn have_the_same_keys(a: [Slot], b: [Slot]) -> Bool {
  key_count(a) == key_count(b) and every key: Int { a.has(:key(key)) == b.has(:key(key)) }
}

spec fn is_inserted(key: Int, before: [Slot], after: [Slot]) -> Bool {
  if before.has(:key(key)) or key_count(before) == before.size { return after == before }
  is_added(key, before, after)
}

spec fn is_added(key: Int, before: [Slot], after: [Slot]) -> Bool {
  key_count(after) == key_count(before) + 1 and every other: Int {
    after.has(:key(other)) == (other == key or before.has(:key(other)))
  }
}

spec fn is_deleted(key: Int, before: [Slot], after: [Slot]) -> Bool {
  if not before.has(:key(key)) { return after == before }
  key_count(after) == key_count(before) - 1 and every other: Int {
    after.has(:key(other)) == (other != key and before.has(:key(other)))
  }
}

// Whether `slots` has just what `before` had, apart from the key in `deleted`, and each key has the
// home that it had.
spec fn Replay.lost_only(self, slots: [Slot], before: Replay, deleted: Int) -> Bool {
  slots.size == @slots.size
    and 0 <= deleted < before.slots.size
    and is_permutation(slots, before.slots.with_item_at(deleted, :empty))
    and has_each_key_once(slots)
    and every at in 0..slots.size {
      if slots[at] is :key(_) {
        any from in 0..before.slots.size {
          from != deleted and before.slots[from] == slots[at] and before.homes[from] == @homes[at]
        }
      }
    }
}

// Shifting has looked at the slots that are fewer than `steps` past `deleted`. None of them is
// empty yet, since the hole still has a copy of the key that left it.
spec fn Replay.has_shifted(self, before: Replay, deleted: Int, hole: Int, steps: Int) -> Bool {
  size = @slots.size
  size == before.slots.size
    and 0 <= hole < size
    and steps_to(deleted, hole, size) < steps
    and (every home in @homes { home < size })
    and @reaches_every_key()
    and @lost_only(@slots.with_item_at(hole, :empty), before, deleted)
    and every at in 0..size {
      if steps_to(deleted, at, size) < steps {
        @slots[at] is :key(_)
      } else {
        @slots[at] == before.slots[at] and @homes[at] == before.homes[at]
      }
    }
}

// None of those slots' keys went past the hole. The ones behind it can't have, since they'd have
// wrapped around through a slot that no key went past.
spec fn Replay.is_clear_of(self, deleted: Int, hole: Int, steps: Int) -> Bool {
  size = @slots.size
  (every at in 0..size {
    if steps_to(deleted, at, size) < steps { not @passes(at, hole) }
  })
    and any slot in 0..size {
      @is_never_passed(slot) and steps_to(deleted, hole, size) <= steps_to(deleted, slot, size)
    }
}

spec fn steps_to(from: Int, to: Int, size: Int) -> Int {
  if from <= to { to - from } else { to + size - from }
}

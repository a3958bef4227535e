// Runs operations on a table, as a given program would.
part proofs/replay

import ./exercise { Exercise, has_just }
import ./formula { Formula }
import ./index { Index, Stop, is_end }
import ./layout { is_on_the_way }
import ./operations { Action, Homes, Operation, homes_of }
import ./program { Hashing, Mistakes, Probing, Program }
import ./reach { has_each_key_once }
import ./schedule { Schedule }
import ./slots { Slot, distance, forward }

// A search of up to this many attempts is as quick without an index.
const quick_search = 16

// A shift that moves this many keys is slowed by an index more than its search was sped up.
const long_shift = 64

pub type Replay {
  program: Program,
  pub readonly slots: List<Slot>,
  homes: List<Size>,  // The home of the key in each slot, so that shifting needn't hash.
  at_home: List<u8>,  // 1 where a key is in its home, and otherwise 0. Bytes are quick to scan.
  stage: Size = 0,    // How many times the table has grown.
  pub readonly keys: Int = 0,
  tombstones: Int = 0,
  buried: Map<Size, Int> = Map(),  // The key that was deleted in a slot, if growing brings it back.
  pub readonly written: List<Size> = [],  // The slots that the latest operation wrote.
  index: Index? = none,  // It's only made once searches are long, since it slows every write.
  delay: Int = 0,  // How many more attempts the searches have made than quick ones would have.
}
  claim @homes.size == @slots.size and @at_home.size == @slots.size
  claim @keys == key_count(@slots)
  claim if @index is some(index) { index.describes(@slots, @program.mistakes.probing) }
  claim every at in 0..@slots.size {
    (@at_home[at] != 0) == (@slots[at] is :key(_) and @homes[at] == at)
  }

// A program whose hash has no slot for a key would crash, and leave no table.
pub data Crash {}

// What a program is about to do. It has the home that the program takes for the key, and the size
// that the table grows to, if it does.
pub data Move { action: Action, key: Int, home: Size, new_size: Int? }

// Whether a search finds each key in the table, from the home that the formula gives it.
pub spec fn finds_every_key(slots: [Slot], formula: Formula) -> Bool {
  every at in 0..slots.size {
    if slots[at] is :key(key) {
      formula.home(key, slots.size) returns home and every slot in 0..slots.size {
        if is_on_the_way(home, slot, at) { slots[slot] is not :empty }
      }
    }
  }
}

// Returns the slots that an empty table ends up with.
pub fn final_slots(program: Program, exercise: Exercise) -> List<Slot> {
  spec is_correct = program.mistakes == Mistakes {}
  claim if is_correct { succeeds and result.size == exercise.right_size() }
  claim if is_correct {
    succeeds and has_each_key_once(result) and finds_every_key(result, exercise.formula)
  }

  claim if is_correct { succeeds and has_just(result, exercise.kept_keys()) }

  // No mistake changes the size of a table that can't grow.
  claim if succeeds and not exercise.schedule.can_grow() {
    result.size == exercise.schedule.sizes[0]
  }

  var replay = Replay.new(program, exercise.schedule.sizes[0])
  for done, operation in exercise.operations {
    invariant if is_correct { has_just(replay.slots, exercise.keys_after(done)) }
    invariant if is_correct { key_count(replay.slots) == exercise.keys_after(done).size() }
    invariant if is_correct { replay.stage == exercise.stage_after(done) }
    invariant if is_correct { replay.is_fit_for(exercise) }

    move = replay.plan(operation, exercise)
    replay.apply(move, exercise.formula)
  }

  take replay.slots
}

// Returns the index of the first operation after which the two programs' tables differ. It never
// makes a table that only one of them grows to.
pub fn first_difference(a: Program, b: Program, exercise: Exercise) -> Size? {
  first_size = exercise.schedule.sizes[0]
  var left = Replay.new(a, first_size), right = Replay.new(b, first_size)
  for index, operation in exercise.operations {
    left_move = left.plan(operation, exercise)
    right_move = right.plan(operation, exercise)
    if left_move.new_size != right_move.new_size { return index }
    left.apply(left_move, exercise.formula)
    right.apply(right_move, exercise.formula)
    if left.wrote_otherwise(right) or right.wrote_otherwise(left) { return index }
  }

  none
}

fn Replay.wrote_otherwise(self, other: Replay) -> Bool {
  @written.any(at => @slots[at] != other.slots[at])
}

pub fn Replay.new(program: Program, size: Size, stage: Size = 0) -> Replay {
  Replay {
    program,
    slots: List.filled(size, :empty),
    homes: List.filled(size, 0),
    at_home: List.filled(size, 0),
    stage,
  }
}

pub inline fn Replay.plan(edit self, operation: Operation, exercise: Exercise) -> Move {
  spec is_correct = (old self).is_fit_for(exercise) and exercise.operations.has(operation)
  claim if is_correct {
    succeeds and @is_ready(operation.key, result.home, exercise.formula)
  }

  claim if succeeds {
    result.action == operation.action and result.key == operation.key
  }

  claim if succeeds and not exercise.schedule.can_grow() { result.new_size is none }

  claim if is_correct {
    succeeds
      and if operation.action is :insert
          and not @slots.has(:key(operation.key))
          and exercise.schedule.thresholds.get(@stage) is some(threshold)
          and key_count(@slots) + 1 > threshold.floor {
            result.new_size == exercise.schedule.sizes[@stage + 1]
          } else {
            result.new_size is none
          }
  }

  // Both ways give the same home. But evaluating the formula is slow, and each operation already
  // has its result at the dump's size, from when the file was read.
  key = operation.key
  home = if @slots.size == exercise.dump_size {
    hashed(@program.mistakes.hashing, key, operation.homes, @slots.size)
  } else {
    @home_of(key, exercise.formula)
  }

  grows =
    operation.action is :insert and @is_overloaded(exercise.schedule) and @find(key, home) is none
  new_size: Int? = if grows { exercise.schedule.sizes[@stage + 1] } else { none }
  Move { action: operation.action, key, home, new_size }
}

// Whether a new key would make the table grow.
fn Replay.is_overloaded(self, schedule: Schedule) -> Bool {
  threshold = schedule.thresholds.get(@stage) else return false
  match @program.mistakes.growing {
    some(:never_grows) => false
    some(:grows_at_load) => @keys + 1 >= threshold.ceiling
    some(:forgets_new_key) => @keys > threshold.floor
    some(:counts_tombstones) => @keys + @tombstones + 1 > threshold.floor
    else => @keys + 1 > threshold.floor
  }
}

pub inline fn Replay.apply(edit self, move: Move, formula: Formula) {
  spec before = old self
  spec is_correct = before.is_ready(move.key, move.home, formula)
    and if move.new_size is some(size) {
      move.action is :insert and has_room_to_grow(before.slots, move.key, size)
    }

  claim if is_correct {
    succeeds and @is_hashed_by(formula) and is_done(move, before.slots, @slots)
  }

  claim if is_correct { @stage == before.stage + Int(move.new_size is not none) }
  claim if move.new_size is none { @slots.size == before.slots.size }

  prove if is_correct { @agrees(move.key, move.home) }
  @written.clear()
  match move.action {
    :insert if move.new_size is some(size) => @insert_and_grow(move.key, move.home, size, formula)
    :insert => @insert(move.key, move.home)
    :delete => @delete(move.key, move.home)
    :search => {}
  }
}

fn Replay.insert_and_grow(edit self, key: Int, home: Size, size: Size, formula: Formula) {
  spec before = old self
  spec is_correct =
    before.is_ready(key, home, formula) and has_room_to_grow(before.slots, key, size)
  claim if is_correct {
    succeeds
      and @is_hashed_by(formula)
      and @slots.size == size
      and @stage == before.stage + 1
      and is_added(key, before.slots, @slots)
  }

  match @program.timing {
    :key_first => {
      @insert(key, home)
      @grow(size, formula)
    }
    :growth_first => {
      @grow(size, formula)
      @insert(key, @home_of(key, formula))
    }
  }
}

// Moves the keys to a larger table, in the order of their slots.
fn Replay.grow(edit self, size: Size, formula: Formula) {
  spec before = old self
  spec is_correct = before.is_healthy() and before.slots.size < size
  claim @slots.size == size and @stage == before.stage + 1
  claim if is_correct {
    succeeds and @is_hashed_by(formula) and have_the_same_keys(@slots, before.slots)
  }

  smaller = replace(edit self, Replay.new(@program, size, @stage + 1))
  mistake = @program.mistakes.growing
  for at, slot in smaller.slots {
    invariant if is_correct { @is_hashed_by(formula) }
    invariant if is_correct { have_the_same_keys(@slots, smaller.slots[..at]) }

    match slot {
      :key(key) => @reinsert(key, at, smaller.homes[at], @home_of(key, formula))
      :tombstone if mistake == :copies_slots => @write(at, :tombstone, at)
      :tombstone if mistake == :revives_deleted => {
        key = smaller.buried.get(at) else panic("each tombstone's key was kept")
        @insert(key, @home_of(key, formula))
      }
      :tombstone | :empty => {}
    }
  }
}

// Wherever the key ends up, it's given its new home, which is the one that shifting goes by.
fn Replay.reinsert(edit self, key: Int, old_slot: Size, old_home: Size, home: Size) {
  match @program.mistakes.growing {
    some(:copies_slots) => @write(old_slot, :key(key), home)
    some(:uses_old_size) => if @slot_to_fill(key, old_home) is some(at) {
      @write(at, :key(key), home)
    }
    some(:overwrites_homes) => @write(home, :key(key), home)
    else => @insert(key, home)
  }
}

// Works out the program's home for one of the operations' keys, at the table's present size.
fn Replay.home_of(self, key: Int, formula: Formula) -> Size {
  claim if @is_hashed_by(formula) { succeeds and @is_ready(key, result, formula) }

  homes = homes_of(key, formula, @slots.size) catch _ { panic("the key has a home at every size") }
  hashed(@program.mistakes.hashing, key, homes, @slots.size)
}

// Returns the slot that the program takes for the key's home.
fn hashed(mistake: Hashing?, key: Int, homes: Homes, size: Size) -> Size {
  match mistake {
    none => homes.assigned
    some(:starts_late) => forward(homes.assigned, 1, size)
    some(:ignores_formula) => key.floor_mod(size)
    some(:short_modulus) => if size > 1 { key.floor_mod(size - 1) } else { fail Crash {} }
    some(:drops_sign) => homes.unsigned else fail Crash {}
  }
}

inline fn Replay.insert(edit self, key: Int, home: Size) {
  claim if (old self).is_healthy() and (old self).agrees(key, home) {
    @is_healthy() and @keeps_homes(old self, key, home) and is_inserted(key, old @slots, @slots)
  }

  if @slot_to_fill(key, home) is some(at) { @write(at, :key(key), home) }
}

// Returns none if the key is already there, or the program finds no room for it.
inline fn Replay.slot_to_fill(edit self, key: Int, home: Size) -> Size? {
  end = try match @program.mistakes.inserting {
    none => @search_for_room(key, home)
    some(:overwrites) => return home
    some(:gives_up) => home
    some(:never_compares) => @search_for_room(none, home)
    some(:takes_first_tombstone) => @search(key, home, :at_free)
    some(:never_reuses) => @search(key, home, :at_empty)
  }

  if @slots[end] is :key(_) { none } else { end }
}

// Returns the key's slot if a search finds it, and otherwise the free slot that the style picks.
inline fn Replay.search_for_room(edit self, key: Int?, home: Size) -> Size? {
  first = try @search(key, home, :at_free)
  if @slots[first] is not :tombstone { return first }
  if @program.style.method is :keeps_tombstones { return @search(key, home, :at_empty) else first }
  wanted = key else return first
  @find(wanted, home) else first
}

fn Replay.delete(edit self, key: Int, home: Size) {
  claim if (old self).is_healthy() and (old self).agrees(key, home) {
    @is_healthy() and @keeps_homes(old self, key, home) and is_deleted(key, old @slots, @slots)
  }

  at = @slot_to_delete(key, home) else return
  match @program.removal() {
    :vacates => @vacate(at)
    :shifts => @shift_back(at)
    :empties => @write(at, :empty, at)
    :leaves_key => {}
  }
}

fn Replay.slot_to_delete(edit self, key: Int, home: Size) -> Size? {
  match @program.mistakes.deleting {
    some(:takes_home_slot) => if @slots[home] is :key(_) { home } else { none }
    some(:never_probes) => if @slots[home] == :key(key) { home } else { none }
    some(:stops_at_tombstone) => @find(key, home, :at_free)
    else => @find(key, home)
  }
}

// Returns the key's slot, if a search gets there.
inline fn Replay.find(edit self, key: Int, home: Size, stop: Stop = :at_empty) -> Size? {
  if @index is some(index) and not index.has(key) { return none }
  end = try @search(key, home, stop)
  if @slots[end] == :key(key) { end } else { none }
}

// Returns the first slot on the program's way that has the key, or that stops the search. With no
// key, it only looks for room.
inline fn Replay.search(edit self, key: Int?, home: Size, stop: Stop) -> Size? {
  claim if @program.mistakes.probing is none and home < @slots.size {
    is_end(result, @slots, key, home, stop)
  }

  if @index is some(index) and index.search(@slots, key, home, stop) is :known(end) { return end }
  (end, attempts) = @walk(key, home, stop)
  @delay += attempts - quick_search

  // By now, making an index takes no longer than the searches have lost.
  if @delay > quick_search * @slots.size and @index is none {
    @index = Index.new(@slots, @program.mistakes.probing)
  }

  end
}

fn Replay.drop_index(edit self) {
  @index = none
  @delay = 0
}

// Searches a slot at a time, and also returns how many attempts it made. It makes at most as many
// as there are slots.
inline fn Replay.walk(self, key: Int?, home: Size, stop: Stop) -> (Size?, Size) {
  spec is_linear = @program.mistakes.probing is none and home < @slots.size
  claim if is_linear { is_end(result.0, @slots, key, home, stop) }

  var at = home
  for attempt in 1..=@slots.size {
    invariant if is_linear {
      at < @slots.size and distance(home, at, @slots.size) == attempt - 1
    }

    invariant if is_linear {
      every seen in 0..@slots.size {
        if distance(home, seen, @slots.size) < attempt - 1 { not stop.ends(key, @slots[seen]) }
      }
    }

    if stop.ends(key, @slots[at]) { return (at, attempt) }
    at = next_probe(@program.mistakes.probing, at, attempt, @slots.size) else return (none, attempt)
  }

  (none, @slots.size)
}

// Returns the slot to try after `at`, or none if the program gives up. Attempts count from 1.
inline fn next_probe(mistake: Probing?, at: Size, attempt: Size, size: Size) -> Size? {
  match mistake {
    none => forward(at, 1, size)
    some(:stops_at_end) => if at + 1 < size { at + 1 } else { none }
    some(:wraps_to_one) => if at + 1 < size { at + 1 } else if size > 1 { 1 } else { none }
    some(:goes_backward) => forward(at, size - 1, size)
    some(:steps_by_two) => forward(forward(at, 1, size), 1, size)
    some(:adds_up_steps) => forward(at, attempt, size)
    // The square of n is n + (n - 1) more than the one before it.
    some(:squares_steps) => forward(forward(at, attempt, size), attempt - 1, size)
  }
}

// Leaves a tombstone in a key's slot, unless the style tidies and the next slot is empty.
fn Replay.vacate(edit self, deleted: Size) {
  size = @slots.size
  tidying = @program.style.tidying
  if tidying is :leaves_all or @slots[forward(deleted, 1, size)] is not :empty {
    if @program.mistakes.growing == :revives_deleted and @slots[deleted] is :key(key) {
      @buried[deleted] = key
    }

    @write(deleted, :tombstone, deleted)
    return
  }

  @write(deleted, :empty, deleted)
  if tidying is :clears_row { @clear_back_from(deleted) }
}

// Empties the unbroken row of tombstones just before an empty slot.
fn Replay.clear_back_from(edit self, gap: Size) {
  spec before = old self
  spec is_correct = before.is_healthy() and gap < before.slots.size and before.slots[gap] is :empty
  claim @program == before.program and @slots.size == before.slots.size
  claim if is_correct { @is_healthy() and @has_the_keys_of(before) }

  size = @slots.size
  var at = forward(gap, size - 1, size)
  while @slots[at] is :tombstone {
    invariant if is_correct { at < size and @slots[forward(at, 1, size)] is :empty }

    // A key that went past this tombstone would be in the empty slot after it, or beyond that.
    invariant if is_correct { @is_healthy() and @has_the_keys_of(before) }

    @write(at, :empty, at)
    at = forward(at, size - 1, size)
  }
}

// Empties a slot. Done correctly, each later key of the run that passed over the hole moves into
// it.
fn Replay.shift_back(edit self, deleted: Size) {
  spec before = old self
  spec is_correct = before.is_healthy()
    and before.can_shift()
    and deleted < before.slots.size
    and before.slots[deleted] is :key(_)
  claim @program == before.program and @slots.size == before.slots.size
  claim if is_correct {
    @is_healthy() and @can_shift() and @lost_only(@slots, before, deleted)
  }

  size = @slots.size
  var hole = deleted, step: Size = 1, keys_moved = 0
  while step < size {
    invariant if is_correct { @has_shifted(before, deleted, hole, step) }
    invariant if is_correct { @is_clear_of(deleted, hole, step) }

    at = forward(deleted, step, size)
    :key(key) = @slots[at] else break
    home = @homes[at]
    moves = match @program.mistakes.deleting {
      some(:shifts_all) => true
      some(:stops_shifting) if home == at => break
      some(:shifts_unwrapped) => home <= hole
      else => distance(home, hole, size) < distance(home, at, size)
    }

    if moves {
      if keys_moved == long_shift { @drop_index() }
      @write(hole, :key(key), home)
      keys_moved += 1
      hole = at
    }

    // If a key stays in its home, so do those like it that come next. Consecutive keys make long
    // runs of them, which every deletion would otherwise go through.
    staying = if not moves and home == at { @at_home[at..].find(0) else (size - at) } else { 1 }
    step = min(step + staying, size)
  }

  @write(hole, :empty, hole)
}

fn Replay.write(edit self, at: Size, slot: Slot, home: Size) {
  @keys += Int(slot is :key(_)) - Int(@slots[at] is :key(_))
  @tombstones += Int(slot is :tombstone) - Int(@slots[at] is :tombstone)
  if edit @index is some(index) { index.replace(at, @slots[at], slot) }
  @slots[at] = slot
  @homes[at] = home
  @at_home[at] = if slot is :key(_) and home == at { 1 } else { 0 }
  @written.push(at)
}

// Drops a program as soon as it's clear that it won't give the dump. That's usually well before its
// searches get long. A program that gets through still has to be compared with the whole dump.
import ./clues { Clue, Clues }
import ./exercise { Exercise }
import ./operations { Action }
import ./program { Program }
import ./replay { Replay }
import ./slots { Slot }

// Why a program can't have given the dump.
pub type Misfit =
  | leaves_no_tombstone  // It shifts, and the dump has one.
  | crashes
  | has_another_size
  | misplaces_a_key
  | leaves_a_key_behind
  | fills_other_slots

// Returns the first that it comes to. It never makes a table that's larger than the dump.
pub fn find_misfit(program: Program, exercise: Exercise, dump: [Slot], clues: Clues) -> Misfit? {
  if program.shifts() and clues.has_tombstone { return :leaves_no_tombstone }
  if not can_reach_size(program, exercise, dump.size) { return :has_another_size }
  replay_until_misfit(program, exercise, dump, clues) catch _ { :crashes }
}

// A table that never grows isn't worth replaying for a larger dump. It would fill up, and every
// search would then go all the way around.
fn can_reach_size(program: Program, exercise: Exercise, size: Size) -> Bool {
  first_size = exercise.schedule.sizes[0]
  if program.mistakes.growing == :never_grows { first_size == size } else { first_size <= size }
}

fn replay_until_misfit(
  program: Program,
  exercise: Exercise,
  dump: [Slot],
  clues: Clues,
) -> Misfit? {
  var replay = Replay.new(program, exercise.schedule.sizes[0])
  places = Places.new(program, dump)
  var copies = Copies.new(program, exercise), filling = Filling.new(dump, exercise, clues)
  for index, operation in exercise.operations {
    move = replay.plan(operation, exercise)
    if move.new_size is some(size) and size > dump.size { return :has_another_size }
    keys_before = replay.keys
    replay.apply(move, exercise.formula)
    filling.spend(operation.action)

    clue = clues.by_operation[index]
    if places.is_misplaced(operation.key, clue, replay.slots) { return :misplaces_a_key }

    // A growth can add or lose any number of keys, so counting only helps after the last one.
    if replay.slots.size < dump.size { continue }
    if move.new_size is none and not copies.gain(clue, replay.keys - keys_before) {
      return :leaves_a_key_behind
    }

    filling.follow(replay, dump)
    if filling.is_out_of_reach() { return :fills_other_slots }
  }

  if replay.slots.size < dump.size { return :has_another_size }
  if filling.is_out_of_reach() { :fills_other_slots } else { none }
}

// If a key won't move again, its last insertion has to leave it in the slot where the dump has it.
type Places { settled_size: Size? }  // No key moves once the table has this many slots.

// Only shifting and rehashing move a key. It pays to check a program that copies slots from the
// start, since copying crowds even random keys into one long run.
fn Places.new(program: Program, dump: [Slot]) -> Places {
  if program.shifts() { return Places { settled_size: none } }
  Places { settled_size: if program.mistakes.growing == :copies_slots { 0 } else { dump.size } }
}

fn Places.is_misplaced(self, key: Int, clue: Clue, slots: [Slot]) -> Bool {
  @settled_size is some(size)
    and slots.size >= size
    and clue.place is some(at)
    and slots.get(at) != :key(key)
}

// A key can't gain more copies than the dump accounts for, unless an operation on another key may
// remove them. That drops a program whose deletions leave keys behind, before they fill its table.
type Copies { may_vanish: Bool, gained: List<Int> }

fn Copies.new(program: Program, exercise: Exercise) -> Copies {
  gained = List.filled(exercise.operations.size, 0)
  Copies { may_vanish: program.removes_other_keys(), gained }
}

// Returns false if the key now has too many. The change is negative if it lost one.
fn Copies.gain(edit self, clue: Clue, change: Int) -> Bool {
  if @may_vanish { return true }
  edit gained = @gained[clue.key_index]
  gained += change
  gained <= clue.copies
}

// How far a replay is from having keys in just the slots where the dump has them.
type Filling {
  is_filled: List<Bool>,  // Whether the replay has a key in each slot.
  to_fill: Int,
  to_free: Int = 0,
  insertions_left: Int,
  deletions_left: Int,
}

fn Filling.new(dump: [Slot], exercise: Exercise, clues: Clues) -> Filling {
  Filling {
    is_filled: List.filled(dump.size, false),
    to_fill: clues.filled_slots,
    insertions_left: exercise.insertions,
    deletions_left: exercise.deletions,
  }
}

fn Filling.spend(edit self, action: Action) {
  match action {
    :insert => @insertions_left -= 1
    :delete => @deletions_left -= 1
    :search => {}
  }
}

// Takes in the latest operation's writes, to a table of the dump's size. Earlier ones don't matter,
// since growing writes every key again.
fn Filling.follow(edit self, replay: Replay, dump: [Slot]) {
  for at in replay.written {
    has_key = replay.slots[at] is :key(_)
    change = Int(has_key) - Int(@is_filled[at])
    @is_filled[at] = has_key
    if dump[at] is :key(_) { @to_fill -= change } else { @to_free += change }
  }
}

// Once a table has the dump's size, even a mistaken insertion fills at most one slot, and a
// deletion frees at most one.
fn Filling.is_out_of_reach(self) -> Bool {
  @to_fill > @insertions_left or @to_free > @deletions_left
}

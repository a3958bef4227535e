// Runs operations on a table, as a given program would.
import ./operations { Operation }
import ./program { Program }
import ./slots { Slot, distance, forward }

pub type Replay {
  program: Program,
  pub readonly slots: List<Slot>,
  homes: List<Size>,  // The home of the key in each slot, so that shifting needn't hash.
}

// What a search saw. It ends at the key or at an empty slot, or when it has run out of slots.
data Search { found: Size? = none, empty: Size? = none, first_tombstone: Size? = none }

// Returns the slots that an empty table ends up with.
pub fn final_slots(program: Program, operations: [Operation], size: Size) -> List<Slot> {
  var replay = Replay.new(program, size)
  for operation in operations { replay.apply(operation) }
  take replay.slots
}

pub fn Replay.new(program: Program, size: Size) -> Replay {
  Replay { program, slots: List.filled(size, :empty), homes: List.filled(size, 0) }
}

pub fn Replay.apply(edit self, operation: Operation) {
  match operation.action {
    :insert => @insert(operation.key, operation.home)
    :delete => @delete(operation.key, operation.home)
    :search => {}
  }
}

// A key that's already there, or that there's no room for, leaves the table as it is.
fn Replay.insert(edit self, key: Int, home: Size) {
  search = @search(key, home)
  if search.found is not none { return }
  free = match @program.style {
    :keeps_tombstones => search.empty else search.first_tombstone
    :reuses_tombstones | :shifts_back => search.first_tombstone else search.empty
  }

  if free is some(at) { @write(at, :key(key), home) }
}

fn Replay.delete(edit self, key: Int, home: Size) {
  at = @slot_to_delete(key, home) else return
  match @program.mistakes.deleting {
    some(:clears_slot) => @write(at, :empty, at)
    some(:does_nothing) => {}
    some(:shifts_all | :stops_shifting | :shifts_unwrapped) => @shift_back(at)
    some(:takes_home_slot | :never_probes | :stops_at_tombstone) | none => match @program.style {
      :reuses_tombstones | :keeps_tombstones => @write(at, :tombstone, at)
      :shifts_back => @shift_back(at)
    }
  }
}

fn Replay.slot_to_delete(self, key: Int, home: Size) -> Size? {
  match @program.mistakes.deleting {
    some(:takes_home_slot) => if @slots[home] is :key(_) { home } else { none }
    some(:never_probes) => if @slots[home] == :key(key) { home } else { none }
    some(:stops_at_tombstone) => @search(key, home, stops_at_tombstone: true).found
    else => @search(key, home).found
  }
}

fn Replay.search(self, key: Int, home: Size, stops_at_tombstone: Bool = false) -> Search {
  var at = home, first_tombstone: Size? = none
  for _ in 0..@slots.size {
    match @slots[at] {
      :key(held) => if held == key { return Search { found: at } }
      :empty => return Search { empty: at, first_tombstone }
      :tombstone if stops_at_tombstone => return Search { first_tombstone: at }
      :tombstone => if first_tombstone is none { first_tombstone = at }
    }

    at = forward(at, 1, @slots.size)
  }

  Search { first_tombstone }
}

// Empties a slot. Done correctly, each later key of the run that passed over the hole moves into
// it.
fn Replay.shift_back(edit self, deleted: Size) {
  size = @slots.size
  var hole = deleted
  for step in 1..size {
    at = forward(deleted, step, size)
    :key(key) = @slots[at] else break
    home = @homes[at]
    moves = match @program.mistakes.deleting {
      some(:shifts_all) => true
      some(:stops_shifting) if home == at => break
      some(:shifts_unwrapped) => home <= hole
      else => distance(home, hole, size) < distance(home, at, size)
    }

    if moves {
      @write(hole, :key(key), home)
      hole = at
    }
  }

  @write(hole, :empty, hole)
}

fn Replay.write(edit self, at: Size, slot: Slot, home: Size) {
  @slots[at] = slot
  @homes[at] = home
}

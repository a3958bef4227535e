// The slots of a hash table with open addressing.

// A tombstone marks a slot whose key was deleted. A search goes on past it, but stops at an empty
// slot.
pub type Slot = empty | tombstone | key(Int)

pub type Slots = List<Slot> where it.size > 0

// How many steps forward it takes to get from one slot to another, wrapping around at the end.
pub fn distance(from: Size, to: Size, size: Size) -> Int {
  if from <= to { to - from } else { to + size - from }
}

// The slot that's a number of steps further on, which is at most once around the table.
pub fn forward(from: Size, steps: Size, size: Size) -> Size {
  require from < size, steps <= size

  if from + steps < size { from + steps } else { from + steps - size }
}

// The slots of a hash table with open addressing.

// A tombstone marks a slot whose key was deleted. A search goes on past it, but stops at an empty
// slot.
pub type Slot = empty | tombstone | key(Int)

pub type Slots = List<Slot> where it.size > 0

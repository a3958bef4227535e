// Says where a search ends, without trying each slot on its way. That way is long in a table that
// tombstones have filled, however few keys it has.
import ./layout { is_on_the_way }
import ./program { Probing }
import ./slots { Slot }

// What ends a search that hasn't found its key. A free slot is empty or has a tombstone.
pub type Stop = at_empty | at_free

// Whether a search for the key ends at a slot that has this in it.
pub inline fn Stop.ends(self, key: Int?, slot: Slot) -> Bool {
  match slot {
    :empty => true
    :tombstone => self is :at_free
    :key(held) => key == held
  }
}

// Whether a search by linear probing ends at `end`, or nowhere if that's none.
pub spec fn is_end(end: Size?, slots: [Slot], key: Int?, home: Int, stop: Stop) -> Bool {
  at = end else return every slot in slots { not stop.ends(key, slot) }
  at < slots.size and stop.ends(key, slots[at]) and every passed in 0..slots.size {
    if is_on_the_way(home, passed, at) { not stop.ends(key, slots[passed]) }
  }
}

// A mistaken program can store a key twice, and so does a shift for a moment. `latest` is the slot
// that the key last went into, which it may have left if it had two.
type Copies { count: Int, latest: Size }

// Has a 1 at each place where a search stops. Bytes are quick to scan.
type Stops { marks: List<u8>, count: Int }
  claim @count == @marks.count(mark => mark == 1)

fn Stops.set(edit self, place: Size, is_stop: Bool) {
  @count += Int(is_stop) - Int(@marks[place] == 1)
  @marks[place] = u8(is_stop)
}

pub type Index { probing: Probing?, keys: Map<Int, Copies>, empty: Stops, free: Stops }

// The slot where a search ends, or none if it runs out of attempts.
pub type Answer = known(Size?) | unknown

// Whether it's up to date. Nothing is said of the marks for a mistaken way to probe.
pub spec fn Index.describes(self, slots: [Slot], probing: Probing?) -> Bool {
  @probing == probing
    and @empty.marks.size == slots.size
    and @free.marks.size == slots.size
    and (every key: Int {
      if @keys.get(key) is some(copies) {
        copies.count == slots.count(slot => slot == :key(key))
      } else {
        not slots.has(:key(key))
      }
    })
    and if probing is none {
      every at in 0..slots.size {
        (@empty.marks[at] == 1) == (slots[at] is :empty)
          and (@free.marks[at] == 1) == (slots[at] is not :key(_))
      }
    }
}

pub fn Index.new(slots: [Slot], probing: Probing?) -> Index {
  claim result.describes(slots, probing)

  all = Stops { marks: List.filled(slots.size, 1), count: slots.size }
  var index = Index { probing, keys: Map(), empty: all, free: all }
  spec var filled = slots.map(_ => Slot.empty)
  for at, slot in slots {
    invariant index.describes(filled, probing) and filled.size == slots.size

    // It describes an empty table at first, and the slots are written into that one at a time.
    invariant every i in 0..slots.size {
      filled[i] == if i < at { slots[i] } else { :empty }
    }

    index.replace(at, :empty, slot)
    spec filled = filled.with_item_at(at, slot)
  }

  index
}

// Has to be told of each write to the table.
pub fn Index.replace(edit self, at: Size, was: Slot, slot: Slot) {
  claim every slots: [Slot] {
    if (old self).describes(slots, old @probing) and at < slots.size and slots[at] == was {
      @describes(slots.with_item_at(at, slot), old @probing)
    }
  }

  if was is :key(key) {
    edit copies = @keys.get(key) else panic("each key is listed")
    copies.count -= 1
    if copies.count == 0 { @keys.swap_remove(key) }
  }

  if slot is :key(key) {
    edit copies = @keys.get_or_insert(key, Copies { count: 0, latest: at })
    copies = Copies { count: copies.count + 1, latest: at }
  }

  place = place_of(at, @probing, @empty.marks.size)
  @empty.set(place, slot is :empty)
  @free.set(place, slot is not :key(_))
}

pub fn Index.has(self, key: Int) -> Bool { @keys.has(key) }

// It can't tell which copy of a key comes first, or follow steps that grow.
pub fn Index.search(self, slots: [Slot], key: Int?, home: Size, stop: Stop) -> Answer {
  claim if @describes(slots, none) and home < slots.size and result is :known(end) {
    is_end(end, slots, key, home, stop)
  }

  size = slots.size
  stops = if stop is :at_empty { @empty } else { @free }
  var goal = size  // The key's place, if it has one.
  if key is some(wanted) and @keys.get(wanted) is some(copies) {
    if copies.count > 1 or slots[copies.latest] != :key(wanted) { return :unknown }
    goal = place_of(copies.latest, @probing, size)
  } else if stops.count == 0 {
    return :known(none)
  }

  start = place_of(home, @probing, size)
  (first, end) = circuit(start, @probing, size) else return :unknown
  for (from, to) in [(start, end), (first, start)] {
    until = if from <= goal < to { goal } else { to }
    if stops.count > 0 and stops.marks[from..until].find(1) is some(steps) {
      return :known(slot_at(from + steps, @probing, size))
    }

    if until < to { return :known(slot_at(goal, @probing, size)) }
  }

  :known(none)
}

// A slot's place is where it comes in the order that probing takes, so a search always goes up the
// places. In steps of two, the even slots come before the odd ones.
fn place_of(at: Size, probing: Probing?, size: Size) -> Size {
  match probing {
    some(:goes_backward) => size - 1 - at
    some(:steps_by_two) => at / 2 + at % 2 * size.ceil_div(2)
    else => at
  }
}

fn slot_at(place: Size, probing: Probing?, size: Size) -> Size {
  evens = size.ceil_div(2)
  match probing {
    some(:goes_backward) => size - 1 - place
    some(:steps_by_two) => if place < evens { 2 * place } else { 2 * (place - evens) + 1 }
    else => place
  }
}

// The range of places that a search from `start` goes around. There's none if its steps grow.
fn circuit(start: Size, probing: Probing?, size: Size) -> (Size, Size)? {
  match probing {
    some(:stops_at_end) => (start, size)
    some(:wraps_to_one) => (min(1, start), size)
    some(:steps_by_two) if size % 2 == 0 => if start < size / 2 {
      (0, size / 2)
    } else {
      (size / 2, size)
    }
    none | some(:goes_backward | :steps_by_two) => (0, size)
    some(:adds_up_steps | :squares_steps) => none
  }
}

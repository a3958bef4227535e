// Finds the keys that a search misses, and those that are stored more than once.
import ./layout { Layout, is_on_the_way }
import ./slots { Slot, distance }

// A search for the key starts at `home`, and stops at the empty slot `gap` before it gets to
// `slot`.
pub data Unreachable { key: Int, slot: Size, home: Size, gap: Size }

pub data Duplicate { key: Int, slots: List<Size> }

// Whether a search that starts at the home of the key in this slot gets as far as the slot.
pub spec fn is_reached(layout: Layout, at: Int) -> Bool {
  0 <= at < layout.slots.size and every slot in 0..layout.slots.size {
    if is_on_the_way(layout.homes[at], slot, at) { layout.slots[slot] is not :empty }
  }
}

// Whether a search finds some copy of the key.
pub spec fn is_found(layout: Layout, key: Int) -> Bool {
  any at in 0..layout.slots.size { layout.slots[at] == :key(key) and is_reached(layout, at) }
}

// Whether `gap` is the first empty slot that a search from `home` meets.
pub spec fn is_first_gap(slots: [Slot], home: Int, gap: Int) -> Bool {
  0 <= gap < slots.size and slots[gap] is :empty and every slot in 0..slots.size {
    if is_on_the_way(home, slot, gap) { slots[slot] is not :empty }
  }
}

// Whether the key is in that slot, and a search for it meets that gap first.
pub spec fn is_cut_off(layout: Layout, lost: Unreachable) -> Bool {
  lost.slot < layout.slots.size
    and layout.slots[lost.slot] == :key(lost.key)
    and lost.home == layout.homes[lost.slot]
    and is_first_gap(layout.slots, lost.home, lost.gap)
    and is_on_the_way(lost.home, lost.gap, lost.slot)
}

// Whether each key that's listed is cut off by the slot that's given, no key that a search finds is
// listed, and every other key is.
pub spec fn lists_the_unreachable(layout: Layout, listed: [Unreachable]) -> Bool {
  (every lost in listed { is_cut_off(layout, lost) and not is_found(layout, lost.key) })
    and every at in 0..layout.slots.size {
      if layout.slots[at] is :key(key) and not is_found(layout, key) {
        any lost in listed { lost.slot == at }
      }
    }
}

// Whether a search finds every key, and none is stored twice.
pub spec fn is_sound(layout: Layout) -> Bool {
  has_each_key_once(layout.slots) and every at in 0..layout.slots.size {
    if layout.slots[at] is :key(key) { is_found(layout, key) }
  }
}

// Lists the keys in the order of their slots.
pub fn unreachable_keys(layout: Layout) -> List<Unreachable> {
  claim lists_the_unreachable(layout, result)

  gaps = first_gaps(layout.slots) else return []
  var cut_off = List<Unreachable>(), found = Set<Int>()
  for slot, content in layout.slots {
    invariant every key in found { is_found(layout, key) }
    invariant every at in 0..slot {
      if layout.slots[at] is :key(key) {
        if is_reached(layout, at) {
          found.has(key)
        } else {
          any lost in cut_off { lost.slot == at }
        }
      }
    }

    invariant every lost in cut_off { is_cut_off(layout, lost) }

    :key(key) = content else continue
    home = layout.homes[slot]
    gap = gaps[home]
    if distance(home, gap, layout.size()) < distance(home, slot, layout.size()) {
      cut_off.push(Unreachable { key, slot, home, gap })
    } else {
      found.add(key)
    }
  }

  cut_off.filter(lost => not found.has(lost.key))
}

// Returns the first empty slot at or after each slot, or none if no slot is empty.
fn first_gaps(slots: [Slot]) -> List<Size>? {
  claim (result is none) == slots.all(slot => slot is not :empty)
  claim if result is some(gaps) {
    gaps.size == slots.size and every at in 0..slots.size { is_first_gap(slots, at, gaps[at]) }
  }

  var gap: Size = try slots.find(:empty)
  var gaps = List<Size>.filled(slots.size, 0)
  for at, slot in reverse slots {
    invariant is_first_gap(slots, if at == slots.size { 0 } else { at }, gap)

    if slot is :empty { gap = at }
    gaps[at] = gap
  }

  gaps
}

pub spec fn has_each_key_once(slots: [Slot]) -> Bool {
  every a in 0..slots.size {
    every b in 0..slots.size {
      if slots[a] is :key(_) and slots[a] == slots[b] { a == b }
    }
  }
}

// Lists the keys from the least to the greatest.
pub fn duplicates(slots: [Slot]) -> List<Duplicate> {
  claim result.is_empty() == has_each_key_once(slots)

  var places = List<(Int, Size)>(), repeated = List<Duplicate>()
  for at, slot in slots {
    invariant every place in places { place.1 < at and slots[place.1] == :key(place.0) }

    if slot is :key(key) { places.push((key, at)) }
  }

  prove places.all_distinct(place => place.0) == has_each_key_once(slots)
  places.sort_by_int(place => place.0)
  proof long_runs(places)
  runs = places.chunks_by(place => place.0)
  for done, copies in runs {
    invariant repeated.is_empty() == runs[..done].all(run => run.size == 1)

    if copies.size > 1 {
      repeated.push(Duplicate { key: copies[0].0, slots: copies.map(place => place.1) })
    }
  }

  repeated
}

// Sorting brings the copies of a key together.
proof fn long_runs(places: [(Int, Size)]) {
  require places.sorted((a, b) => a.0 < b.0)
  claim places.all_distinct(place => place.0)
    == places.chunks_by(place => place.0).all(run => run.size == 1)
}

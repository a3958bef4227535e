// Works out an insertion order that explains a layout.
//
// A key only ends up past a slot if that slot was taken when the key arrived. So no empty slot can
// have been passed over, and nor can the slot that was filled last. Given a slot that no key passed
// over, going once around the table from just after it meets every key after those that it passed.
//
// Nothing is known of the key that a tombstone stands for, so its slot counts as taken all along.
part proofs/order

import ./exercise { Exercise }
import ./layout { Layout, is_on_the_way }
import ./reach { has_each_key_once, is_first_gap, is_sound }
import ./slots { Slot, distance, forward }

// Whether any key went past this slot on the way from its home.
pub spec fn is_passed_over(layout: Layout, slot: Int) -> Bool {
  any at in 0..layout.slots.size { is_on_the_way(layout.homes[at], slot, at) }
}

// Where linear probing puts a key, if it may try this many slots.
pub spec fn first_empty(slots: [Slot], at: Int, tries: Int) -> Int? {
  claim if result is some(slot) { 0 <= slot < slots.size and slots[slot] is :empty }

  if tries <= 0 or at < 0 or at >= slots.size { return none }
  if slots[at] is :empty { return at }
  first_empty(slots, if at + 1 == slots.size { 0 } else { at + 1 }, tries - 1)
}

// The table that comes of inserting the keys of these slots, one at a time, into a table that has
// only the dump's tombstones.
pub spec fn rebuilt(layout: Layout, order: [Size]) -> [Slot] {
  claim result.size == layout.slots.size
  claim every at in 0..result.size {
    if layout.slots[at] is :tombstone { result[at] is :tombstone }
  }

  last = order.last() else return layout.slots.map(slot => if slot is :tombstone {
    Slot.tombstone
  } else {
    Slot.empty
  })

  before = rebuilt(layout, order[..order.size - 1])
  if last >= layout.slots.size { return before }
  at = first_empty(before, layout.homes[last], before.size) else return before
  before[..at] + [layout.slots[last]] + before[at + 1..]
}

// Whether the order has the slot of each of the dump's keys once, and no other.
pub spec fn lists_each_key(layout: Layout, order: [Size]) -> Bool {
  order.all_distinct(at => at)
    and (every at in order { at < layout.slots.size and layout.slots[at] is :key(_) })
    and every at in 0..layout.slots.size {
      if layout.slots[at] is :key(_) { order.has(at) }
    }
}

// When the operations last added the key in this slot, or -1 if they never did.
spec fn time_added(layout: Layout, exercise: Exercise, at: Int) -> Int {
  some(:key(key)) = layout.slots.get(at) else return -1
  exercise.last_to_add(key, exercise.operations.size) else -1
}

// Whether it has each of the dump's keys, by the insertion that last added it, earliest first.
pub spec fn is_operations_order(layout: Layout, exercise: Exercise, order: [Size]) -> Bool {
  lists_each_key(layout, order)
    and order.strictly_sorted(
      (a, b) => time_added(layout, exercise, a) < time_added(layout, exercise, b)
    )
}

pub spec fn has_an_order(layout: Layout) -> Bool {
  any order: List<Size> { rebuilt(layout, order) == layout.slots }
}

pub spec fn comes_before(order: [Size], first: Size, second: Size) -> Bool {
  order.has(second)
    and any at in 0..order.size { order[at] == first and not order[..at + 1].has(second) }
}

// Whether no order rebuilds the dump unless the key in `first` arrives before the one in `second`.
pub spec fn must_come_before(layout: Layout, first: Size, second: Size) -> Bool {
  every order: List<Size> {
    if rebuilt(layout, order) == layout.slots { comes_before(order, first, second) }
  }
}

// Returns the slots of the keys, in an order in which the keys could have arrived.
pub fn insertion_order(layout: Layout) -> List<Size>? {
  claim if result is some(order) { rebuilt(layout, order) == layout.slots }
  claim if result is some(order) { lists_each_key(layout, order) }

  // It only gives up if a key went past an empty slot, or no slot can have been filled last.
  claim if result is none {
    (any at in 0..layout.slots.size { layout.slots[at] is :empty and is_passed_over(layout, at) })
      or (every at in 0..layout.slots.size { is_passed_over(layout, at) })
  }

  claim if has_each_key_once(layout.slots) and has_an_order(layout) { result is not none } by {
    prove every order: List<Size> {
      if rebuilt(layout, order) == layout.slots { result is not none }
    } by {
      needs_no_cycle(layout, order)
    }
  }

  size = layout.size()
  passed = passed_over(layout)
  for at, slot in layout.slots {
    if slot is :empty and passed[at] { return none }
  }

  last = try passed.find_last_where(is_passed => not is_passed)
  first = forward(last, 1, size)

  var order = List<Size>()
  for step in 0..size {
    invariant every at in 0..size {
      rebuilt(layout, order)[at]
        == if distance(first, at, size) < step or layout.slots[at] is :tombstone {
          layout.slots[at]
        } else {
          :empty
        }
    }

    invariant every at in 0..size {
      order.has(at) == (layout.slots[at] is :key(_) and distance(first, at, size) < step)
    }

    at = forward(first, step, size)
    if layout.slots[at] is :key(_) {
      // Every slot that this key went past is already filled in.
      proof lands_in_its_slot(layout, rebuilt(layout, order), last, at)
      order.push(at)
    }
  }

  order
}

// Puts the keys' slots in the order of the operations that added them.
pub fn as_added(layout: Layout, slots: [Size], added_by: Map<Int, Size>) -> List<Size> {
  proved require lists_each_key(layout, slots)
  claim lists_each_key(layout, result)
  claim every exercise: Exercise {
    if exercise.agrees_with(added_by) and has_each_key_once(layout.slots) {
      is_operations_order(layout, exercise, result)
    }
  }

  var timed = slots.map(at => (added_by.get(layout.key_at(at)) else panic("the key was added"), at))
  timed.sort_by_int(pair => pair.0)
  timed.map(pair => pair.1)
}

// Whether each key lands in its own slot, when they arrive in this order.
pub fn rebuilds(layout: Layout, order: [Size]) -> Bool {
  proved require has_each_key_once(layout.slots), lists_each_key(layout, order)
  claim result == (rebuilt(layout, order) == layout.slots)

  // A key's path can be as long as the table, and bytes are quick to scan.
  var taken: List<u8> = layout.slots.map(slot => u8(slot is :tombstone))
  for done, at in order {
    invariant every slot in 0..taken.size {
      (taken[slot] != 0) == (layout.slots[slot] is :tombstone or order[..done].has(slot))
    }

    invariant every slot in 0..taken.size {
      rebuilt(layout, order[..done])[slot]
        == if taken[slot] != 0 { layout.slots[slot] } else { :empty }
    }

    home = layout.homes[at]
    gap = if taken[home..].find(0) is some(steps) { some(home + steps) } else { taken.find(0) }
    prove (gap == at) == is_first_gap(rebuilt(layout, order[..done]), home, at)
    proof next_key_lands(layout, order, done)
    if gap != at { return false }
    taken[at] = 1
  }

  true
}

// If the slots after `last` are filled in up to `at`, and `at` is still empty, its key lands there.
proof fn lands_in_its_slot(layout: Layout, slots: [Slot], last: Int, at: Int) {
  require slots.size == layout.slots.size, 0 <= last < slots.size, 0 <= at < slots.size
  require not is_passed_over(layout, last), slots[at] is :empty
  require every slot in 0..slots.size {
    if layout.slots[slot] is :empty { not is_passed_over(layout, slot) }
  }

  require every slot in 0..slots.size {
    if (slot != last and is_on_the_way(last, slot, at)) or (last == at and slot != at) {
      slots[slot] == layout.slots[slot]
    }
  }

  claim first_empty(slots, layout.homes[at], slots.size) == at

  // The key's path doesn't cross `last`, so all of it lies in the part that's filled in.
  prove not is_on_the_way(layout.homes[at], last, at)

  probing_finds(slots, layout.homes[at], at, slots.size)
}

// Probing a slot at a time stops at the first gap.
proof fn probing_finds(slots: [Slot], home: Int, gap: Int, tries: Int) {
  require 0 <= home < slots.size, is_first_gap(slots, home, gap)
  require tries > if home <= gap { gap - home } else { gap + slots.size - home }
  claim first_empty(slots, home, tries) == gap

  if home != gap {
    probing_finds(slots, if home + 1 == slots.size { 0 } else { home + 1 }, gap, tries - 1)
  }
}

// Takes two passes, however long the keys' paths are.
fn passed_over(layout: Layout) -> List<Bool> {
  claim result.size == layout.slots.size
  claim every slot in 0..layout.slots.size { result[slot] == is_passed_over(layout, slot) }

  // A key that wrapped around passed over every slot from its home to the end.
  var wrapped_from = layout.size()
  for at, home in layout.homes {
    invariant every key in 0..at {
      if layout.homes[key] > key { wrapped_from <= layout.homes[key] }
    }

    invariant wrapped_from == layout.slots.size or any key in 0..at {
      layout.homes[key] > key and layout.homes[key] == wrapped_from
    }

    if home > at { wrapped_from = min(wrapped_from, home) }
  }

  // The keys further on passed over every slot from `passed_from` to here.
  var passed = List.filled(layout.size(), false), passed_from = layout.size()
  for at, home in reverse layout.homes {
    invariant every key in at..passed.size {
      passed_from <= if layout.homes[key] > key { 0 } else { layout.homes[key] }
    }

    invariant passed_from == passed.size or any key in at..passed.size {
      passed_from == if layout.homes[key] > key { 0 } else { layout.homes[key] }
    }

    passed[at] = at >= wrapped_from or at >= passed_from
    passed_from = min(passed_from, if home > at { 0 } else { home })
  }

  passed
}

// What holds of every order that rebuilds a dump, and not just of the one that's offered.
part of order

// Whether a table could still become the dump, since inserting only fills empty slots.
spec fn is_start_of(partial: [Slot], dump: [Slot]) -> Bool {
  partial.size == dump.size and every at in 0..dump.size {
    partial[at] == dump[at] or (partial[at] is :empty and dump[at] is :key(_))
  }
}

// Whether none of the keys that have arrived so far went past this slot.
spec fn is_never_passed(layout: Layout, partial: [Slot], slot: Int) -> Bool {
  partial.size == layout.slots.size and every at in 0..partial.size {
    if partial[at] is :key(_) { not is_on_the_way(layout.homes[at], slot, at) }
  }
}

// Inserting never cuts a key off.
pub proof fn ordered_is_sound(layout: Layout) {
  require has_each_key_once(layout.slots), has_an_order(layout)
  claim is_sound(layout)

  prove every order: List<Size> {
    if rebuilt(layout, order) == layout.slots { is_sound(layout) }
  } by {
    needs_no_cycle(layout, order)
  }
}

// A key arrives after every key that it went past.
pub proof fn passed_comes_first(layout: Layout, passed: Size, passer: Size) {
  require has_each_key_once(layout.slots), passed < layout.slots.size, passer < layout.slots.size
  require layout.slots[passed] is :key(_), is_on_the_way(layout.homes[passer], passed, passer)
  claim must_come_before(layout, passed, passer)

  prove every order: List<Size> {
    if rebuilt(layout, order) == layout.slots { comes_before(order, passed, passer) }
  } by {
    passed_came_first(layout, order, passed, passer)
  }
}

// The same holds at each point on the way to the dump.
proof fn passed_came_first(layout: Layout, order: [Size], passed: Size, passer: Size) {
  require has_each_key_once(layout.slots), passed < layout.slots.size, passer < layout.slots.size
  require layout.slots[passed] is :key(_), is_on_the_way(layout.homes[passer], passed, passer)
  require is_start_of(rebuilt(layout, order), layout.slots)
  claim order.has(passed) == (rebuilt(layout, order)[passed] is :key(_))
  claim order.has(passer) == (rebuilt(layout, order)[passer] is :key(_))
  claim if order.has(passer) { comes_before(order, passed, passer) }

  if order.size > 0 {
    last_insertion(layout, order)
    passed_came_first(layout, order[..order.size - 1], passed, passer)
  }
}

// No key goes past a slot that stays empty, or past the one that's filled last.
proof fn needs_no_cycle(layout: Layout, order: [Size]) {
  require has_each_key_once(layout.slots), is_start_of(rebuilt(layout, order), layout.slots)
  claim every slot in 0..layout.slots.size {
    if rebuilt(layout, order)[slot] is :empty {
      is_never_passed(layout, rebuilt(layout, order), slot)
    }
  }

  claim any slot in 0..layout.slots.size { is_never_passed(layout, rebuilt(layout, order), slot) }

  if order.last() is some(last) {
    last_insertion(layout, order)
    needs_no_cycle(layout, order[..order.size - 1])
  }
}

// On the way to the dump, an insertion either puts a key in its own slot, or changes nothing.
proof fn last_insertion(layout: Layout, order: [Size]) {
  require has_each_key_once(layout.slots), is_start_of(rebuilt(layout, order), layout.slots)
  require order.size > 0

  spec last = order[order.size - 1]
  spec before = rebuilt(layout, order[..order.size - 1])
  claim is_start_of(before, layout.slots)
  claim if last < before.size and before[last] is :empty and layout.slots[last] is :key(_) {
    is_first_gap(before, layout.homes[last], last)
      and rebuilt(layout, order) == before.with_item_at(last, layout.slots[last])
  } else {
    rebuilt(layout, order) == before
  }

  if last < before.size { probing_stops(before, layout.homes[last], before.size) }
}

// Probing only stops at the first gap, and only gives up if none of the slots that it tries is
// empty.
proof fn probing_stops(slots: [Slot], home: Int, tries: Int) {
  require 0 <= home < slots.size, tries <= slots.size
  claim match first_empty(slots, home, tries) {
    some(gap) => is_first_gap(slots, home, gap)
    none => every at in 0..slots.size {
      if (if home <= at { at - home } else { at + slots.size - home }) < tries {
        slots[at] is not :empty
      }
    }
  }

  if tries > 0 {
    probing_stops(slots, if home + 1 == slots.size { 0 } else { home + 1 }, tries - 1)
  }
}

// A key whose slot is the first gap on its way lands there. Otherwise it takes some other slot, and
// the table can no longer become the dump.
proof fn next_key_lands(layout: Layout, order: [Size], done: Int) {
  require has_each_key_once(layout.slots), lists_each_key(layout, order), 0 <= done < order.size
  require rebuilt(layout, order[..done])[order[done]] is :empty

  spec at = order[done]
  spec before = rebuilt(layout, order[..done])
  claim if is_first_gap(before, layout.homes[at], at) {
    rebuilt(layout, order[..done + 1]) == before.with_item_at(at, layout.slots[at])
  } else {
    rebuilt(layout, order) != layout.slots
  }

  if rebuilt(layout, order) == layout.slots {
    every_step_is_a_start(layout, order, done + 1)
    last_insertion(layout, order[..done + 1])
  }
}

// If an order leads toward the dump, so does each of its prefixes.
proof fn every_step_is_a_start(layout: Layout, order: [Size], done: Int) {
  require has_each_key_once(layout.slots), is_start_of(rebuilt(layout, order), layout.slots)
  require 0 <= done <= order.size
  claim is_start_of(rebuilt(layout, order[..done]), layout.slots)

  if done < order.size {
    // Undoing the last insertion leaves a table that could still become the dump.
    last_insertion(layout, order)
    every_step_is_a_start(layout, order[..order.size - 1], done)
  }
}

// The operations have only one order.
pub proof fn operations_order_is_unique(layout: Layout, exercise: Exercise, order: [Size]) {
  require is_operations_order(layout, exercise, order)
  claim every other: List<Size> {
    if is_operations_order(layout, exercise, other) { other == order }
  }

  prove every other: List<Size> {
    if is_operations_order(layout, exercise, other) { other == order }
  } by {
    same_members_sorted(
      other,
      order,
      (a, b) => time_added(layout, exercise, a) < time_added(layout, exercise, b),
    )
  }
}

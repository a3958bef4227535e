// Derives which keys must have arrived before which.
//
// A key arrived after every key that it passed over. That can be a quadratic number of pairs, but
// most follow from others, and at most one for each key is left.
import ./layout { Layout, is_on_the_way }
import ./order { is_passed_over, must_come_before, passed_comes_first }
import ./reach { has_each_key_once }
import ./slots { distance, forward }

// The key in `slot` arrived after those in the `earlier` slots.
pub data Wait { slot: Size, earlier: List<Size> }

pub spec fn are_forced(layout: Layout, listed: [Wait]) -> Bool {
  every wait in listed {
    every earlier in wait.earlier { must_come_before(layout, earlier, wait.slot) }
  }
}

// Lists the pairs that don't follow from others. `order` has to come from `insertion_order`.
pub fn waits(layout: Layout, order: [Size]) -> List<Wait> {
  proved require has_each_key_once(layout.slots)
  proved require every at in order { at < layout.slots.size and layout.slots[at] is :key(_) }
  claim are_forced(layout, result)
  claim every wait in result {
    wait.slot < layout.slots.size and every earlier in wait.earlier {
      is_on_the_way(layout.homes[wait.slot], earlier, wait.slot)
    }
  }

  // `unclaimed` has the keys so far that no later key has passed over, in the table's order.
  var found = List<Wait>(), unclaimed = List<Size>()
  for slot in order {
    var earlier = List<Size>()
    while unclaimed.last() is some(nearest) and passes(layout, slot, nearest) {
      proof passed_comes_first(layout, nearest, slot)
      earlier.push(nearest)
      _ = unclaimed.pop()
    }

    unclaimed.push(slot)
    if not earlier.is_empty() { found.push(Wait { slot, earlier: earlier.reversed() }) }
  }

  found
}

// Whether each of these slots has a key that the next went past, and the first went past the last.
pub spec fn is_cycle(layout: Layout, ring: [Size]) -> Bool {
  ring.size >= 2
    and (every at in ring { at < layout.slots.size and layout.slots[at] is :key(_) })
    and (every next in 1..ring.size { went_past(layout, ring[next], ring[next - 1]) })
    and went_past(layout, ring[0], ring[ring.size - 1])
}

spec fn went_past(layout: Layout, at: Int, slot: Int) -> Bool {
  0 <= at < layout.slots.size and is_on_the_way(layout.homes[at], slot, at)
}

// Returns the slots of keys that each had to arrive before the next, and the last before the
// first.
pub fn cycle(layout: Layout) -> List<Size> {
  proved require every slot in 0..layout.slots.size { is_passed_over(layout, slot) }
  claim is_cycle(layout, result)

  var chain = List<Size>(), is_in_chain = List.filled(layout.size(), false)

  // The second lap of the table falls into step with the first, so this takes linear time.
  var at = next_to_pass(layout, 0)
  while not is_in_chain[at] {
    invariant every next in 1..chain.size { went_past(layout, chain[next], chain[next - 1]) }
    invariant if chain.last() is some(link) { went_past(layout, at, link) }

    is_in_chain[at] = true
    chain.push(at)
    at = next_to_pass(layout, at)
  }

  chain.split_off(chain.find(at) else panic("the slot is marked as in the chain"))
}

// The nearest key that passed over the slot.
fn next_to_pass(layout: Layout, slot: Size) -> Size {
  proved require slot < layout.slots.size, is_passed_over(layout, slot)
  claim went_past(layout, result, slot)
  claim never panics

  for step in 1..layout.size() {
    invariant every other in 0..layout.slots.size {
      if distance(slot, other, layout.size()) < step { not went_past(layout, other, slot) }
    }

    at = forward(slot, step, layout.size())
    if passes(layout, at, slot) { return at }
  }

  panic("every slot was passed over")
}

// Whether the key in `at` went past `slot`.
fn passes(layout: Layout, at: Size, slot: Size) -> Bool {
  home = layout.homes[at]
  distance(home, slot, layout.size()) < distance(home, at, layout.size())
}

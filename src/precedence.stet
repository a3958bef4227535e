// Derives which keys must have arrived before which.
//
// A key arrived after every key that it passed over. That can be a quadratic number of pairs, but
// most follow from others, and at most one for each key is left.
import ./layout { Layout, is_on_the_way }
import ./order { must_come_before, passed_comes_first }
import ./reach { has_each_key_once }
import ./slots { distance, forward }

// The key in `slot` arrived after those in the `earlier` slots.
pub data Wait { slot: Size, earlier: List<Size> }

pub spec fn are_forced(layout: Layout, listed: [Wait]) -> Bool {
  every wait in listed {
    every earlier in wait.earlier { must_come_before(layout, earlier, wait.slot) }
  }
}

// Lists the pairs that don't follow from others. `order` has to come from `insertion_order`.
pub fn waits(layout: Layout, order: [Size]) -> List<Wait> {
  proved require has_each_key_once(layout.slots)
  proved require every at in order { at < layout.slots.size and layout.slots[at] is :key(_) }
  claim are_forced(layout, result)
  claim every wait in result {
    wait.slot < layout.slots.size and every earlier in wait.earlier {
      is_on_the_way(layout.homes[wait.slot], earlier, wait.slot)
    }
  }

  // `unclaimed` has the keys so far that no later key has passed over, in the table's order.
  var found = List<Wait>(), unclaimed = List<Size>()
  for slot in order {
    var earlier = List<Size>()
    while unclaimed.last() is some(nearest) and passes(layout, slot, nearest) {
      proof passed_comes_first(layout, nearest, slot)
      earlier.push(nearest)
      _ = unclaimed.pop()
    }

    unclaimed.push(slot)
    if not earlier.is_empty() { found.push(Wait { slot, earlier: earlier.reversed() }) }
  }

  found
}

// Returns the slots of keys that each had to arrive before the next, and the last before the
// first. Every slot has to have been passed over.
pub fn cycle(layout: Layout) -> List<Size> {
  var chain = List<Size>(), is_in_chain = List.filled(layout.size(), false)

  // The second lap of the table falls into step with the first, so this takes linear time.
  var at = next_to_pass(layout, 0)
  while not is_in_chain[at] {
    is_in_chain[at] = true
    chain.push(at)
    at = next_to_pass(layout, at)
  }

  chain.split_off(chain.find(at) else panic("the slot is marked as in the chain"))
}

// The nearest key that passed over the slot.
fn next_to_pass(layout: Layout, slot: Size) -> Size {
  for step in 1..layout.size() {
    at = forward(slot, step, layout.size())
    if passes(layout, at, slot) { return at }
  }

  panic("every slot was passed over")
}

// Whether the key in `at` went past `slot`.
fn passes(layout: Layout, at: Size, slot: Size) -> Bool {
  home = layout.homes[at]
  distance(home, slot, layout.size()) < distance(home, at, layout.size())
}

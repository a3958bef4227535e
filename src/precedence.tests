import random
import ./helpers { all_orders, each_layout, layout_of, rebuild, slots_of }
import ./slots { Slot }
import ./order { insertion_order }

// Each pair is an earlier key and a later one.
fn pairs_in(layout: Layout) -> List<(Int, Int)> {
  order = insertion_order(layout) else panic("the layout has an order")
  waits(layout, order).flat_map(wait => {
    wait.earlier.map(earlier => (layout.key_at(earlier), layout.key_at(wait.slot)))
  })
}

fn implies(pairs: [(Int, Int)], first: Int, second: Int) -> Bool {
  pairs.any(pair => pair.0 == first and (pair.1 == second or implies(pairs, pair.1, second)))
}

fn comes_before(keys: [Int], first: Int, second: Int) -> Bool {
  keys.find(first) is some(at) and keys[at + 1..].has(second)
}

test "a pair that follows from others is left out" {
  expect pairs_in(layout_of(slots_of("0 1 7 14 - X 5"))) == [(0, 7), (1, 7), (7, 14)]
}

test "the pairs imply exactly what holds in every order, and none is spare" {
  each_layout(each(1..=4), layout => {
    orders = all_orders(layout.slots)
    keys = orders.first() else return
    pairs = pairs_in(layout)
    for first in keys {
      for second in keys {
        expect implies(pairs, first, second)
          == orders.all(order => comes_before(order, first, second))
      }
    }

    for pair in pairs {
      expect not implies(pairs.filter(other => other != pair), pair.0, pair.1)
    }
  })
}

// This reaches tables that are too large to try every order of.
test "any order that respects the pairs rebuilds the dump" (keys: Set<u8>, spare: u8, seed: u64) {
  blank = List.filled(max(keys.size + Int(spare) % 3, 1), Slot.empty)
  dump = rebuild(blank, keys.map(key => Int(key)))
  pairs = pairs_in(layout_of(dump))
  var rng = random.new(seed), left = keys.map(key => Int(key)), arrived = List<Int>()
  while not left.is_empty() {
    ready = left.filter(key => pairs.all(pair => pair.1 != key or arrived.has(pair.0)))
    next = rng.choice(ready) else panic("the pairs have no cycle")
    left.retain(key => key != next)
    arrived.push(next)
  }

  expect rebuild(blank, arrived) == dump
}

test "a table with no order and no empty slot has a cycle of keys that passed each other" {
  each_layout(each(2..=5), layout => {
    if layout.slots.has(:empty) or insertion_order(layout) is not none { return }
    ring = cycle(layout)
    expect ring.size >= 2 and Set.of(ring).size == ring.size
    for index, earlier in ring {
      later = ring[(index + 1) % ring.size]
      var at = layout.key_at(later) % layout.size()
      while at != earlier and at != later { at = (at + 1) % layout.size() }
      expect at == earlier
    }
  })
}

import ./helpers { all_orders, each_layout, keys_of, layout_of, permutations, rebuild, slots_of }

fn keys_in_order(layout: Layout) -> List<Int>? {
  insertion_order(layout).map(order => order.map(at => layout.key_at(at)))
}

fn order_of(text: Str) -> List<Int>? { keys_in_order(layout_of(slots_of(text))) }

test "a key that wrapped around comes after those at the end" {
  expect order_of("9 5 - - 4") == [4, 9, 5]
}

test "a full table can have an order" { expect order_of("5 3 2") == [2, 5, 3] }

test "a table with no keys has the empty order" { expect order_of(each("- -", "X X")) == [] }

test "a key that's cut off, or keys that wait for each other, leave no order" {
  expect order_of(each("- 3 -", "1 0")) is none
}

test "every small layout gets an order that rebuilds it, if trying them all finds one" {
  each_layout(each(1..=4), layout => {
    orders = all_orders(layout.slots)
    if keys_in_order(layout) is some(keys) {
      expect orders.has(keys)
    } else {
      expect orders.is_empty()
    }
  })
}

test "a table that insertions built gets an order that rebuilds it" (keys: Set<u8>, spare: u8) {
  blank = List.filled(max(keys.size + Int(spare) % 3, 1), Slot.empty)
  slots = rebuild(blank, keys.map(key => Int(key)))
  expect keys_in_order(layout_of(slots)) is some(order) and rebuild(blank, order) == slots
}

test "an order is said to rebuild a small layout just when inserting its keys does" {
  each_layout(each(1..=4), layout => {
    for keys in permutations(keys_of(layout.slots)) {
      order: List<Size> = keys.filter_map(key => layout.slots.find(:key(key)))
      expect rebuilds(layout, order) == (rebuild(layout.slots, keys) == layout.slots)
    }
  })
}

import ./helpers { each_table, layout_of, slots_of }

fn lost_in(text: Str) -> List<Unreachable> { unreachable_keys(layout_of(slots_of(text))) }

test "a key is shown with the first empty slot after its home" {
  expect lost_in("5 - - 10 -") == [Unreachable { key: 10, slot: 3, home: 0, gap: 1 }]
}

test "a search wraps around, and goes past tombstones" {
  expect lost_in("X 8 - 3 X").is_empty()
  expect lost_in("- 8 - 3 X") == [Unreachable { key: 8, slot: 1, home: 3, gap: 0 }]
}

test "nothing is cut off in a full table" { expect lost_in("1 2 0").is_empty() }

test "a key is reachable if one of its copies is" {
  expect lost_in("4 - 4 -").is_empty()
  expect lost_in("- 4 4 -").map(lost => lost.slot) == [1, 2]
}

test "each key that's stored twice is listed with its slots" {
  expect duplicates(slots_of("7 -3 7 X X 1 -3 7 - -"))
    == [Duplicate { key: -3, slots: [1, 6] }, Duplicate { key: 7, slots: [0, 2, 7] }]
}

test "every small table's duplicates are the keys that several slots have" {
  each_table(each(1..=5), [:empty, :tombstone, :key(-1), :key(0), :key(7)], slots => {
    everywhere = List<Size>.filled_by(slots.size, at => at)
    places = [-1, 0, 7].map(key => Duplicate {
      key,
      slots: everywhere.filter(at => slots[at] == :key(key)),
    })

    expect duplicates(slots) == places.filter(copies => copies.slots.size > 1)
  })
}

// The textbook search. Returns the empty slot where it gives up, or none if it finds the key.
fn search_stops_at(slots: [Slot], key: Int) -> Int? {
  for step in 0..slots.size {
    at = (key + step) % slots.size
    if slots[at] == :key(key) { return none }
    if slots[at] == :empty { return at }
  }

  panic("the key is in the table")
}

test "every small table agrees with a textbook search for each key" {
  each_table(each(1..=5), [:empty, :tombstone, :key(0), :key(2), :key(4), :key(9)], slots => {
    var expected = List<Unreachable>()
    for slot, content in slots {
      if content is :key(key) and search_stops_at(slots, key) is some(gap) {
        expected.push(Unreachable { key, slot, home: key % slots.size, gap })
      }
    }

    expect unreachable_keys(layout_of(slots)) == expected
  })
}

// A dump, together with each key's home: the slot that the formula gives it.
import ./formula { Formula, NoHome }
import ./slots { Slot, Slots }

// A slot that has no key is its own home.
pub type Layout { pub readonly slots: List<Slot>, pub readonly homes: List<Size> }
  claim @slots.size > 0 and @homes.size == @slots.size
  claim every at in 0..@slots.size { @homes[at] < @slots.size }
  claim every at in 0..@slots.size { @slots[at] is :key(_) or @homes[at] == at }

pub data Homeless { key: Int, size: Int, reason: NoHome }

pub spec fn is_hashed_by(layout: Layout, formula: Formula) -> Bool {
  every at in 0..layout.slots.size {
    if layout.slots[at] is :key(key) {
      formula.home(key, layout.slots.size) returns home and home == layout.homes[at]
    }
  }
}

pub fn Layout.new(take slots: Slots, formula: Formula) -> Layout {
  claim if succeeds { result.slots == old slots }
  claim if succeeds { is_hashed_by(result, formula) }

  var homes = List<Size>()
  for at, slot in slots {
    homes.push(if slot is :key(key) { home_of(key, formula, slots.size) } else { at })
  }

  Layout { slots, homes }
}

pub fn home_of(key: Int, formula: Formula, size: Int) -> Int {
  formula.home(key, size) catch reason { fail Homeless { key, size, reason } }
}

pub fn Layout.size(self) -> Size { @slots.size }

pub fn Layout.key_at(self, at: Size) -> Int {
  :key(key) = @slots[at] else panic("the slot has a key")
  key
}

// Whether a search that goes from `home` to `end` looks at `slot` on the way, before `end`.
pub spec fn is_on_the_way(home: Int, slot: Int, end: Int) -> Bool {
  if home <= end { home <= slot < end } else { home <= slot or slot < end }
}

// Shared by the tests of several modules.
import ./dump { Markers }
import ./formula
import ./layout { Layout }
import ./slots { Slot, Slots }

pub fn slots_of(text: Str) -> Slots { dump.parse(text, Markers {}) }

// The tests hash by k mod m, unless they say otherwise.
pub fn layout_of(take slots: Slots) -> Layout { Layout.new(slots, formula.parse("k mod m")) }

// Calls `visit` with every table of this size whose slots come from `choices`.
pub fn each_table<E>(size: Size, choices: [Slot], visit: fn(Slots) fails E) {
  for code in 0..choices.size.pow(size) {
    visit(List.filled_by(size, at => choices[code / choices.size.pow(at) % choices.size]))
  }
}

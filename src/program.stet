// The ways in which a student's program might work.

// The correct ways to delete. They all keep the same keys, but not in the same slots.
pub table Style     | description: Str {
  reuses_tombstones | "tombstones that insertions reuse"
  keeps_tombstones  | "tombstones that are only reused when no slot is empty"
  shifts_back       | "deletions that shift later keys back"
}

// A mistake that overrides the style decides by itself what a deletion leaves behind.
pub table Deleting   | overrides_style: Bool | description: Str {
  clears_slot        | true                  | "deletion empties the slot, with no tombstone or shifting"
  does_nothing       | true                  | "deletion leaves the key in the table"
  shifts_all         | true                  | "deletion shifts every later key back, even out of its home"
  stops_shifting     | true                  | "deletion stops shifting at the first key that's at home"
  shifts_unwrapped   | true                  | "deletion's test for shifting a key forgets the wraparound"
  takes_home_slot    | false                 | "deletion removes whichever key is in the home slot"
  never_probes       | false                 | "deletion only looks in the home slot"
  stops_at_tombstone | false                 | "deletion gives up at a tombstone"
}

// Each part of a program has at most one mistake.
pub data Mistakes { deleting: Deleting? = none }

pub data Program { style: Style, mistakes: Mistakes = Mistakes {} }

pub fn Mistakes.descriptions(self) -> List<Str> {
  [@deleting?.description].filter_map(description => description)
}

// Every way to make this many mistakes.
pub fn combinations(count: Int) -> List<Mistakes> {
  var all = List<Mistakes>()
  for deleting in or_none(Deleting.all) { all.push(Mistakes { deleting }) }
  all.filter(mistakes => mistakes.descriptions().size == count)
}

fn or_none<T: Copy>(choices: [T]) -> List<T?> {
  var all: List<T?> = [none]
  for choice in choices { all.push(choice) }
  all
}

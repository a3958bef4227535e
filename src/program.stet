// The ways in which a student's program might work.

// What becomes of a deleted key's slot.
pub table Method    | description: Str {
  reuses_tombstones | "tombstones that insertions reuse"
  keeps_tombstones  | "tombstones that are only reused when no slot is empty"
  shifts_back       | "deletions that shift later keys back"
}

// No search needs a tombstone that comes just before an empty slot. A deletion can spare its own,
// and can then clear the row of them that led up to it.
pub table Tidying | suffix: Str {
  leaves_all      | ""
  spares_one      | ", and no new tombstone when the next slot is empty"
  clears_row      | ", and tombstones cleared back from an empty slot"
}

// The correct ways to delete. They all keep the same keys, but not in the same slots. Where several
// fit a dump equally well, the first is reported.
pub table Style     | method: Method     | tidying: Tidying {
  reuses_tombstones | :reuses_tombstones | :leaves_all
  keeps_tombstones  | :keeps_tombstones  | :leaves_all
  shifts_back       | :shifts_back       | :leaves_all
  reuses_and_spares | :reuses_tombstones | :spares_one
  keeps_and_spares  | :keeps_tombstones  | :spares_one
  reuses_and_clears | :reuses_tombstones | :clears_row
  keeps_and_clears  | :keeps_tombstones  | :clears_row
}

pub fn Style.description(self) -> Text { @method.description + @tidying.suffix }

// Whether the key that makes a table grow goes in before the growth or after it. Both are correct,
// and the first wins a tie.
pub type Timing = key_first | growth_first

pub table Hashing | description: Str {
  starts_late     | "probing starts one slot after the home"
  ignores_formula | "the hash is k mod m, and not the assigned formula"
  short_modulus   | "the hash is k mod (m - 1)"
  drops_sign      | "a negative key is hashed by its absolute value"
}

pub table Probing | description: Str {
  stops_at_end    | "probing gives up at the last slot, and doesn't wrap around"
  wraps_to_one    | "probing wraps around to slot 1, and skips slot 0"
  goes_backward   | "probing goes backward"
  steps_by_two    | "probing moves two slots at a time"
  adds_up_steps   | "probing adds the attempt's number to the last slot, and not to the home"
  squares_steps   | "probing is quadratic"
}

pub table Inserting     | description: Str {
  overwrites            | "insertion overwrites the key in the home slot"
  gives_up              | "insertion drops a key whose home slot is taken"
  never_compares        | "insertion never checks whether the key is already there"
  takes_first_tombstone | "insertion takes the first tombstone, without looking further for the key"
  never_reuses          | "insertion never reuses a tombstone, even when no slot is empty"
}

// What a deletion does with the slot where it found the key. To vacate it is to leave a tombstone,
// unless the style tidies that away.
pub type Removal = vacates | shifts | empties | leaves_key

// A mistake that has a removal overrides the style's. The others are in finding the key.
pub table Deleting   | removal: Removal? | description: Str {
  clears_slot        | :empties          | "deletion empties the slot, with no tombstone or shifting"
  does_nothing       | :leaves_key       | "deletion leaves the key in the table"
  shifts_all         | :shifts           | "deletion shifts every later key back, even out of its home"
  stops_shifting     | :shifts           | "deletion stops shifting at the first key that's at home"
  shifts_unwrapped   | :shifts           | "deletion's test for shifting a key forgets the wraparound"
  takes_home_slot    | none              | "deletion removes whichever key is in the home slot"
  never_probes       | none              | "deletion only looks in the home slot"
  stops_at_tombstone | none              | "deletion gives up at a tombstone"
}

pub table Growing   | description: Str {
  never_grows       | "the table never grows"
  grows_at_load     | "the table grows at the load, and not only above it"
  forgets_new_key   | "the load is checked without counting the new key"
  counts_tombstones | "tombstones count toward the load"
  copies_slots      | "growing copies each slot, and doesn't rehash"
  uses_old_size     | "growing rehashes with the old size"
  overwrites_homes  | "growing puts each key in its home, over any that's there"
  revives_deleted   | "growing brings deleted keys back"
}

// Each part of a program has at most one mistake.
pub data Mistakes {
  hashing: Hashing? = none,
  probing: Probing? = none,
  inserting: Inserting? = none,
  deleting: Deleting? = none,
  growing: Growing? = none,
}

pub data Program { style: Style, timing: Timing = :key_first, mistakes: Mistakes = Mistakes {} }

// Every program that makes just these mistakes, in the order that settles a tie. Timing only
// matters to a table that can grow.
pub fn programs_with(mistakes: Mistakes, can_grow: Bool) -> List<Program> {
  claim every program: Program {
    result.has(program)
      == (program.mistakes == mistakes and (can_grow or program.timing is :key_first))
  }

  timings = Timing.all.filter(timing => can_grow or timing is :key_first)
  Style.all.flat_map(style => timings.map(timing => Program { style, timing, mistakes }))
}

pub fn Program.removal(self) -> Removal {
  if @mistakes.deleting?.removal is some(mistaken) { return mistaken }
  if @style.method is :shifts_back { :shifts } else { :vacates }
}

// Whether its deletions shift keys back. Such a program leaves no tombstones.
pub fn Program.shifts(self) -> Bool { @removal() is :shifts }

// Whether an operation on one key can remove another, even when the table doesn't grow.
pub fn Program.removes_other_keys(self) -> Bool {
  @mistakes.inserting == :overwrites or @mistakes.deleting == :takes_home_slot
}

// The two methods with tombstones only differ in how they reuse them.
pub fn Program.style_description(self) -> Text {
  if @mistakes.inserting == :never_reuses and @style.method is not :shifts_back {
    "deletions that leave tombstones{@style.tidying.suffix}"
  } else {
    @style.description()
  }
}

pub fn Mistakes.descriptions(self) -> List<Str> {
  [
    @hashing?.description,
    @probing?.description,
    @inserting?.description,
    @deleting?.description,
    @growing?.description,
  ].filter_map(description => description)
}

// Every way to make this many mistakes.
pub fn combinations(count: Int, can_grow: Bool) -> List<Mistakes> {
  ways_to_grow = or_none(Growing.all).filter(growing => can_grow or growing is none)
  var all = List<Mistakes>()
  for hashing in or_none(Hashing.all) {
    for probing in or_none(Probing.all) {
      for inserting in or_none(Inserting.all) {
        for deleting in or_none(Deleting.all) {
          for growing in ways_to_grow {
            all.push(Mistakes { hashing, probing, inserting, deleting, growing })
          }
        }
      }
    }
  }

  all.filter(mistakes => mistakes.descriptions().size == count)
}

fn or_none<T: Copy>(choices: [T]) -> List<T?> {
  var all: List<T?> = [none]
  for choice in choices { all.push(choice) }
  all
}

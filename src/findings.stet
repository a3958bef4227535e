// Everything that's known about a dump, and the verdict that follows from it.
import ./comparison { Comparison, is_correct }
import ./diagnosis { Suspect }
import ./exercise { Exercise, has_just }
import ./layout { Layout, is_hashed_by }
import ./order { has_an_order, is_operations_order, lists_each_key, rebuilt }
import ./precedence { Wait, are_forced, is_cycle }
import ./reach { Duplicate, Unreachable, has_each_key_once, is_sound, lists_the_unreachable }
import ./replay { final_slots }

// How insertions could have built the table. The numbers are slots.
pub type Arrival =
  | ordered(order: List<Size>, waits: List<Wait>)
  | cycle(List<Size>)
  | broken  // A key is unreachable or is stored twice, which no insertion does.

pub type Findings {
  pub readonly layout: Layout,
  pub readonly exercise: Exercise?,
  pub readonly unreachable: List<Unreachable>,
  pub readonly duplicates: List<Duplicate>,
  pub readonly arrival: Arrival,
  pub readonly comparison: Comparison?,
  pub readonly suspects: List<Suspect>,  // The mistaken programs that reproduce the dump.
}
  claim if @exercise is some(performed) { is_hashed_by(@layout, performed.formula) }
  claim lists_the_unreachable(@layout, @unreachable)
  claim @duplicates.is_empty() == has_each_key_once(@layout.slots)
  claim if @arrival is :ordered(slots, waits) {
    rebuilt(@layout, slots) == @layout.slots and are_forced(@layout, waits)
  }

  claim if @arrival is :ordered(slots, _) { lists_each_key(@layout, slots) }
  claim if @arrival is :cycle(ring) { is_cycle(@layout, ring) }
  claim (@arrival is :broken) == not is_sound(@layout)

  // Inserting a key that's already there does nothing, so no order stores one twice.
  claim (@arrival is :ordered(_, _)) == (has_each_key_once(@layout.slots) and has_an_order(@layout))
  claim match @exercise {
    none => @comparison is none
    some(performed) =>
      @comparison is some(compared) and compared.is_true_of(@layout.slots, performed)
  }

  // A mistake is only named if its replay gives the dump, and no correct program's does.
  claim every suspect in @suspects {
    @exercise is some(performed)
      and final_slots(suspect.program, performed) returns slots
      and slots == @layout.slots
      and not is_correct(@layout.slots, performed)
  }

pub table Verdict | is_pass: Bool | summary: Str {
  sound           | true          | "every key can be found, and an insertion order explains the table"
  reused_slot     | true          | "every key can be found, and reusing a deleted key's slot explains the table"
  matches         | true          | "the table is what the operations should give"
  unreachable     | false         | "some keys can't be found"
  duplicates      | false         | "some keys are stored more than once"
  mismatch        | false         | "the table isn't what the operations should give"
}

// Why a verdict shows less than it seems to.
pub table Caveat | sentence: Str {
  may_be_sound   | "It has the right keys and finds them all, so the program may be sound but work another way."
  no_empty_slot  | "No slot is empty, so even a misplaced key is found. Give the operations with --ops to check the slots."
}

spec fn operations_order_rebuilds(layout: Layout, exercise: Exercise) -> Bool {
  any known: List<Size> {
    is_operations_order(layout, exercise, known) and rebuilt(layout, known) == layout.slots
  }
}

// Whether `offered` has the operations' order, and is otherwise the same as `by_slot`.
spec fn is_reordered(
  offered: Arrival,
  by_slot: Arrival,
  layout: Layout,
  exercise: Exercise,
) -> Bool {
  offered is :ordered(slots, waits)
    and by_slot is :ordered(_, usual_waits)
    and is_operations_order(layout, exercise, slots)
    and waits == usual_waits
}

pub fn Findings.new(take layout: Layout, take exercise: Exercise?) -> Findings {
  proved require if exercise is some(performed) { is_hashed_by(layout, performed.formula) }
  claim result.layout == old layout and result.exercise == old exercise

  // A table that passes and hasn't grown gets the operations' order, if that rebuilds it. Any other
  // gets just what it would without the operations.
  claim if is_sound(result.layout) {
    by_slot = arrival_of(result.layout)
    if result.exercise is some(performed)
        and is_correct(result.layout.slots, performed)
        and result.layout.slots.size == performed.schedule.sizes[0]
        and operations_order_rebuilds(result.layout, performed) {
      is_reordered(result.arrival, by_slot, result.layout, performed)
    } else {
      result.arrival == by_slot
    }
  }

  unreachable = reach.unreachable_keys(layout)
  duplicates = reach.duplicates(layout.slots)
  prove if has_each_key_once(layout.slots) and has_an_order(layout) { is_sound(layout) } by {
    order.ordered_is_sound(layout)
  }

  var arrival: Arrival = if unreachable.is_empty() and duplicates.is_empty() {
    arrival_of(layout)
  } else {
    :broken
  }

  var compared: Comparison? = none, suspects = List<Suspect>()
  if exercise is some(performed) {
    nearest = comparison.compare(layout.slots, performed)
    if not nearest.is_exact() { suspects = diagnosis.suspects(layout.slots, performed) }
    if nearest.is_exact() and not performed.has_grown_to(layout.size()) {
      prefer_as_added(edit arrival, layout, nearest.expected.added_by)
    }

    compared = nearest
  }

  Findings { layout, exercise, unreachable, duplicates, arrival, comparison: compared, suspects }
}

// With no key cut off, only a cycle can rule out every order.
fn arrival_of(layout: Layout) -> Arrival {
  proved require is_sound(layout)

  slots = order.insertion_order(layout) else return :cycle(precedence.cycle(layout))
  :ordered(slots, precedence.waits(layout, slots))
}

// The operations' order is the one that the student knows. But it doesn't rebuild the dump if a key
// took a deleted key's slot on an earlier key's way, and then the order by slot stays.
fn prefer_as_added(edit arrival: Arrival, layout: Layout, added_by: Map<Int, Size>) {
  proved require if arrival is :ordered(slots, _) {
    has_each_key_once(layout.slots) and lists_each_key(layout, slots)
  }

  claim every exercise: Exercise {
    if exercise.agrees_with(added_by) {
      if (old arrival) is :ordered(_, _) and operations_order_rebuilds(layout, exercise) {
        is_reordered(arrival, old arrival, layout, exercise)
      } else {
        arrival == old arrival
      }
    }
  }

  if edit arrival is :ordered(offered, _) {
    known = order.as_added(layout, offered, added_by)
    prove every exercise: Exercise {
      if exercise.agrees_with(added_by) {
        operations_order_rebuilds(layout, exercise) == (rebuilt(layout, known) == layout.slots)
      }
    } by {
      order.operations_order_is_unique(layout, exercise, known)
    }

    if order.rebuilds(layout, known) { offered = known }
  }
}

// The worst fault comes first.
pub fn Findings.verdict(self) -> Verdict {
  claim result.is_pass
    == if @exercise is some(performed) {
      is_correct(@layout.slots, performed)
    } else {
      is_sound(@layout)
    }

  claim if result.is_pass {
    is_sound(@layout) and @unreachable.is_empty() and @suspects.is_empty()
  }

  claim if result.is_pass and @exercise is some(performed) {
    has_just(@layout.slots, performed.kept_keys()) and @layout.slots.size == performed.right_size()
  }

  // A correct table has neither of the first two faults.
  prove if @exercise is some(performed) and is_correct(@layout.slots, performed) {
    is_sound(@layout) and has_just(@layout.slots, performed.kept_keys())
  } by {
    // This is where the proofs about the correct styles come in.
    if @exercise is some(given) { comparison.correct_is_sound(@layout, given) }
  }

  if not @unreachable.is_empty() { return :unreachable }
  if not @duplicates.is_empty() { return :duplicates }
  if @comparison is some(compared) {
    return if compared.is_exact() { :matches } else { :mismatch }
  }

  // A cycle is no fault. A correct program can put any key in any slot, if that slot has the only
  // tombstone and no slot is empty.
  if @arrival is :cycle(_) { :reused_slot } else { :sound }
}

pub fn Findings.caveat(self) -> Caveat? {
  claim (result == :may_be_sound)
    == (@exercise is some(performed)
      and not is_correct(@layout.slots, performed)
      and is_sound(@layout)
      and has_just(@layout.slots, performed.kept_keys()))

  claim (result == :no_empty_slot)
    == (@exercise is none and is_sound(@layout) and not @layout.slots.has(:empty))

  compared = @comparison else {
    return if @verdict().is_pass and not @layout.slots.has(:empty) { :no_empty_slot } else { none }
  }

  has_right_keys = compared.missing.is_empty() and compared.extra.is_empty()
  if @verdict() is :mismatch and has_right_keys { :may_be_sound } else { none }
}

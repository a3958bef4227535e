// Everything that's known about a dump, and the verdict that follows from it.
import ./comparison { Comparison }
import ./diagnosis { Suspect }
import ./layout { Layout }
import ./operations { Operation }
import ./order { rebuilt }
import ./precedence { Wait }
import ./reach { Duplicate, Unreachable }

// How insertions could have built the table. The numbers are slots.
pub type Arrival =
  | ordered(order: List<Size>, waits: List<Wait>)
  | cycle(List<Size>)
  | broken  // A key is unreachable or is stored twice, which no insertion does.

pub type Findings {
  pub readonly layout: Layout,
  pub readonly unreachable: List<Unreachable>,
  pub readonly duplicates: List<Duplicate>,
  pub readonly arrival: Arrival,
  pub readonly comparison: Comparison?,  // This is none if the operations weren't given.
  pub readonly suspects: List<Suspect>,  // The mistaken programs that reproduce the dump.
}
  claim if @arrival is :ordered(slots, _) { rebuilt(@layout, slots) == @layout.slots }

pub table Verdict | is_pass: Bool | summary: Str {
  sound           | true          | "every key can be found, and an insertion order explains the table"
  reused_slot     | true          | "every key can be found, and reusing a deleted key's slot explains the table"
  matches         | true          | "the table is what the operations should give"
  unreachable     | false         | "some keys can't be found"
  duplicates      | false         | "some keys are stored more than once"
  mismatch        | false         | "the table isn't what the operations should give"
}

pub fn Findings.new(take layout: Layout, operations: List<Operation>?) -> Findings {
  unreachable = reach.unreachable_keys(layout)
  duplicates = reach.duplicates(layout.slots)
  is_sound = unreachable.is_empty() and duplicates.is_empty()
  arrival = if is_sound { arrival_of(layout) } else { :broken }
  var compared: Comparison? = none, suspects = List<Suspect>()
  if operations is some(performed) {
    compared = comparison.compare(layout.slots, performed)
    suspects = diagnosis.suspects(layout.slots, performed)
  }

  Findings { layout, unreachable, duplicates, arrival, comparison: compared, suspects }
}

// With no key cut off, only a cycle can rule out every order.
fn arrival_of(layout: Layout) -> Arrival {
  slots = order.insertion_order(layout) else return :cycle(precedence.cycle(layout))
  :ordered(slots, precedence.waits(layout, slots))
}

// The worst fault comes first.
pub fn Findings.verdict(self) -> Verdict {
  if not @unreachable.is_empty() { return :unreachable }
  if not @duplicates.is_empty() { return :duplicates }
  if @comparison is some(compared) {
    return if compared.differences.is_empty() { :matches } else { :mismatch }
  }

  // A cycle is no fault. A correct program can put any key in any slot, if that slot has the only
  // tombstone and no slot is empty.
  if @arrival is :cycle(_) { :reused_slot } else { :sound }
}

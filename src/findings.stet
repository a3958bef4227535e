// Everything that's known about a dump, and the verdict that follows from it.
import ./layout { Layout }
import ./reach { Duplicate, Unreachable }

pub data Findings { layout: Layout, unreachable: List<Unreachable>, duplicates: List<Duplicate> }

pub table Verdict | is_pass: Bool | summary: Str {
  sound           | true          | "every key can be found"
  unreachable     | false         | "some keys can't be found"
  duplicates      | false         | "some keys are stored more than once"
}

pub fn Findings.new(take layout: Layout) -> Findings {
  Findings {
    unreachable: reach.unreachable_keys(layout),
    duplicates: reach.duplicates(layout.slots),
    layout,
  }
}

// The worst fault comes first.
pub fn Findings.verdict(self) -> Verdict {
  if not @unreachable.is_empty() { return :unreachable }
  if not @duplicates.is_empty() { return :duplicates }
  :sound
}

// Words the findings for a lab assistant. The verdict comes first, and the evidence follows.
import ./findings { Findings }
import ./reach { Duplicate, Unreachable }
import ./slots { Slot }

pub fn text(findings: Findings) -> Text {
  verdict = findings.verdict()
  var out = "{if verdict.is_pass { "PASS" } else { "FAIL" }}: {verdict.summary}.\n"
  add_counts(edit out, findings.layout.slots)
  add_unreachable(edit out, findings.unreachable)
  add_duplicates(edit out, findings.duplicates)
  out
}

fn add_counts(edit out: Text, slots: [Slot]) {
  keys = slots.count(slot => slot is :key(_)).with_noun("key", "keys")
  tombstones = slots.count(slot => slot is :tombstone).with_noun("tombstone", "tombstones")
  out.add("The table has {slots.size.with_noun("slot", "slots")}, with {keys} and {tombstones}.\n")
}

fn add_unreachable(edit out: Text, unreachable: [Unreachable]) {
  if unreachable.is_empty() { return }
  out.add("\nUnreachable keys\n")
  for lost in unreachable {
    out.add("  {lost.key} is in slot {lost.slot}, but a search from slot {lost.home}")
    out.add(" stops at empty slot {lost.gap}.\n")
  }
}

fn add_duplicates(edit out: Text, duplicates: [Duplicate]) {
  if duplicates.is_empty() { return }
  out.add("\nDuplicate keys\n")
  for duplicate in duplicates {
    out.add("  {duplicate.key} is in slots {listed(duplicate.slots)}.\n")
  }
}

// Writes numbers as in "1, 2 and 3".
fn listed(numbers: [Int]) -> Text {
  var out = ""
  for at, number in numbers {
    if at > 0 {
      out.add(if at == numbers.size - 1 { " and " } else { ", " })
    }

    out.add_int(number)
  }

  out
}

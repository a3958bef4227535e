// Words the findings for a lab assistant. The verdict comes first, and the evidence follows.
import ./comparison { Comparison, Difference }
import ./findings { Arrival, Findings }
import ./layout { Layout }
import ./precedence { Wait }
import ./program { Style }
import ./reach { Duplicate, Unreachable }
import ./slots { Slot }

pub fn text(findings: Findings) -> Text {
  verdict = findings.verdict()
  var out = "{if verdict.is_pass { "PASS" } else { "FAIL" }}: {verdict.summary}.\n"
  add_counts(edit out, findings.layout.slots)
  if findings.caveat() is some(caveat) { out.add("{caveat.sentence}\n") }
  if not verdict.is_pass { add_mistakes(edit out, findings) }
  add_unreachable(edit out, findings.unreachable)
  add_duplicates(edit out, findings.duplicates)
  if findings.comparison is some(compared) { add_comparison(edit out, compared) }
  has_grown = findings.exercise is some(given) and given.has_grown_to(findings.layout.size())
  add_arrival(edit out, findings.layout, findings.arrival, has_grown)
  out
}

fn add_counts(edit out: Text, slots: [Slot]) {
  keys = slots.count(slot => slot is :key(_)).with_noun("key", "keys")
  tombstones = slots.count(slot => slot is :tombstone).with_noun("tombstone", "tombstones")
  out.add("The table has {slots.size.with_noun("slot", "slots")}, with {keys} and {tombstones}.\n")
}

fn add_mistakes(edit out: Text, findings: Findings) {
  out.add("\nMistakes that reproduce the dump\n")
  if findings.comparison is none {
    out.add("  Give the operations with --ops to have the common ones replayed.\n")
  } else if findings.suspects.is_empty() {
    out.add("  None of the common ones does.\n")
  }

  for suspect in findings.suspects {
    out.add("  - {suspect.program.mistakes.descriptions().join(", and ")}\n")
    if suspect.style_matters {
      out.add("    Replayed with {suspect.program.style_description()}.\n")
    }

    step = suspect.first_wrong
    out.add("    It first goes wrong at '{step.action.name} {step.key}', on line {step.line}.\n")
  }
}

fn add_unreachable(edit out: Text, unreachable: [Unreachable]) {
  if unreachable.is_empty() { return }
  out.add("\nUnreachable keys\n")
  for lost in unreachable {
    out.add("  {lost.key} is in slot {lost.slot}, but a search from slot {lost.home}")
    out.add(" stops at empty slot {lost.gap}.\n")
  }
}

fn add_duplicates(edit out: Text, duplicates: [Duplicate]) {
  if duplicates.is_empty() { return }
  out.add("\nDuplicate keys\n")
  for duplicate in duplicates {
    out.add("  {duplicate.key} is in slots {listed(duplicate.slots)}.\n")
  }
}

fn add_comparison(edit out: Text, compared: Comparison) {
  out.add("\nOperations\n")
  for growth in compared.expected.growths {
    slots = growth.size.with_noun("slot", "slots")
    cause = growth.cause
    out.add("  Line {cause.line} grows the table to {slots}, at 'insert {cause.key}'.\n")
  }

  for operation in compared.expected.refused {
    out.add("  Line {operation.line} can't insert {operation.key}, since the table is full.\n")
  }

  if not compared.missing.is_empty() { out.add("  Should be there: {listed(compared.missing)}.\n") }
  if not compared.extra.is_empty() { out.add("  Shouldn't be there: {listed(compared.extra)}.\n") }
  match compared.nearest {
    :table(style, differences) => add_differences(edit out, style, differences)
    :other_size(size) => out.add("  A correct table has {size.with_noun("slot", "slots")}.\n")
  }
}

fn add_differences(edit out: Text, nearest: Style?, differences: [Difference]) {
  style = if nearest is some(used) { ", with {used.description()}" } else { "" }
  if differences.is_empty() {
    out.add("  This is exactly the correct table{style}.\n")
    return
  }

  out.add("  Against the nearest correct table{style}:\n")
  for each in differences {
    out.add(
      "    slot {each.slot} has {content(each.dumped)} in place of {content(each.expected)}\n"
    )
  }
}

fn content(slot: Slot) -> Text {
  match slot {
    :empty => "nothing"
    :tombstone => "a tombstone"
    :key(key) => "{key}"
  }
}

fn add_arrival(edit out: Text, layout: Layout, arrival: Arrival, has_grown: Bool) {
  out.add("\nInsertion order\n")
  match arrival {
    :ordered(order, waits) => {
      add_order(edit out, layout, order, has_grown)
      add_waits(edit out, layout, waits, has_grown)
    }
    :cycle(ring) => {
      out.add("  There's none, since these keys would each have to arrive before the next:\n  ")
      for at in ring { out.add("{layout.key_at(at)}, ") }
      out.add("and then {layout.key_at(ring[0])} again.\n")
    }
    :broken => out.add("  There's none, since inserting never cuts a key off or stores it twice.\n")
  }
}

fn add_order(edit out: Text, layout: Layout, order: [Size], has_grown: Bool) {
  if order.is_empty() {
    out.add("  There are no keys to insert.\n")
    return
  }

  tombstones = List.filled_by(layout.size(), at => at).filter(at => layout.slots[at] is :tombstone)
  if not tombstones.is_empty() {
    noun = if tombstones.size == 1 { "slot" } else { "slots" }
    out.add("  With {noun} {listed(tombstones)} already taken, and deleted from afterward:\n")
  }

  out.add("  insert")
  for at in order { out.add(" {layout.key_at(at)}") }
  out.add("\n")
  if has_grown {
    slots = layout.size().with_noun("slot", "slots")
    out.add("  That's for a table that starts with {slots} and doesn't grow.\n")
  }
}

fn add_waits(edit out: Text, layout: Layout, waits: [Wait], has_grown: Bool) {
  if waits.is_empty() { return }
  out.add("\nWhat had to come first, unless a deleted key's slot was reused")
  out.add(if has_grown { " or the table grew\n" } else { "\n" })
  for wait in waits {
    earlier = wait.earlier.map(at => layout.key_at(at))
    out.add("  {listed(earlier)} before {layout.key_at(wait.slot)}\n")
  }
}

// Writes numbers as in "1, 2 and 3".
fn listed(numbers: [Int]) -> Text {
  var out = ""
  for at, number in numbers {
    if at > 0 {
      out.add(if at == numbers.size - 1 { " and " } else { ", " })
    }

    out.add_int(number)
  }

  out
}

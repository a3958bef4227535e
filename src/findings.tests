import ./helpers { SmallSize, Step, each_layout, fixed_exercise, layout_of, text_of }
import ./program { Program, Style }
import ./replay { final_slots }

fn passes(layout: Layout, exercise: Exercise?) -> Bool {
  Findings.new(layout, exercise).verdict().is_pass
}

test "a correct table passes, with its operations or without them" (
  style: Style,
  steps: List<Step>,
  size: SmallSize,
) {
  exercise = fixed_exercise(text_of(steps), size)
  layout = layout_of(final_slots(Program { style }, exercise))
  expect passes(layout, exercise) and passes(layout, none)
}

// Fills the table with stand-ins, and then deletes each one and inserts the key that takes its
// slot.
fn history_of(layout: Layout) -> Exercise {
  stand_ins = List.filled_by(layout.size(), at => at - layout.size())
  var lines = stand_ins.map(key => "insert {key}")
  for at, slot in layout.slots {
    if slot is :key(key) { lines.push("delete {stand_ins[at]};insert {key}") }
  }

  lines.append(stand_ins.map(key => "delete {key}"))
  fixed_exercise(lines.join(";"), layout.size())
}

test "a correct program can leave any table that has no empty slot, so each one passes" {
  each_layout(each(1..=4), layout => {
    if layout.slots.has(:empty) { return }
    correct = Program { style: :reuses_tombstones }
    expect final_slots(correct, history_of(layout)) == layout.slots
    expect passes(layout, none)
  })
}

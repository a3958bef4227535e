// Finds the mistakes that reproduce a dump, by replaying the operations with each of them.
import parallel
import ./clues { Clues, clues_from }
import ./exercise { Exercise }
import ./operations { Operation }
import ./program { Mistakes, Program, programs_with }
import ./replay { final_slots, first_difference }
import ./shortcuts { find_misfit }
import ./slots { Slot }

pub data Suspect { program: Program, style_matters: Bool, first_wrong: Operation }

pub fn reproduces(program: Program, dump: [Slot], exercise: Exercise) -> Bool {
  slots = final_slots(program, exercise) catch _ { return false }
  slots == dump
}

// Returns a suspect for each mistake that gives the dump, unless a correct program gives it too.
// Pairs are only tried if no single mistake will do, so both mistakes in a pair are needed.
pub fn suspects(dump: [Slot], exercise: Exercise) -> List<Suspect> {
  claim every suspect in result { reproduces(suspect.program, dump, exercise) }

  clues = clues_from(dump, exercise.operations)
  if find_program(Mistakes {}, dump, exercise, clues) is not none { return [] }
  can_grow = exercise.schedule.can_grow()
  single = find_suspects(program.combinations(1, can_grow), dump, exercise, clues)
  if not single.is_empty() { return single }
  find_suspects(program.combinations(2, can_grow), dump, exercise, clues)
}

fn find_suspects(
  candidates: [Mistakes],
  dump: [Slot],
  exercise: Exercise,
  clues: Clues,
) -> List<Suspect> {
  claim every suspect in result { reproduces(suspect.program, dump, exercise) }

  found = parallel.map(candidates, mistakes => find_suspect(mistakes, dump, exercise, clues))
  found.filter_map(suspect => suspect)
}

fn find_suspect(mistakes: Mistakes, dump: [Slot], exercise: Exercise, clues: Clues) -> Suspect? {
  claim if result is some(suspect) { reproduces(suspect.program, dump, exercise) }

  found = try find_program(mistakes, dump, exercise, clues)
  Suspect {
    program: found,
    style_matters: style_matters(mistakes, exercise),
    first_wrong: first_wrong_step(found, exercise),
  }
}

// The student's style and timing aren't known, so this tries each that could make a difference.
fn find_program(mistakes: Mistakes, dump: [Slot], exercise: Exercise, clues: Clues) -> Program? {
  claim if result is some(found) {
    found.mistakes == mistakes and reproduces(found, dump, exercise)
  }

  candidates = programs_with(mistakes, exercise.schedule.can_grow())
  for candidate in candidates {
    if candidate.style != candidates[0].style and not style_matters(mistakes, exercise) { break }
    if find_misfit(candidate, exercise, dump, clues) is not none { continue }
    if reproduces(candidate, dump, exercise) { return candidate }
  }

  none
}

fn style_matters(mistakes: Mistakes, exercise: Exercise) -> Bool {
  mistakes.deleting?.removal is none and exercise.has_deletion()
}

// Returns the operation at which a suspect parts from the correct program that it follows longest.
fn first_wrong_step(suspect: Program, exercise: Exercise) -> Operation {
  var latest = 0
  for correct in programs_with(Mistakes {}, exercise.schedule.can_grow()) {
    parting = first_difference(suspect, correct, exercise) catch _ {
      panic("both programs run to the end")
    }

    index = parting else panic("no correct program ends with a suspect's table")
    latest = max(latest, index)
  }

  exercise.operations[latest]
}

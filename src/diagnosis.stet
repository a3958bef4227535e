// Finds the mistakes that reproduce a dump, by replaying the operations with each of them.
import parallel
import ./operations { Operation }
import ./program { Mistakes, Program, Style }
import ./replay { can_run, fills_the_same_slots, final_slots, first_difference }
import ./slots { Slot }

pub data Suspect { program: Program, style_matters: Bool, first_wrong: Operation }

pub fn reproduces(program: Program, dump: [Slot], operations: [Operation]) -> Bool {
  can_run(program, operations, dump.size) and final_slots(program, operations, dump.size) == dump
}

// Returns a suspect for each mistake that gives the dump, unless a correct program gives it too.
// Pairs are only tried if no single mistake will do, so both mistakes in a pair are needed.
pub fn suspects(dump: [Slot], operations: [Operation]) -> List<Suspect> {
  claim every suspect in result { reproduces(suspect.program, dump, operations) }

  if find_program(Mistakes {}, dump, operations) is not none { return [] }
  single = find_suspects(program.combinations(1), dump, operations)
  if single.is_empty() { find_suspects(program.combinations(2), dump, operations) } else { single }
}

fn find_suspects(candidates: [Mistakes], dump: [Slot], operations: [Operation]) -> List<Suspect> {
  claim every suspect in result { reproduces(suspect.program, dump, operations) }

  found = parallel.map(candidates, mistakes => find_suspect(mistakes, dump, operations))
  found.filter_map(suspect => suspect)
}

fn find_suspect(mistakes: Mistakes, dump: [Slot], operations: [Operation]) -> Suspect? {
  claim if result is some(suspect) { reproduces(suspect.program, dump, operations) }

  found = try find_program(mistakes, dump, operations)
  Suspect {
    program: found,
    style_matters: style_matters(mistakes, operations),
    first_wrong: first_wrong_step(found, operations, dump.size),
  }
}

// The student's style isn't known, so this tries each one that could make a difference.
fn find_program(mistakes: Mistakes, dump: [Slot], operations: [Operation]) -> Program? {
  claim if result is some(found) {
    found.mistakes == mistakes and reproduces(found, dump, operations)
  }

  for style in Style.all {
    candidate = Program { style, mistakes }
    if fills_the_same_slots(candidate, operations, dump)
        and reproduces(candidate, dump, operations) {
      return candidate
    }

    if not style_matters(mistakes, operations) { break }
  }

  none
}

fn style_matters(mistakes: Mistakes, operations: [Operation]) -> Bool {
  mistakes.deleting?.overrides_style != true
    and operations.any(operation => operation.action is :delete)
}

// Returns the operation at which a suspect parts from the correct program that it follows longest.
fn first_wrong_step(suspect: Program, operations: [Operation], size: Size) -> Operation {
  var latest = 0
  for style in Style.all {
    index = first_difference(suspect, Program { style }, operations, size) else {
      panic("no correct program ends with a suspect's table")
    }

    latest = max(latest, index)
  }

  operations[latest]
}

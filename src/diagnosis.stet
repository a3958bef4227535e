// Finds the mistakes that reproduce a dump, by replaying the operations with each of them.
import parallel
import ./operations { Operation }
import ./program { Mistakes, Program, Style }
import ./replay { can_run, final_slots }
import ./slots { Slot }

pub fn reproduces(program: Program, dump: [Slot], operations: [Operation]) -> Bool {
  can_run(program, operations, dump.size) and final_slots(program, operations, dump.size) == dump
}

// Returns a program for each mistake that gives the dump, unless a correct program gives it too.
// Pairs are only tried if no single mistake will do, so both mistakes in a pair are needed.
pub fn suspects(dump: [Slot], operations: [Operation]) -> List<Program> {
  claim every suspect in result { reproduces(suspect, dump, operations) }

  if find_program(Mistakes {}, dump, operations) is not none { return [] }
  single = find_programs(program.combinations(1), dump, operations)
  if single.is_empty() { find_programs(program.combinations(2), dump, operations) } else { single }
}

fn find_programs(candidates: [Mistakes], dump: [Slot], operations: [Operation]) -> List<Program> {
  claim every suspect in result { reproduces(suspect, dump, operations) }

  parallel
    .map(candidates, mistakes => find_program(mistakes, dump, operations))
    .filter_map(found => found)
}

// The student's style isn't known, so this tries each one that could make a difference.
fn find_program(mistakes: Mistakes, dump: [Slot], operations: [Operation]) -> Program? {
  claim if result is some(found) {
    found.mistakes == mistakes and reproduces(found, dump, operations)
  }

  style_matters = mistakes.deleting?.overrides_style != true
    and operations.any(operation => operation.action is :delete)
  for style in Style.all {
    candidate = Program { style, mistakes }
    if reproduces(candidate, dump, operations) { return candidate }
    if not style_matters { break }
  }

  none
}

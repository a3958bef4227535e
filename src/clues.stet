// What a dump says about the tables that led to it, so that a wrong replay can be dropped early.
import ./operations { Operation }
import ./slots { Slot }

// It's about one operation's key, just after that operation.
pub data Clue {
  key_index: Size,  // The different keys are numbered from 0, so that a list can track them.
  copies: Int,      // How many copies of it the dump has, or later deletions could remove.
  place: Size?,     // A slot where the dump has it, if this is its last insertion.
}

// These are worked out once, for all of the replays.
pub data Clues { filled_slots: Int, has_tombstone: Bool, by_operation: List<Clue> }

pub fn clues_from(dump: [Slot], operations: [Operation]) -> Clues {
  Clues {
    filled_slots: dump.count(slot => slot is :key(_)),
    has_tombstone: dump.has(:tombstone),
    by_operation: clue_for_each(operations, dump),
  }
}

fn clue_for_each(operations: [Operation], dump: [Slot]) -> List<Clue> {
  var dumped = Map<Int, Clue>(), seen = Map<Int, Clue>(), clues = List<Clue>()
  for at, slot in dump {
    if slot is :key(key) {
      dumped.get_or_insert(key, Clue { key_index: 0, copies: 0, place: at }).copies += 1
    }
  }

  for operation in reverse operations {
    key_index = seen.size
    edit clue = seen.get_or_insert_by(operation.key, () => {
      last = dumped.get(operation.key)
      Clue { key_index, copies: last?.copies else 0, place: last?.place }
    })

    place = if operation.action is :insert { clue.place.take() } else { none }
    clues.push(Clue { ..clue, place })
    clue.copies += Int(operation.action is :delete)
  }

  clues.reverse()
  clues
}

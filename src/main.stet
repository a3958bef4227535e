// hashcheck DUMP --hash FORMULA [--ops FILE] [--size N] [--grow SIZES --load LOAD]
//
// Reads the files, and prints the report. No other module uses a port.
import cli
import io
import system
import ./dump { Markers, is_same_word }
import ./exercise { Exercise }
import ./findings { Findings }
import ./formula { Formula }
import ./input { BadInput }
import ./layout { Homeless, Layout, is_hashed_by }
import ./operations { Operation, are_hashed_by }
import ./report
import ./schedule { Schedule }

// No dump could show such a marker, since a '#' there either starts a comment or is refused.
type Marker = Text where not it.has('#'), "can't have a '#', since that starts a comment"

type SlotCount = Int where it >= 1, "has to be at least 1"

// Examines a student's dump of a hash table that uses linear probing.
data Options {
  dump: cli.FileOrDash,  // the slots, as in "22 - X 13", or a line for each, as in "0: 22"
  hash: Text,  // the assigned formula, as in "(3k + 1) mod m", for key k and m slots
  ops: cli.File?,  // the operations performed, in lines such as "insert 22 13" and "delete 22"
  size: SlotCount?,  // the assigned number of slots, to refuse a dump that has more or fewer
  grow: Text?,  // the sizes that the table grows through, as in 5,11,23
  load: Text?,  // the share of its slots that keys may fill before it grows, as in 0.5 or 2/3
  empty: Marker?,  // the student's own word for an empty slot, such as -1
  tombstone: Marker?,  // the student's own word for a deleted key's slot
}
  where not (empty is some(a) and tombstone is some(b) and is_same_word(a, b)),
    "--empty and --tombstone have to differ",
    grow is none or load is not none, "--grow needs --load",
    load is none or grow is not none, "--load needs --grow",
    grow is none or ops is not none, "--grow and --load need --ops"

Options is cli.Cli {
  dump as "DUMP",
  hash as "--hash FORMULA",
  grow as "--grow SIZES",
  load as "--load LOAD",
  empty as "--empty WORD",
  tombstone as "--tombstone WORD"
}

// Why the table couldn't be examined.
type Refusal { message: Text }

fn refusal(source: Str, bad: BadInput) -> Refusal {
  place = if bad.line is some(line) { "{source}, line {line}" } else { source }
  Refusal { message: "{place}: {bad.reason}" }
}

fn size_refusal(size: Size, assigned: SlotCount) -> Refusal {
  Refusal { message: "dump: the dump has {size.with_noun("slot")}, but --size is {assigned}" }
}

fn unlisted_refusal(size: Size) -> Refusal {
  Refusal { message: "dump: the dump has {size.with_noun("slot")}, which --grow doesn't list" }
}

fn homeless_refusal(homeless: Homeless, dump_size: Size) -> Refusal {
  (whose, when) = if homeless.size == dump_size {
    ("the dump's", "")
  } else {
    ("the table's", " when m is {homeless.size}")
  }

  problem = match homeless.reason {
    :division_by_zero => "divides by zero"
    :negative_power => "has a negative exponent"
    :overflow => "needs more than 128 bits"
    :outside(home) => "gives {home}, but {whose} slots are 0 to {homeless.size - 1}"
  }

  Refusal { message: "for key {homeless.key}, the formula {problem}{when}" }
}

// Returns none without --grow.
fn read_schedule(options: Options) -> Schedule? {
  sizes = schedule.parse_sizes(try options.grow) else fail Refusal {
    message: "--grow has to be two or more rising whole numbers of at least 1, as in 5,11,23",
  }

  load = schedule.parse_load(try options.load) else fail Refusal {
    message: "--load has to be a decimal or a fraction above 0 and below 1, as in 0.5 or 2/3",
  }

  Schedule.new(sizes, load)
}

fn read_text(path: Path?) -> Text {
  bytes = io.reader_or_stdin(path).read_all() catch e { fail Refusal { message: "{e}" } }

  // A byte that isn't UTF-8 is harmless in a comment, and the readers refuse it anywhere else.
  bytes.utf8_lossy()
}

fn examine(options: Options) -> Findings {
  // The findings are about the slots, the formula and the operations that were read.
  claim if succeeds {
    last dump.parse(_, _) returned slots and result.layout.slots == slots
  }

  claim if succeeds {
    last formula.parse(_) returned hash and is_hashed_by(result.layout, hash)
  }

  claim if succeeds {
    if options.ops is none {
      result.exercise is none
    } else {
      last operations.parse(_, _, _, _) returned performed
        and result.exercise is some(given)
        and given.operations == performed
        and given.dump_size == result.layout.slots.size
        and last formula.parse(_) returned hash
        and given.formula == hash
    }
  }

  claim if succeeds and options.size is some(assigned) { result.layout.slots.size == assigned }

  // The table grows as the options say, or else not at all. The dump has one of its sizes.
  claim if succeeds and options.grow is some(listed) {
    result.exercise is some(given)
      and schedule.parse_sizes(listed) is some(sizes)
      and options.load is some(share)
      and schedule.parse_load(share) is some(load)
      and given.schedule == Schedule.new(sizes, load)
  }

  claim if succeeds and result.exercise is some(given) {
    given.schedule.sizes.has(result.layout.slots.size)
      and given.schedule.can_grow() == (options.grow is not none)
  }

  hash = formula.parse(options.hash) catch bad {
    fail Refusal { message: "formula, column {bad.column}: {bad.reason}" }
  }

  growing = read_schedule(options)
  if growing is not none and not hash.names_the_size() {
    fail Refusal { message: "formula: with --grow, the formula has to use m" }
  }

  markers = Markers { empty: options.empty, tombstone: options.tombstone }
  dump_text = read_text(options.dump.path())
  slots = dump.parse(dump_text, markers) catch bad { fail refusal("dump", bad) }
  size = slots.size
  if options.size is some(assigned) and assigned != size { fail size_refusal(size, assigned) }
  plan = growing else Schedule.fixed(size)
  if not plan.sizes.has(size) { fail unlisted_refusal(size) }
  layout = Layout.new(slots, hash) catch homeless { fail homeless_refusal(homeless, size) }
  file = options.ops else return Findings.new(layout, none)
  performed = read_operations(file.path(), hash, size, markers)
  given = Exercise.new(performed, hash, plan, size) catch homeless {
    fail homeless_refusal(homeless, size)
  }

  Findings.new(layout, given)
}

fn read_operations(path: Path, hash: Formula, size: Size, markers: Markers) -> List<Operation> {
  claim if succeeds { are_hashed_by(result, hash, size) }

  text = read_text(path)
  operations.parse(text, hash, size, markers) catch e {
    fail match e {
      BadInput(bad) => refusal("operations", bad)
      Homeless(homeless) => homeless_refusal(homeless, size)
    }
  }
}

fn main() -> u8 {
  claim after cli.read<Options>(_, _, _, _, _) returned _ { examine(_) called }

  // Unless output is lost, it prints just the findings' report, and exits as their verdict says.
  claim every examine(_) returned findings {
    result == 3
      or (io.printed() == report.text(findings).bytes
        and result == if findings.verdict().is_pass { 0 } else { 1 })
  }

  // With --size, a dump of another size never gets a verdict.
  claim every cli.read<Options>(_, _, _, _, _) returned options {
    every dump.parse(_, _) returned slots {
      if options.size is some(assigned) and slots.size != assigned {
        result == 2 and io.write_stdout never called
      }
    }
  }

  claim after examine(_) returned _ {
    if result == 3 { io.write_stdout(_) failed _ }
  }

  claim if examine(_) failed _ { result == 2 and io.write_stdout never called }

  options = cli.read<Options>("hashcheck") catch e { return cli.report(e) }
  findings = examine(options) catch refused {
    return io.report(2, "hashcheck: {system.unquoted_line(refused.message)}")
  }

  io.write_stdout(report.text(findings)) catch e {
    return io.report(3, "hashcheck: output was lost: {e}")
  }

  if findings.verdict().is_pass { 0 } else { 1 }
}

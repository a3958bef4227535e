// hashcheck DUMP
//
// Reads the files, and prints the report. No other module uses a port.
import cli
import io
import system
import ./dump { Markers }
import ./input { BadInput }

// Examines a student's dump of a hash table that uses linear probing.
data Options {
  dump: cli.FileOrDash,  // the slots, as in "22 - X 13", or a line for each, as in "0: 22"
  empty: Text?,          // the student's own word for an empty slot, such as -1
  tombstone: Text?,      // the student's own word for a deleted key's slot
} where empty is none or empty != tombstone, "--empty and --tombstone have to differ"

Options is cli.Cli {
  dump as "DUMP", empty as "--empty WORD", tombstone as "--tombstone WORD"
}

// Why the table couldn't be examined.
type Refusal { message: Text }

fn refusal(source: Str, bad: BadInput) -> Refusal {
  place = if bad.line is some(line) { "{source}, line {line}" } else { source }
  Refusal { message: "{place}: {bad.reason}" }
}

fn read_text(path: Path?) -> Text {
  bytes = io.reader_or_stdin(path).read_all() catch e { fail Refusal { message: "{e}" } }

  // A byte that isn't UTF-8 is harmless in a comment, and the readers refuse it anywhere else.
  bytes.utf8_lossy()
}

fn examine(options: Options) -> Text {
  markers = Markers { empty: options.empty, tombstone: options.tombstone }
  dump_text = read_text(options.dump.path())
  slots = dump.parse(dump_text, markers) catch bad { fail refusal("dump", bad) }
  "The table has {slots.size.with_noun("slot", "slots")}.\n"
}

fn main() -> u8 {
  options = cli.read<Options>("hashcheck") catch e { return cli.report(e) }
  report = examine(options) catch refused {
    return io.report(2, "hashcheck: {system.unquoted_line(refused.message)}")
  }

  io.write_stdout(report) catch e { return io.report(3, "hashcheck: output was lost: {e}") }
  0
}

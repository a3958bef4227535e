// These tests run the real main on a simulated machine. Those in command/ do too, with a file for
// each subject, and they share the helpers here.
import server/scenarios { CommandResult, run_command, start_command, write_file }

pub fn with_files(files: [(Str, [u8])], scene: fn()) {
  scenarios.run(main, autostart: false, files: files, scene)
}

pub fn refused(message: Str) -> CommandResult {
  CommandResult { exit_code: 2, stderr: "hashcheck: {message}\n" }
}

// Checks a dump against k mod m.
pub fn check(dump: Str) -> CommandResult { run_command("- --hash 'k mod m'", input: dump) }

pub fn check_against(dump: Str, operations: Str) -> CommandResult {
  write_file("ops", operations)
  run_command("- --hash 'k mod m' --ops ops", input: dump)
}

// Checks a dump against the operations that are in the file ops.
pub fn check_with(options: Str, dump: Str) -> CommandResult {
  run_command("- --ops ops {options}", input: dump)
}

pub fn printed(exit_code: u8, report: Str) -> CommandResult {
  CommandResult { exit_code, stdout: "{report}\n" }
}

// Changes one byte of a valid input, or cuts the input off there.
fn damaged(text: Str, position: u8, new_byte: u8?) -> List<u8> {
  var bytes = copy text.bytes
  at = Int(position) % bytes.size
  if new_byte is some(byte) { bytes[at] = byte } else { bytes.truncate(at) }
  bytes
}

test "the dump comes from a file or from standard input" with scenarios {
  with_files([("dump", "3 -1 -2")], () => {
    expect check("3 - X").exit_code == 0
    expect run_command("dump --hash k%3 --empty -1 --tombstone -2") == check("3 - X")
  })
}

test "lost output has an exit code of its own" with scenarios {
  with_files([("dump", "0")], () => {
    process = start_command("dump --hash k")
    process.close_output()
    expect process.wait_for_exit(1m) == 3
  })
}

test "damaged input gets a report or a refusal, and never both" (
  position: u8,
  new_byte: u8?,
  damages_dump: Bool,
) with scenarios {
  dump = "0: 8\n1: X\n2: -4 # last\n3: None"
  operations = "insert 8, 4 -4\ndelete 4\nfind 8"
  with_files([], () => {
    write_file("dump", dump)
    write_file("ops", operations)
    if damages_dump {
      write_file("dump", damaged(dump, position, new_byte))
    } else {
      write_file("ops", damaged(operations, position, new_byte))
    }

    run = run_command("dump --hash 'k mod m' --ops ops")
    match run.exit_code {
      0 => expect run.stdout.starts_with("PASS: ") and run.stderr == ""
      1 => expect run.stdout.starts_with("FAIL: ") and run.stderr == ""
      else =>
        expect run.exit_code == 2 and run.stdout == "" and run.stderr.starts_with("hashcheck: ")
    }
  })
}

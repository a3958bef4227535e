// These tests run the real main on a simulated machine.
import server/scenarios { CommandResult, run_command, start_command, write_file }
import ./helpers { SmallKey }

fn with_files(files: [(Str, [u8])], scene: fn()) {
  scenarios.run(main, autostart: false, files: files, scene)
}

fn refused(message: Str) -> CommandResult {
  CommandResult { exit_code: 2, stderr: "hashcheck: {message}\n" }
}

// Checks a dump against k mod m.
fn check(dump: Str) -> CommandResult { run_command("- --hash 'k mod m'", input: dump) }

fn check_against(dump: Str, operations: Str) -> CommandResult {
  write_file("ops", operations)
  run_command("- --hash 'k mod m' --ops ops", input: dump)
}

// Checks a dump against the operations that are in the file ops.
fn check_with(options: Str, dump: Str) -> CommandResult {
  run_command("- --ops ops {options}", input: dump)
}

fn printed(exit_code: u8, report: Str) -> CommandResult {
  CommandResult { exit_code, stdout: "{report}\n" }
}

test "the dump comes from a file or from standard input" with scenarios {
  with_files([("dump", "3 -1 -2")], () => {
    expect check("3 - X").exit_code == 0
    expect run_command("dump --hash k%3 --empty -1 --tombstone -2") == check("3 - X")
  })
}

test "unreachable and duplicate keys are shown" with scenarios {
  with_files([], () => {
    expect check("7 7 - 14 X 7 -") == printed(1, """
      FAIL: some keys can't be found.
      The table has 7 slots, with 4 keys and 1 tombstone.

      Mistakes that reproduce the dump
        Give the operations with --ops to have the common ones replayed.

      Unreachable keys
        14 is in slot 3, but a search from slot 0 stops at empty slot 2.

      Duplicate keys
        7 is in slots 0, 1 and 5.

      Insertion order
        There's none, since inserting never cuts a key off or stores it twice.
      """)
    expect check("3 3 -").stdout.starts_with("FAIL: some keys are stored more than once.")
  })
}

test "a sound table gets an order, and what had to come first" with scenarios {
  with_files([], () => {
    expect check("13 1 7 - X 4 6") == printed(0, """
      PASS: every key can be found, and an insertion order explains the table.
      The table has 7 slots, with 5 keys and 1 tombstone.

      Insertion order
        With slot 4 already taken, and deleted from afterward:
        insert 6 13 1 7 4

      What had to come first, unless a deleted key's slot was reused
        6 before 13
        13 and 1 before 7
      """)
    expect check("X X 0").stdout.contains("With slots 0 and 1 already taken")
    expect check("- -").stdout.ends_with("Insertion order\n  There are no keys to insert.\n")
  })
}

test "a full table that no order explains passes, and shows why there's none" with scenarios {
  with_files([], () => {
    expect check("2 0 1") == printed(0, """
      PASS: every key can be found, and reusing a deleted key's slot explains the table.
      The table has 3 slots, with 3 keys and 0 tombstones.
      No slot is empty, so even a misplaced key is found. Give the operations with --ops to check the slots.

      Insertion order
        There's none, since these keys would each have to arrive before the next:
        0, 1, 2, and then 0 again.
      """)
  })
}

test "a full table with every key misplaced passes, with a warning" with scenarios {
  with_files([], () => {
    expect check("3 0 1 2") == printed(0, """
      PASS: every key can be found, and reusing a deleted key's slot explains the table.
      The table has 4 slots, with 4 keys and 0 tombstones.
      No slot is empty, so even a misplaced key is found. Give the operations with --ops to check the slots.

      Insertion order
        There's none, since these keys would each have to arrive before the next:
        0, 1, 2, 3, and then 0 again.
      """)
  })
}

test "a cycle only fails if the operations are given, and don't leave it" with scenarios {
  with_files([], () => {
    expect check("1 2").exit_code == 0
    expect check_against("1 2", "insert 0 2\ndelete 0\ninsert 1").exit_code == 0
    expect check_against("1 2", "insert 1 2").exit_code == 1
  })
}

test "a table that the operations give passes, even with a cycle" with scenarios {
  with_files([], () => {
    expect check_against("1 0", "insert 2 0 5\ndelete 2\ninsert 1") == printed(0, """
      PASS: the table is what the operations should give.
      The table has 2 slots, with 2 keys and 0 tombstones.

      Operations
        Line 1 can't insert 5, since the table is full.
        This is exactly the correct table, with tombstones that insertions reuse.

      Insertion order
        There's none, since these keys would each have to arrive before the next:
        0, 1, and then 0 again.
      """)
  })
}

test "a sound table fails if the operations don't give it" with scenarios {
  with_files([], () => {
    expect check_against("- 4 -", "insert 3 1") == printed(1, """
      FAIL: the table isn't what the operations should give.
      The table has 3 slots, with 1 key and 0 tombstones.

      Mistakes that reproduce the dump
        None of the common ones does.

      Operations
        Should be there: 1 and 3.
        Shouldn't be there: 4.
        Against the nearest correct table:
          slot 0 has nothing in place of 3
          slot 1 has 4 in place of 1

      Insertion order
        insert 4
      """)
  })
}

test "a table that only fails by its slots is said to be possibly sound" with scenarios {
  with_files([], () => {
    expect check_against("- - - 13 3 - - - 8 -", "insert 8 3 13") == printed(1, """
      FAIL: the table isn't what the operations should give.
      The table has 10 slots, with 3 keys and 0 tombstones.
      It has the right keys and finds them all, so the program may be sound but work another way.

      Mistakes that reproduce the dump
        None of the common ones does.

      Operations
        Against the nearest correct table:
          slot 3 has 13 in place of 3
          slot 4 has 3 in place of 13

      Insertion order
        insert 13 3 8

      What had to come first, unless a deleted key's slot was reused
        13 before 3
      """)
  })
}

test "careless deletion is named" with scenarios {
  with_files([], () => {
    expect check_against("- - - - 17 - 6", "insert 10 17 6\ndelete 10") == printed(1, """
      FAIL: some keys can't be found.
      The table has 7 slots, with 2 keys and 0 tombstones.

      Mistakes that reproduce the dump
        - deletion empties the slot, with no tombstone or shifting
          It first goes wrong at 'delete 10', on line 2.

      Unreachable keys
        17 is in slot 4, but a search from slot 3 stops at empty slot 3.

      Operations
        Against the nearest correct table, with tombstones that insertions reuse:
          slot 3 has nothing in place of a tombstone

      Insertion order
        There's none, since inserting never cuts a key off or stores it twice.
      """)
  })
}

test "a mistake that depends on the deletion style says which it was replayed with" with scenarios {
  with_files([], () => {
    expect check_against("- - - 10 - 24 6", "insert 10 17 24 6\ndelete 17").stdout.contains("""
      Mistakes that reproduce the dump
        - deletion empties the slot, with no tombstone or shifting
          It first goes wrong at 'delete 17', on line 2.
        - probing moves two slots at a time
          Replayed with deletions that shift later keys back.
          It first goes wrong at 'insert 17', on line 1.
      """)
  })
}

test "a program that never reuses a tombstone isn't said to reuse them" with scenarios {
  with_files([], () => {
    expect check_against("X 2", "insert 0\ndelete 0\ninsert 2 4").stdout.contains("""
      Mistakes that reproduce the dump
        - insertion never reuses a tombstone, even when no slot is empty
          Replayed with deletions that leave tombstones.
          It first goes wrong at 'insert 4', on line 3.
      """)
  })
}

test "a deletion needs no tombstone before an empty slot" with scenarios {
  with_files([], () => {
    expect check_against("X 5 - - -", "insert 0 5 3\ndelete 0 3") == printed(0, """
      PASS: the table is what the operations should give.
      The table has 5 slots, with 1 key and 1 tombstone.

      Operations
        This is exactly the correct table, with tombstones that insertions reuse, and no new tombstone when the next slot is empty.

      Insertion order
        With slot 0 already taken, and deleted from afterward:
        insert 5
      """)
  })
}

test "a deletion may clear the tombstones before an empty slot, around the end" with scenarios {
  with_files([], () => {
    write_file("ops", "insert 6 13 2 9\ndelete 6 2 13")
    run = run_command("- --hash 'k mod 7' --ops ops --size 7", input: "- - X 9 - - -")
    expect run == printed(0, """
      PASS: the table is what the operations should give.
      The table has 7 slots, with 1 key and 1 tombstone.

      Operations
        This is exactly the correct table, with tombstones that insertions reuse, and tombstones cleared back from an empty slot.

      Insertion order
        With slot 2 already taken, and deleted from afterward:
        insert 9
      """)
  })
}

test "a program that spares a tombstone needn't reuse the others" with scenarios {
  with_files([], () => {
    expect check_against("X 7 14 - - - -", "insert 0 7 4\ndelete 0 4\ninsert 14") == printed(0, """
      PASS: the table is what the operations should give.
      The table has 7 slots, with 2 keys and 1 tombstone.

      Operations
        This is exactly the correct table, with tombstones that are only reused when no slot is empty, and no new tombstone when the next slot is empty.

      Insertion order
        With slot 0 already taken, and deleted from afterward:
        insert 7 14

      What had to come first, unless a deleted key's slot was reused
        7 before 14
      """)
  })
}

test "emptying a slot isn't blamed until the next slot has a key" with scenarios {
  with_files([], () => {
    operations = "insert 10 17 6 1\ndelete 6\ndelete 10"
    expect check_against("- 1 - - 17 - -", operations) == printed(1, """
      FAIL: some keys can't be found.
      The table has 7 slots, with 2 keys and 0 tombstones.

      Mistakes that reproduce the dump
        - deletion empties the slot, with no tombstone or shifting
          It first goes wrong at 'delete 10', on line 3.

      Unreachable keys
        17 is in slot 4, but a search from slot 3 stops at empty slot 3.

      Operations
        Against the nearest correct table, with tombstones that insertions reuse, and no new tombstone when the next slot is empty:
          slot 3 has nothing in place of a tombstone

      Insertion order
        There's none, since inserting never cuts a key off or stores it twice.
      """)
  })
}

test "a comment ends at a carriage return" with scenarios {
  with_files([], () => {
    expect check("0: 0 # at home\r1: -\r2: 3\r") == check("0 - 3")
    expect check_against("0 1 -", "insert 0 # first\rinsert 1\r").exit_code == 0
  })
}

test "bad operations are refused with the place and the reason" with scenarios {
  with_files([], () => {
    expect check_against("-", "insert 1\ngrow 2")
      == refused("operations, line 2: expected insert, delete or search, but found 'grow 2'")
    write_file("ops", "delete 3")
    expect run_command("- --hash k --ops ops", input: "0")
      == refused("for key 3, the formula gives 3, but the dump's slots are 0 to 0")
  })
}

test "a file with no operations is refused" with scenarios {
  with_files([], () => {
    expect check_against("7 14 - - - - -", "# week 5\n\n")
      == refused("operations: the file has no operations")
  })
}

test "a bad dump is refused with the place and the reason" with scenarios {
  with_files([], () => {
    expect run_command("absent --hash k") == refused("\"absent\": no such file or folder")
    expect check("") == refused("dump: the dump has no slots")
    expect check("0: 1\n2: 3") == refused("dump, line 2: expected slot 1, but found '2'")
    expect run_command("- --hash k --empty 0 --tombstone 0", input: "0").exit_code == 2
  })
}

test "a dump that's cut short is refused if the size is given" with scenarios {
  with_files([], () => {
    expect run_command("- --hash 'k mod 7' --size 7", input: "7\n")
      == refused("dump: the dump has 1 slot, but --size is 7")
    expect run_command("- --hash 'k mod 7' --size 7", input: "7 # - 14 - - -\n")
      == refused_for_hash(1)
  })
}

fn refused_for_hash(line: Int) -> CommandResult {
  refused(
    "dump, line {line}: '#' may be a slot or a comment, so write the slot another way or give the comment its own line"
  )
}

test "a '#' that may be a slot is refused, whatever the size" with scenarios {
  command = "--hash 'k mod m' {each("", "--size 1", "--size 5")}"
  with_files([("ops", "insert 0 5\ndelete 0\n")], () => {
    expect check_with(command, "0: #\n1: 5\n2: -\n3: -\n4: -\n") == refused_for_hash(1)
    expect check_with(command, "0 # 10 - -") == refused_for_hash(1)
  })
}

test "a comment can have its own line, or follow a numbered slot's value" with scenarios {
  dump = "# week 5\n0: 5 # first\n1: 10\n\t# the rest are empty\n2:\n3:\t\t-\n4: - # last\n"
  with_files([], () => {
    expect check_against(dump, "insert 5 10 # both at home 0\n") == printed(0, """
      PASS: the table is what the operations should give.
      The table has 5 slots, with 2 keys and 0 tombstones.

      Operations
        This is exactly the correct table.

      Insertion order
        insert 5 10

      What had to come first, unless a deleted key's slot was reused
        5 before 10
      """)
  })
}

fn refused_for_tab(line: Int) -> CommandResult {
  refused(
    "dump, line {line}: a tab may end a blank slot, so mark the empty slots or give each slot a line"
  )
}

test "a tab that may end a blank slot is refused, whatever the size" with scenarios {
  command = "--hash 'k mod m' {each("", "--size 3", "--size 5")}"
  with_files([("ops", "insert 0 2 4\n")], () => {
    expect check_with(command, "0\t\t2\t\t4\n") == refused_for_tab(1)
    expect check("# week 5\n\t1\t2\n") == refused_for_tab(2)
  })
}

test "a single tab can follow the last slot" with scenarios {
  with_files([], () => {
    expect check_against("0\t-\t2\t-\t4\t\n", "insert 0 2 4\n") == printed(0, """
      PASS: the table is what the operations should give.
      The table has 5 slots, with 3 keys and 0 tombstones.

      Operations
        This is exactly the correct table.

      Insertion order
        insert 0 2 4
      """)
  })
}

type Cells = List<SmallKey?> where 1 <= it.size <= 7

test "the dump's own size changes nothing, and any other is refused" (
  cells: Cells,
  is_numbered: Bool,
  has_operations: Bool,
) with scenarios {
  var dump = ""
  for at, cell in cells {
    word = if cell is some(key) { "{key}" } else { "-" }
    dump.add(if is_numbered { "{at}: {word}\n" } else { "{word} " })
  }

  command = "- --hash 'k mod m' {if has_operations { "--ops ops" } else { "" }}"
  count = if cells.size == 1 { "1 slot" } else { "{cells.size} slots" }
  with_files([("ops", "insert 0 1\ndelete 1")], () => {
    unsized = run_command(command, input: dump)
    expect unsized.exit_code <= 1
    for size in 1..=8 {
      run = run_command("{command} --size {size}", input: dump)
      if size == cells.size {
        expect run == unsized
      } else {
        expect run == refused("dump: the dump has {count}, but --size is {size}")
      }
    }
  })
}

test "the size is checked before the formula is applied" with scenarios {
  with_files([], () => {
    expect run_command("- --hash 'k mod 7' --size 7", input: "- 6")
      == refused("dump: the dump has 2 slots, but --size is 7")
  })
}

test "a size that isn't a whole number of at least 1 is refused" with scenarios {
  (size, problem) = each(
    ("0", ": has to be at least 1"),
    ("-1", ": has to be at least 1"),
    ("1.5", " has to be an integer"),
    ("1e0", " has to be an integer"),
    ("one", " has to be an integer"),
    ("''", " has to be an integer"),
    ("18446744073709551617", " is out of range"),
  )
  with_files([], () => {
    expect run_command("- --hash k --size {size}", input: "0")
      == refused("--size{problem} (see --help)")
  })
}

test "a marker that would be read as a comment is refused" with scenarios {
  with_files([], () => {
    option = each("--empty", "--tombstone")
    run = run_command("- --hash 'k mod m' {option} '#'", input: "0: #\n1: 3\n2: -")
    expect run.exit_code == 2 and run.stdout == ""
    expect run.stderr.contains(option) and run.stderr.contains("since that starts a comment")
  })
}

test "a marker counts whatever its case or padding" with scenarios {
  (options, dump, plain) = each(
    ("--empty x", "X X X X 17 3 6", "- - - - 17 3 6"),
    ("--empty 0", "000 000 005", "- - 5"),
    ("--empty ' -1'", " -1  -1   2", "- - 2"),
    ("--tombstone ' '", "0:  \n1: 3\n2: -", "X 3 -"),
  )
  with_files([], () => {
    expect run_command("- --hash 'k mod m' {options}", input: dump) == check(plain)
  })
}

test "a marker's brackets and colons belong to it" with scenarios {
  (options, dump, plain) = each(
    ("--empty '[]'", "[] 1 2 []\n", "- 1 2 -"),
    ("--empty '[]'", "[] 1 [] 3", "- 1 - 3"),
    ("--empty '[EMPTY]'", "[EMPTY] 1 2 [EMPTY]", "- 1 2 -"),
    ("--empty Slot::Empty", "Slot::Empty 1 2", "- 1 2"),
    ("--empty Slot::Empty", "[Slot::Empty, 1, 2]", "- 1 2"),
    (
      "--empty Slot::Empty --tombstone Slot::Gone",
      "[Slot::Empty, Slot::Gone, 5, Slot::Empty]\n",
      "- X 5 -",
    ),
  )
  with_files([], () => {
    run = run_command("- --hash 'k mod m' {options}", input: dump)
    expect run.exit_code == 0 and run == check(plain)
  })
}

test "two spellings of one marker can't stand for different slots" with scenarios {
  options = each("--empty x --tombstone X", "--empty 0 --tombstone ' 00'")
  with_files([], () => {
    run = run_command("- --hash k {options}", input: "-")
    expect run.exit_code == 2 and run.stderr.contains("have to differ")
  })
}

test "a marker that a one-line dump would lose is refused" with scenarios {
  (marker, dump) = each(("", "13\t1\t7\t\t\t\t6"), ("-1 -1", "3 -1 -1 5"), ("-,-", "3, -,-, 5"))
  with_files([], () => {
    expect run_command("- --hash 'k mod m' --empty='{marker}'", input: dump) == refused(
      "dump, line 1: the marker '{marker}' can't be told from the separators, so give each slot a line"
    )
  })
}

test "a formula that's wrong, or doesn't fit the dump, is refused" with scenarios {
  with_files([("dump", "- 7 -")], () => {
    expect run_command("dump --hash 'k mod'")
      == refused("formula, column 6: expected a number, k, m or '('")
    expect run_command("dump --hash 'k mod 11'")
      == refused("for key 7, the formula gives 7, but the dump's slots are 0 to 2")
    expect run_command("dump --hash k/0") == refused("for key 7, the formula divides by zero")
    expect run_command("dump --hash 2^-k")
      == refused("for key 7, the formula has a negative exponent")
    expect run_command("dump --hash k^50")
      == refused("for key 7, the formula needs more than 128 bits")
  })
}

test "an x that means times isn't taken for the key" with scenarios {
  with_files([("dump", "2 - 5 - 1 - -")], () => {
    expect run_command("dump --hash '(3 * k + 1) mod 7'").exit_code == 0
    expect run_command("dump --hash '(3 x k + 1) mod 7'")
      == refused("formula, column 6: 'x' and 'k' can't both be the key, and times is written '*'")
  })
}

test "lost output has an exit code of its own" with scenarios {
  with_files([("dump", "0")], () => {
    process = start_command("dump --hash k")
    process.close_output()
    expect process.wait_for_exit(1m) == 3
  })
}

// Changes one byte of a valid input, or cuts the input off there.
fn damaged(text: Str, position: u8, new_byte: u8?) -> List<u8> {
  var bytes = copy text.bytes
  at = Int(position) % bytes.size
  if new_byte is some(byte) { bytes[at] = byte } else { bytes.truncate(at) }
  bytes
}

test "damaged input gets a report or a refusal, and never both" (
  position: u8,
  new_byte: u8?,
  damages_dump: Bool,
) with scenarios {
  dump = "0: 8\n1: X\n2: -4 # last\n3: None"
  operations = "insert 8, 4 -4\ndelete 4\nfind 8"
  with_files([], () => {
    write_file("dump", dump)
    write_file("ops", operations)
    if damages_dump {
      write_file("dump", damaged(dump, position, new_byte))
    } else {
      write_file("ops", damaged(operations, position, new_byte))
    }

    run = run_command("dump --hash 'k mod m' --ops ops")
    match run.exit_code {
      0 => expect run.stdout.starts_with("PASS: ") and run.stderr == ""
      1 => expect run.stdout.starts_with("FAIL: ") and run.stderr == ""
      else =>
        expect run.exit_code == 2 and run.stdout == "" and run.stderr.starts_with("hashcheck: ")
    }
  })
}

test "a right table that grew passes" with scenarios {
  with_files([("ops", "insert 8 3 13")], () => {
    run = check_with("--hash 'k mod m' --grow 5,10 --load 0.5", "- - - 13 3 - - - 8 -")
    expect run == printed(0, """
      PASS: the table is what the operations should give.
      The table has 10 slots, with 3 keys and 0 tombstones.

      Operations
        Line 1 grows the table to 10 slots, at 'insert 13'.
        This is exactly the correct table.

      Insertion order
        insert 13 3 8
        That's for a table that starts with 10 slots and doesn't grow.

      What had to come first, unless a deleted key's slot was reused or the table grew
        13 before 3
      """)
  })
}

test "a grown table's order says what table it's for" with scenarios {
  with_files([("ops", "insert 7 15 75\n")], () => {
    run = check_with("--hash 'k mod m' --grow 4,8 --load 0.5", "7 - - 75 - - - 15\n")
    expect run == printed(0, """
      PASS: the table is what the operations should give.
      The table has 8 slots, with 3 keys and 0 tombstones.

      Operations
        Line 1 grows the table to 8 slots, at 'insert 75'.
        This is exactly the correct table.

      Insertion order
        insert 15 7 75
        That's for a table that starts with 8 slots and doesn't grow.

      What had to come first, unless a deleted key's slot was reused or the table grew
        15 before 7
      """)
  })
}

test "a grown table that has no insert line gets no word about one" with scenarios {
  (dump, order) = each(
    ("- - - X - - - -", "  There are no keys to insert.\n"),
    (
      "- 7 - - - - - -",
      "  There's none, since inserting never cuts a key off or stores it twice.\n",
    ),
    (
      "1 2 3 4 5 6 7 0",
      "  There's none, since these keys would each have to arrive before the next:\n  2, 3, 4, 5, 6, 7, 0, 1, and then 2 again.\n",
    ),
  )
  with_files([], () => {
    write_file("ops", "insert 7 15 75")
    expect order_in(check_with("--hash 'k mod m' --grow 4,8 --load 0.5", dump)) == order
  })
}

test "each growth has a line, and --size is the dump's size" with scenarios {
  operations = "insert 4 7\ninsert 7\ninsert 2 8\ndelete 2\ninsert 20\ninsert 30\ndelete 7"
  with_files([("ops", operations)], () => {
    run = check_with(
      "--hash 'k mod m' --grow 3,6,13 --load 2/3 --size 13",
      "- - - - 4 30 - X 20 8 - - -",
    )
    expect run == printed(0, """
      PASS: the table is what the operations should give.
      The table has 13 slots, with 4 keys and 1 tombstone.

      Operations
        Line 3 grows the table to 6 slots, at 'insert 2'.
        Line 6 grows the table to 13 slots, at 'insert 30'.
        This is exactly the correct table, with tombstones that insertions reuse.

      Insertion order
        With slot 7 already taken, and deleted from afterward:
        insert 4 30 20 8
        That's for a table that starts with 13 slots and doesn't grow.

      What had to come first, unless a deleted key's slot was reused or the table grew
        4 before 30
        20 before 8
      """)
  })
}

test "a table of the wrong size fails, and isn't compared slot by slot" with scenarios {
  with_files([("ops", "delete 1")], () => {
    expect check_with("--hash 'k mod m' --grow 1,4 --load 0.5", "8 4 - -") == printed(1, """
      FAIL: the table isn't what the operations should give.
      The table has 4 slots, with 2 keys and 0 tombstones.

      Mistakes that reproduce the dump
        None of the common ones does.

      Operations
        Shouldn't be there: 4 and 8.
        A correct table has 1 slot.

      Insertion order
        insert 8 4
        That's for a table that starts with 4 slots and doesn't grow.

      What had to come first, unless a deleted key's slot was reused or the table grew
        8 before 4
      """)
  })
}

test "a size that's too large to make does no harm" with scenarios {
  with_files([("ops", "insert 0 -1")], () => {
    run = check_with("--hash 'k mod m' --grow 3,9223372036854775807 --load 0.5", "0 - -1")
    expect run.exit_code == 1
    expect run.stdout.contains("""
      Operations
        Line 1 grows the table to 9,223,372,036,854,775,807 slots, at 'insert -1'.
        A correct table has 9,223,372,036,854,775,807 slots.
      """)
  })
}

test "--grow and --load need each other, and --ops" with scenarios {
  (options, problem) = each(
    ("--grow 1,2 --ops ops", "--grow needs --load"),
    ("--load 0.5 --ops ops", "--load needs --grow"),
    ("--grow 1,2 --load 0.5", "--grow and --load need --ops"),
  )
  with_files([("ops", "search 1")], () => {
    expect run_command("- --hash 'k mod m' {options}", input: "-")
      == refused("{problem} (see --help)")
  })
}

test "sizes or a load that can't be understood are refused" with scenarios {
  with_files([("ops", "search 1")], () => {
    for sizes in ["1", "2,1", "-1,1", "''"] {
      expect check_with("--hash 'k mod m' --grow {sizes} --load 0.5", "-")
        == refused("--grow has to be two or more rising whole numbers of at least 1, as in 5,11,23")
    }

    for load in ["1", "0.0", "-0.5", "1/0", "half"] {
      expect check_with("--hash 'k mod m' --grow 1,2 --load {load}", "-")
        == refused("--load has to be a decimal or a fraction above 0 and below 1, as in 0.5 or 2/3")
    }
  })
}

test "a dump of a size that --grow doesn't list, or --size doesn't give, is refused"
    with scenarios {
  options = "--hash 'k mod m' --grow 5,11,23 --load 0.5"
  with_files([("ops", "insert 8 3 13")], () => {
    expect check_with(options, "- - - 13 3 - - - 8 -")
      == refused("dump: the dump has 10 slots, which --grow doesn't list")
    expect check_with("{options} --size 11", "- - - 8 3")
      == refused("dump: the dump has 5 slots, but --size is 11")
  })
}

test "with --grow, the formula has to use the size, and to work at each one" with scenarios {
  (hash, problem) = each(
    ("k mod 3", "formula: with --grow, the formula has to use m"),
    (
      "k mod (2size - 3)",
      "for key 5, the formula gives 5, but the table's slots are 0 to 4 when m is 5",
    ),
    ("k mod (m - 2)", "for key 0, the formula divides by zero when m is 2"),
    ("k + m", "for key 0, the formula gives 3, but the dump's slots are 0 to 2"),
  )
  with_files([("ops", "insert 0\nsearch 5")], () => {
    expect check_with("--hash '{hash}' --grow 2,3,5 --load 0.9", "- - -") == refused(problem)
  })
}

test "a growth that doesn't rehash is named" with scenarios {
  with_files([("ops", "insert 4 9\ninsert 12 5")], () => {
    run = check_with("--hash 'k mod m' --grow 5,11,23 --load 0.5", "9 - 12 - 4 5 - - - - -")
    expect run == printed(1, """
      FAIL: some keys can't be found.
      The table has 11 slots, with 4 keys and 0 tombstones.

      Mistakes that reproduce the dump
        - growing copies each slot, and doesn't rehash
          It first goes wrong at 'insert 12', on line 2.

      Unreachable keys
        9 is in slot 0, but a search from slot 9 stops at empty slot 9.
        12 is in slot 2, but a search from slot 1 stops at empty slot 1.

      Operations
        Line 2 grows the table to 11 slots, at 'insert 12'.
        Against the nearest correct table:
          slot 0 has 9 in place of nothing
          slot 1 has nothing in place of 12
          slot 2 has 12 in place of nothing
          slot 9 has nothing in place of 9

      Insertion order
        There's none, since inserting never cuts a key off or stores it twice.
      """)
  })
}

test "a growth that brings a deleted key back is named" with scenarios {
  with_files([("ops", "insert 1 2 3\ndelete 2\ninsert 4\ninsert 5\ndelete 1")], () => {
    run = check_with("--hash '(3k + 1) mod m' --grow 5,11 --load 0.75", "- - 4 - X 5 - 2 - - 3")
    expect run == printed(1, """
      FAIL: the table isn't what the operations should give.
      The table has 11 slots, with 4 keys and 1 tombstone.

      Mistakes that reproduce the dump
        - growing brings deleted keys back
          Replayed with tombstones that insertions reuse.
          It first goes wrong at 'insert 5', on line 4.

      Operations
        Line 4 grows the table to 11 slots, at 'insert 5'.
        Shouldn't be there: 2.
        Against the nearest correct table, with tombstones that insertions reuse:
          slot 7 has 2 in place of nothing

      Insertion order
        With slot 4 already taken, and deleted from afterward:
        insert 4 5 2 3
        That's for a table that starts with 11 slots and doesn't grow.
      """)
  })
}

test "a table that grew too soon fails, though it may be sound" with scenarios {
  with_files([("ops", "insert 1 5\ninsert 10")], () => {
    run = check_with("--hash 'k mod m' --grow 4,8,16 --load 0.75", "- 1 10 - - 5 - -")
    expect run == printed(1, """
      FAIL: the table isn't what the operations should give.
      The table has 8 slots, with 3 keys and 0 tombstones.
      It has the right keys and finds them all, so the program may be sound but work another way.

      Mistakes that reproduce the dump
        - the table grows at the load, and not only above it
          It first goes wrong at 'insert 10', on line 2.

      Operations
        A correct table has 4 slots.

      Insertion order
        insert 1 10 5
        That's for a table that starts with 8 slots and doesn't grow.
      """)
  })
}

test "a mistake in growing is worded last in a pair" with scenarios {
  with_files([("ops", "insert 4 9\ninsert 12\ninsert 7 18\ndelete 7")], () => {
    run = check_with("--hash 'k mod m' --grow 5,11 --load 0.5", "- - 12 - 9 4 - - 18 - -")
    expect run == printed(1, """
      FAIL: some keys can't be found.
      The table has 11 slots, with 4 keys and 0 tombstones.

      Mistakes that reproduce the dump
        - deletion empties the slot, with no tombstone or shifting, and growing rehashes with the old size
          It first goes wrong at 'insert 12', on line 2.

      Unreachable keys
        12 is in slot 2, but a search from slot 1 stops at empty slot 1.
        9 is in slot 4, but a search from slot 9 stops at empty slot 9.
        18 is in slot 8, but a search from slot 7 stops at empty slot 7.

      Operations
        Line 2 grows the table to 11 slots, at 'insert 12'.
        Against the nearest correct table, with tombstones that insertions reuse:
          slot 1 has nothing in place of 12
          slot 2 has 12 in place of nothing
          slot 4 has 9 in place of 4
          slot 5 has 4 in place of nothing
          slot 7 has nothing in place of a tombstone
          slot 9 has nothing in place of 9

      Insertion order
        There's none, since inserting never cuts a key off or stores it twice.
      """)
  })
}

test "a table that never grew lacks the keys that it had no room for" with scenarios {
  with_files([("ops", "insert 3 5\ninsert 4 6")], () => {
    run = check_with("--hash 'k mod m' --grow 2,3 --load 0.5", "5 3")
    expect run == printed(1, """
      FAIL: the table isn't what the operations should give.
      The table has 2 slots, with 2 keys and 0 tombstones.

      Mistakes that reproduce the dump
        - the table never grows
          It first goes wrong at 'insert 5', on line 1.

      Operations
        Line 1 grows the table to 3 slots, at 'insert 5'.
        Line 2 can't insert 6, since the table is full.
        Should be there: 4.
        A correct table has 3 slots.

      Insertion order
        insert 3 5

      What had to come first, unless a deleted key's slot was reused
        3 before 5
      """)
  })
}

test "a table that passes is offered the order of its operations" with scenarios {
  with_files([], () => {
    expect check_against("13 1 7 - - - 6", "insert 1 6 13 7") == printed(0, """
      PASS: the table is what the operations should give.
      The table has 7 slots, with 4 keys and 0 tombstones.

      Operations
        This is exactly the correct table.

      Insertion order
        insert 1 6 13 7

      What had to come first, unless a deleted key's slot was reused
        6 before 13
        13 and 1 before 7
      """)
  })
}

// The lines of a report from the order on.
fn order_in(run: CommandResult) -> Text {
  run.stdout.cut_text("\nInsertion order\n").1 else panic("every report has that heading")
}

test "each key that's left is offered once, by the insertion that last added it" with scenarios {
  (dump, operations, order) = each(
    (
      "- - 2 9 - 5 -",
      "insert 5 2\nsearch 9\ninsert 9 5",
      "  insert 5 2 9\n\nWhat had to come first, unless a deleted key's slot was reused\n  2 before 9\n",
    ),
    ("- 1 - - 4 5 -", "insert 1 5 4\ndelete 1\ninsert 1", "  insert 5 4 1\n"),
    (
      "- 1 - X 10 5 -",
      "insert 5 3 10 1\ndelete 3",
      "  With slot 3 already taken, and deleted from afterward:\n  insert 5 10 1\n",
    ),
    ("3 4 2", "insert 2 1 0 4\ndelete 1 0\ninsert 3 4", "  insert 2 3 4\n"),
    ("- X -", "insert 1\ndelete 1", "  There are no keys to insert.\n"),
  )
  with_files([], () => {
    run = check_against(dump, operations)
    expect run.exit_code == 0 and order_in(run) == order
  })
}

test "with --grow, the operations' order is only offered until the table grows" with scenarios {
  (dump, operations, order) = each(
    ("- - 2 - 4", "insert 4 2", "  insert 4 2\n"),
    (
      "- 1 - - 4 - - - - 9 -",
      "insert 9 4 1",
      "  insert 1 4 9\n  That's for a table that starts with 11 slots and doesn't grow.\n",
    ),
  )
  with_files([], () => {
    write_file("ops", operations)
    run = check_with("--hash 'k mod m' --grow 5,11 --load 0.5", dump)
    expect run.exit_code == 0 and order_in(run) == order
  })
}

test "a table that fails keeps the order by slot, even if it has the right keys" with scenarios {
  with_files([], () => {
    run = check_against("- - 2 - - 5 -", "insert 5 2 9")
    expect run.exit_code == 1 and order_in(run) == "  insert 2 5\n"
    stray_tombstone = check_against("X - 2 - - 5 -", "insert 5 2")
    expect stray_tombstone.exit_code == 1 and order_in(stray_tombstone).ends_with("insert 2 5\n")
  })
}

test "the operations' order isn't offered if it wouldn't rebuild the dump" with scenarios {
  with_files([], () => {
    expect check_against("14 7 - - - 5 -", "insert 5 0 7\ndelete 0\ninsert 14") == printed(0, """
      PASS: the table is what the operations should give.
      The table has 7 slots, with 3 keys and 0 tombstones.

      Operations
        This is exactly the correct table, with tombstones that insertions reuse.

      Insertion order
        insert 14 7 5

      What had to come first, unless a deleted key's slot was reused
        14 before 7
      """)
  })
}

test "reusing a slot that no earlier key went past keeps the operations' order" with scenarios {
  with_files([], () => {
    run = check_against("14 - - - - 5 -", "insert 5 0\ndelete 0\ninsert 14")
    expect run.exit_code == 0 and order_in(run) == "  insert 5 14\n"
  })
}

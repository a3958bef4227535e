// Reading the dump, with its comments and its tabs.
import server/scenarios { CommandResult, run_command }
import ../main { check, check_against, check_with, printed, refused, with_files }

fn refused_for_hash(line: Int) -> CommandResult {
  refused(
    "dump, line {line}: '#' may be a slot or a comment, so write the slot another way or give the comment its own line"
  )
}

fn refused_for_tab(line: Int) -> CommandResult {
  refused(
    "dump, line {line}: a tab may end a blank slot, so mark the empty slots or give each slot a line"
  )
}

test "a bad dump is refused with the place and the reason" with scenarios {
  with_files([], () => {
    expect run_command("absent --hash k") == refused("\"absent\": no such file or folder")
    expect check("") == refused("dump: the dump has no slots")
    expect check("0: 1\n2: 3") == refused("dump, line 2: expected slot 1, but found '2'")
    expect run_command("- --hash k --empty 0 --tombstone 0", input: "0").exit_code == 2
  })
}

test "a '#' that may be a slot is refused, whatever the size" with scenarios {
  command = "--hash 'k mod m' {each("", "--size 1", "--size 5")}"
  with_files([("ops", "insert 0 5\ndelete 0\n")], () => {
    expect check_with(command, "0: #\n1: 5\n2: -\n3: -\n4: -\n") == refused_for_hash(1)
    expect check_with(command, "0 # 10 - -") == refused_for_hash(1)
  })
}

test "a '#' that would cut a dump short is refused for that, and not for the size" with scenarios {
  with_files([], () => {
    expect run_command("- --hash 'k mod 7' --size 7", input: "7 # - 14 - - -\n")
      == refused_for_hash(1)
  })
}

test "a comment can have its own line, or follow a numbered slot's value" with scenarios {
  dump = "# week 5\n0: 5 # first\n1: 10\n\t# the rest are empty\n2:\n3:\t\t-\n4: - # last\n"
  with_files([], () => {
    expect check_against(dump, "insert 5 10 # both at home 0\n") == printed(0, """
      PASS: the table is what the operations should give.
      The table has 5 slots, with 2 keys and 0 tombstones.

      Operations
        This is exactly the correct table.

      Insertion order
        insert 5 10

      What had to come first, unless a deleted key's slot was reused
        5 before 10
      """)
  })
}

test "a comment ends at a carriage return" with scenarios {
  with_files([], () => {
    expect check("0: 0 # at home\r1: -\r2: 3\r") == check("0 - 3")
    expect check_against("0 1 -", "insert 0 # first\rinsert 1\r").exit_code == 0
  })
}

test "a tab that may end a blank slot is refused, whatever the size" with scenarios {
  command = "--hash 'k mod m' {each("", "--size 3", "--size 5")}"
  with_files([("ops", "insert 0 2 4\n")], () => {
    expect check_with(command, "0\t\t2\t\t4\n") == refused_for_tab(1)
    expect check("# week 5\n\t1\t2\n") == refused_for_tab(2)
  })
}

test "a single tab can follow the last slot" with scenarios {
  with_files([], () => {
    expect check_against("0\t-\t2\t-\t4\t\n", "insert 0 2 4\n") == printed(0, """
      PASS: the table is what the operations should give.
      The table has 5 slots, with 3 keys and 0 tombstones.

      Operations
        This is exactly the correct table.

      Insertion order
        insert 0 2 4
      """)
  })
}

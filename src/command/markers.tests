// The student's own markers, from --empty and --tombstone.
import server/scenarios { run_command }
import ../main { check, printed, refused, with_files }

test "a marker counts whatever its case or padding" with scenarios {
  (options, dump, plain) = each(
    ("--empty x", "X X X X 17 3 6", "- - - - 17 3 6"),
    ("--empty 0", "000 000 005", "- - 5"),
    ("--empty ' -1'", " -1  -1   2", "- - 2"),
    ("--tombstone ' '", "0:  \n1: 3\n2: -", "X 3 -"),
  )
  with_files([], () => {
    expect run_command("- --hash 'k mod m' {options}", input: dump) == check(plain)
  })
}

test "a marker's brackets and colons belong to it" with scenarios {
  (options, dump, plain) = each(
    ("--empty '[]'", "[] 1 2 []\n", "- 1 2 -"),
    ("--empty '[]'", "[] 1 [] 3", "- 1 - 3"),
    ("--empty '[EMPTY]'", "[EMPTY] 1 2 [EMPTY]", "- 1 2 -"),
    ("--empty Slot::Empty", "Slot::Empty 1 2", "- 1 2"),
    ("--empty Slot::Empty", "[Slot::Empty, 1, 2]", "- 1 2"),
    (
      "--empty Slot::Empty --tombstone Slot::Gone",
      "[Slot::Empty, Slot::Gone, 5, Slot::Empty]\n",
      "- X 5 -",
    ),
  )
  with_files([], () => {
    run = run_command("- --hash 'k mod m' {options}", input: dump)
    expect run.exit_code == 0 and run == check(plain)
  })
}

test "a list's brackets can enclose a marker's" with scenarios {
  with_files([], () => {
    expect run_command("- --hash 'k mod m' --empty '[]'", input: "[[], 1, 2, []]\n")
      == printed(0, """
        PASS: every key can be found, and an insertion order explains the table.
        The table has 4 slots, with 2 keys and 0 tombstones.

        Insertion order
          insert 1 2
        """)
  })
}

test "a line that can be read two ways is one slot, which --size catches" with scenarios {
  with_files([], () => {
    expect run_command("- --hash 'k mod m' --empty :empty --size 2", input: "0 :empty\n")
      == refused("dump: the dump has 1 slot, but --size is 2")
  })
}

test "a marker that would be read as a comment is refused" with scenarios {
  with_files([], () => {
    option = each("--empty", "--tombstone")
    run = run_command("- --hash 'k mod m' {option} '#'", input: "0: #\n1: 3\n2: -")
    expect run.exit_code == 2 and run.stdout == ""
    expect run.stderr.contains(option) and run.stderr.contains("since that starts a comment")
  })
}

test "two spellings of one marker can't stand for different slots" with scenarios {
  options = each("--empty x --tombstone X", "--empty 0 --tombstone ' 00'")
  with_files([], () => {
    run = run_command("- --hash k {options}", input: "-")
    expect run.exit_code == 2 and run.stderr.contains("have to differ")
  })
}

test "a marker that a one-line dump would lose is refused" with scenarios {
  (marker, dump) = each(("", "13\t1\t7\t\t\t\t6"), ("-1 -1", "3 -1 -1 5"), ("-,-", "3, -,-, 5"))
  with_files([], () => {
    expect run_command("- --hash 'k mod m' --empty='{marker}'", input: dump) == refused(
      "dump, line 1: the marker '{marker}' can't be told from the separators, so give each slot a line"
    )
  })
}

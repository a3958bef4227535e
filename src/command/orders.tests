// Which insertion order is offered, and what's said about it.
import server/scenarios { CommandResult, write_file }
import ../main { check, check_against, check_with, printed, with_files }

// The lines of a report from the order on.
fn order_in(run: CommandResult) -> Text {
  run.stdout.cut_text("\nInsertion order\n").1 else panic("every report has that heading")
}

test "a sound table gets an order, and what had to come first" with scenarios {
  with_files([], () => {
    expect check("13 1 7 - X 4 6") == printed(0, """
      PASS: every key can be found, and an insertion order explains the table.
      The table has 7 slots, with 5 keys and 1 tombstone.

      Insertion order
        With slot 4 already taken, and deleted from afterward:
        insert 6 13 1 7 4

      What had to come first, unless a deleted key's slot was reused
        6 before 13
        13 and 1 before 7
      """)
    expect check("X X 0").stdout.contains("With slots 0 and 1 already taken")
    expect check("- -").stdout.ends_with("Insertion order\n  There are no keys to insert.\n")
  })
}

test "a table that passes is offered the order of its operations" with scenarios {
  with_files([], () => {
    expect check_against("13 1 7 - - - 6", "insert 1 6 13 7") == printed(0, """
      PASS: the table is what the operations should give.
      The table has 7 slots, with 4 keys and 0 tombstones.

      Operations
        This is exactly the correct table.

      Insertion order
        insert 1 6 13 7

      What had to come first, unless a deleted key's slot was reused
        6 before 13
        13 and 1 before 7
      """)
  })
}

test "each key that's left is offered once, by the insertion that last added it" with scenarios {
  (dump, operations, order) = each(
    (
      "- - 2 9 - 5 -",
      "insert 5 2\nsearch 9\ninsert 9 5",
      "  insert 5 2 9\n\nWhat had to come first, unless a deleted key's slot was reused\n  2 before 9\n",
    ),
    ("- 1 - - 4 5 -", "insert 1 5 4\ndelete 1\ninsert 1", "  insert 5 4 1\n"),
    (
      "- 1 - X 10 5 -",
      "insert 5 3 10 1\ndelete 3",
      "  With slot 3 already taken, and deleted from afterward:\n  insert 5 10 1\n",
    ),
    ("3 4 2", "insert 2 1 0 4\ndelete 1 0\ninsert 3 4", "  insert 2 3 4\n"),
    ("- X -", "insert 1\ndelete 1", "  There are no keys to insert.\n"),
  )
  with_files([], () => {
    run = check_against(dump, operations)
    expect run.exit_code == 0 and order_in(run) == order
  })
}

test "a table that fails keeps the order by slot, even if it has the right keys" with scenarios {
  with_files([], () => {
    run = check_against("- - 2 - - 5 -", "insert 5 2 9")
    expect run.exit_code == 1 and order_in(run) == "  insert 2 5\n"
    stray_tombstone = check_against("X - 2 - - 5 -", "insert 5 2")
    expect stray_tombstone.exit_code == 1 and order_in(stray_tombstone).ends_with("insert 2 5\n")
  })
}

test "the operations' order isn't offered if it wouldn't rebuild the dump" with scenarios {
  with_files([], () => {
    expect check_against("14 7 - - - 5 -", "insert 5 0 7\ndelete 0\ninsert 14") == printed(0, """
      PASS: the table is what the operations should give.
      The table has 7 slots, with 3 keys and 0 tombstones.

      Operations
        This is exactly the correct table, with tombstones that insertions reuse.

      Insertion order
        insert 14 7 5

      What had to come first, unless a deleted key's slot was reused
        14 before 7
      """)
  })
}

test "reusing a slot that no earlier key went past keeps the operations' order" with scenarios {
  with_files([], () => {
    run = check_against("14 - - - - 5 -", "insert 5 0\ndelete 0\ninsert 14")
    expect run.exit_code == 0 and order_in(run) == "  insert 5 14\n"
  })
}

test "with --grow, the operations' order is only offered until the table grows" with scenarios {
  (dump, operations, order) = each(
    ("- - 2 - 4", "insert 4 2", "  insert 4 2\n"),
    (
      "- 1 - - 4 - - - - 9 -",
      "insert 9 4 1",
      "  insert 1 4 9\n  That's for a table that starts with 11 slots and doesn't grow.\n",
    ),
  )
  with_files([], () => {
    write_file("ops", operations)
    run = check_with("--hash 'k mod m' --grow 5,11 --load 0.5", dump)
    expect run.exit_code == 0 and order_in(run) == order
  })
}

test "a grown table's order says what table it's for" with scenarios {
  with_files([("ops", "insert 7 15 75\n")], () => {
    run = check_with("--hash 'k mod m' --grow 4,8 --load 0.5", "7 - - 75 - - - 15\n")
    expect run == printed(0, """
      PASS: the table is what the operations should give.
      The table has 8 slots, with 3 keys and 0 tombstones.

      Operations
        Line 1 grows the table to 8 slots, at 'insert 75'.
        This is exactly the correct table.

      Insertion order
        insert 15 7 75
        That's for a table that starts with 8 slots and doesn't grow.

      What had to come first, unless a deleted key's slot was reused or the table grew
        15 before 7
      """)
  })
}

test "a grown table that has no insert line gets no word about one" with scenarios {
  (dump, order) = each(
    ("- - - X - - - -", "  There are no keys to insert.\n"),
    (
      "- 7 - - - - - -",
      "  There's none, since inserting never cuts a key off or stores it twice.\n",
    ),
    (
      "1 2 3 4 5 6 7 0",
      "  There's none, since these keys would each have to arrive before the next:\n  2, 3, 4, 5, 6, 7, 0, 1, and then 2 again.\n",
    ),
  )
  with_files([], () => {
    write_file("ops", "insert 7 15 75")
    expect order_in(check_with("--hash 'k mod m' --grow 4,8 --load 0.5", dump)) == order
  })
}

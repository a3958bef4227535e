// How a report shows a table's growths and its size.
import server/scenarios
import ../main { check_with, printed, with_files }

test "a right table that grew passes" with scenarios {
  with_files([("ops", "insert 8 3 13")], () => {
    run = check_with("--hash 'k mod m' --grow 5,10 --load 0.5", "- - - 13 3 - - - 8 -")
    expect run == printed(0, """
      PASS: the table is what the operations should give.
      The table has 10 slots, with 3 keys and 0 tombstones.

      Operations
        Line 1 grows the table to 10 slots, at 'insert 13'.
        This is exactly the correct table.

      Insertion order
        insert 13 3 8
        That's for a table that starts with 10 slots and doesn't grow.

      What had to come first, unless a deleted key's slot was reused or the table grew
        13 before 3
      """)
  })
}

test "each growth has a line, and --size is the dump's size" with scenarios {
  operations = "insert 4 7\ninsert 7\ninsert 2 8\ndelete 2\ninsert 20\ninsert 30\ndelete 7"
  with_files([("ops", operations)], () => {
    run = check_with(
      "--hash 'k mod m' --grow 3,6,13 --load 2/3 --size 13",
      "- - - - 4 30 - X 20 8 - - -",
    )
    expect run == printed(0, """
      PASS: the table is what the operations should give.
      The table has 13 slots, with 4 keys and 1 tombstone.

      Operations
        Line 3 grows the table to 6 slots, at 'insert 2'.
        Line 6 grows the table to 13 slots, at 'insert 30'.
        This is exactly the correct table, with tombstones that insertions reuse.

      Insertion order
        With slot 7 already taken, and deleted from afterward:
        insert 4 30 20 8
        That's for a table that starts with 13 slots and doesn't grow.

      What had to come first, unless a deleted key's slot was reused or the table grew
        4 before 30
        20 before 8
      """)
  })
}

test "a table of the wrong size fails, and isn't compared slot by slot" with scenarios {
  with_files([("ops", "delete 1")], () => {
    expect check_with("--hash 'k mod m' --grow 1,4 --load 0.5", "8 4 - -") == printed(1, """
      FAIL: the table isn't what the operations should give.
      The table has 4 slots, with 2 keys and 0 tombstones.

      Mistakes that reproduce the dump
        None of the common ones does.

      Operations
        Shouldn't be there: 4 and 8.
        A correct table has 1 slot.

      Insertion order
        insert 8 4
        That's for a table that starts with 4 slots and doesn't grow.

      What had to come first, unless a deleted key's slot was reused or the table grew
        8 before 4
      """)
  })
}

test "a size that's too large to make does no harm" with scenarios {
  with_files([("ops", "insert 0 -1")], () => {
    run = check_with("--hash 'k mod m' --grow 3,9223372036854775807 --load 0.5", "0 - -1")
    expect run.exit_code == 1
    expect run.stdout.contains("""
      Operations
        Line 1 grows the table to 9,223,372,036,854,775,807 slots, at 'insert -1'.
        A correct table has 9,223,372,036,854,775,807 slots.
      """)
  })
}

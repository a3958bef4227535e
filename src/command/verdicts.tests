// Which tables pass and which fail, when they don't grow.
import server/scenarios { run_command, write_file }
import ../main { check, check_against, printed, with_files }

test "unreachable and duplicate keys are shown" with scenarios {
  with_files([], () => {
    expect check("7 7 - 14 X 7 -") == printed(1, """
      FAIL: some keys can't be found.
      The table has 7 slots, with 4 keys and 1 tombstone.

      Mistakes that reproduce the dump
        Give the operations with --ops to have the common ones replayed.

      Unreachable keys
        14 is in slot 3, but a search from slot 0 stops at empty slot 2.

      Duplicate keys
        7 is in slots 0, 1 and 5.

      Insertion order
        There's none, since inserting never cuts a key off or stores it twice.
      """)
    expect check("3 3 -").stdout.starts_with("FAIL: some keys are stored more than once.")
  })
}

test "each key that an empty slot cuts off is shown, even past a tombstone" with scenarios {
  with_files([], () => {
    expect check("7 7 - 14 X 21 -\n") == printed(1, """
      FAIL: some keys can't be found.
      The table has 7 slots, with 4 keys and 1 tombstone.

      Mistakes that reproduce the dump
        Give the operations with --ops to have the common ones replayed.

      Unreachable keys
        14 is in slot 3, but a search from slot 0 stops at empty slot 2.
        21 is in slot 5, but a search from slot 0 stops at empty slot 2.

      Duplicate keys
        7 is in slots 0 and 1.

      Insertion order
        There's none, since inserting never cuts a key off or stores it twice.
      """)
  })
}

test "a full table that no order explains passes, and shows why there's none" with scenarios {
  with_files([], () => {
    expect check("2 0 1") == printed(0, """
      PASS: every key can be found, and reusing a deleted key's slot explains the table.
      The table has 3 slots, with 3 keys and 0 tombstones.
      No slot is empty, so even a misplaced key is found. Give the operations with --ops to check the slots.

      Insertion order
        There's none, since these keys would each have to arrive before the next:
        0, 1, 2, and then 0 again.
      """)
  })
}

test "a full table with every key misplaced passes, with a warning" with scenarios {
  with_files([], () => {
    expect check("3 0 1 2") == printed(0, """
      PASS: every key can be found, and reusing a deleted key's slot explains the table.
      The table has 4 slots, with 4 keys and 0 tombstones.
      No slot is empty, so even a misplaced key is found. Give the operations with --ops to check the slots.

      Insertion order
        There's none, since these keys would each have to arrive before the next:
        0, 1, 2, 3, and then 0 again.
      """)
  })
}

test "a cycle only fails if the operations are given, and don't leave it" with scenarios {
  with_files([], () => {
    expect check("1 2").exit_code == 0
    expect check_against("1 2", "insert 0 2\ndelete 0\ninsert 1").exit_code == 0
    expect check_against("1 2", "insert 1 2").exit_code == 1
  })
}

test "a table that the operations give passes, even with a cycle" with scenarios {
  with_files([], () => {
    expect check_against("1 0", "insert 2 0 5\ndelete 2\ninsert 1") == printed(0, """
      PASS: the table is what the operations should give.
      The table has 2 slots, with 2 keys and 0 tombstones.

      Operations
        Line 1 can't insert 5, since the table is full.
        This is exactly the correct table, with tombstones that insertions reuse.

      Insertion order
        There's none, since these keys would each have to arrive before the next:
        0, 1, and then 0 again.
      """)
  })
}

test "a sound table fails if the operations don't give it" with scenarios {
  with_files([], () => {
    expect check_against("- 4 -", "insert 3 1") == printed(1, """
      FAIL: the table isn't what the operations should give.
      The table has 3 slots, with 1 key and 0 tombstones.

      Mistakes that reproduce the dump
        None of the common ones does.

      Operations
        Should be there: 1 and 3.
        Shouldn't be there: 4.
        Against the nearest correct table:
          slot 0 has nothing in place of 3
          slot 1 has 4 in place of 1

      Insertion order
        insert 4
      """)
  })
}

test "a table that only fails by its slots is said to be possibly sound" with scenarios {
  with_files([], () => {
    expect check_against("- - - 13 3 - - - 8 -", "insert 8 3 13") == printed(1, """
      FAIL: the table isn't what the operations should give.
      The table has 10 slots, with 3 keys and 0 tombstones.
      It has the right keys and finds them all, so the program may be sound but work another way.

      Mistakes that reproduce the dump
        None of the common ones does.

      Operations
        Against the nearest correct table:
          slot 3 has 13 in place of 3
          slot 4 has 3 in place of 13

      Insertion order
        insert 13 3 8

      What had to come first, unless a deleted key's slot was reused
        13 before 3
      """)
  })
}

test "a table that shifts keys back passes, from files with CR LF" with scenarios {
  dump = "0: 18\r\n1: 0\r\n2: null\r\n3: null\r\n4: null\r\n5: null\r\n6: -3\r\n"
  with_files([], () => {
    write_file("dump", dump)
    write_file("ops", "Add 4, -3, 0, 18\r\nlookup 18\r\nremove 4\r\n")
    expect run_command("dump --hash 'h(k) = (3k + 1) mod m' --ops ops") == printed(0, """
      PASS: the table is what the operations should give.
      The table has 7 slots, with 3 keys and 0 tombstones.

      Operations
        This is exactly the correct table, with deletions that shift later keys back.

      Insertion order
        insert -3 0 18

      What had to come first, unless a deleted key's slot was reused
        -3 before 18
      """)
  })
}

test "a deletion needs no tombstone before an empty slot" with scenarios {
  with_files([], () => {
    expect check_against("X 5 - - -", "insert 0 5 3\ndelete 0 3") == printed(0, """
      PASS: the table is what the operations should give.
      The table has 5 slots, with 1 key and 1 tombstone.

      Operations
        This is exactly the correct table, with tombstones that insertions reuse, and no new tombstone when the next slot is empty.

      Insertion order
        With slot 0 already taken, and deleted from afterward:
        insert 5
      """)
  })
}

test "a deletion may clear the tombstones before an empty slot, around the end" with scenarios {
  with_files([], () => {
    write_file("ops", "insert 6 13 2 9\ndelete 6 2 13")
    run = run_command("- --hash 'k mod 7' --ops ops --size 7", input: "- - X 9 - - -")
    expect run == printed(0, """
      PASS: the table is what the operations should give.
      The table has 7 slots, with 1 key and 1 tombstone.

      Operations
        This is exactly the correct table, with tombstones that insertions reuse, and tombstones cleared back from an empty slot.

      Insertion order
        With slot 2 already taken, and deleted from afterward:
        insert 9
      """)
  })
}

test "a program that spares a tombstone needn't reuse the others" with scenarios {
  with_files([], () => {
    expect check_against("X 7 14 - - - -", "insert 0 7 4\ndelete 0 4\ninsert 14") == printed(0, """
      PASS: the table is what the operations should give.
      The table has 7 slots, with 2 keys and 1 tombstone.

      Operations
        This is exactly the correct table, with tombstones that are only reused when no slot is empty, and no new tombstone when the next slot is empty.

      Insertion order
        With slot 0 already taken, and deleted from afterward:
        insert 7 14

      What had to come first, unless a deleted key's slot was reused
        7 before 14
      """)
  })
}

// Which mistakes are named, and how they're worded.
import server/scenarios
import ../main { check_against, check_with, printed, with_files }

test "careless deletion is named" with scenarios {
  with_files([], () => {
    expect check_against("- - - - 17 - 6", "insert 10 17 6\ndelete 10") == printed(1, """
      FAIL: some keys can't be found.
      The table has 7 slots, with 2 keys and 0 tombstones.

      Mistakes that reproduce the dump
        - deletion empties the slot, with no tombstone or shifting
          It first goes wrong at 'delete 10', on line 2.

      Unreachable keys
        17 is in slot 4, but a search from slot 3 stops at empty slot 3.

      Operations
        Against the nearest correct table, with tombstones that insertions reuse:
          slot 3 has nothing in place of a tombstone

      Insertion order
        There's none, since inserting never cuts a key off or stores it twice.
      """)
  })
}

test "emptying a slot isn't blamed until the next slot has a key" with scenarios {
  with_files([], () => {
    operations = "insert 10 17 6 1\ndelete 6\ndelete 10"
    expect check_against("- 1 - - 17 - -", operations) == printed(1, """
      FAIL: some keys can't be found.
      The table has 7 slots, with 2 keys and 0 tombstones.

      Mistakes that reproduce the dump
        - deletion empties the slot, with no tombstone or shifting
          It first goes wrong at 'delete 10', on line 3.

      Unreachable keys
        17 is in slot 4, but a search from slot 3 stops at empty slot 3.

      Operations
        Against the nearest correct table, with tombstones that insertions reuse, and no new tombstone when the next slot is empty:
          slot 3 has nothing in place of a tombstone

      Insertion order
        There's none, since inserting never cuts a key off or stores it twice.
      """)
  })
}

test "probing that doesn't wrap around is named" with scenarios {
  with_files([("ops", "insert 5 12\ninsert 19 2\n")], () => {
    run = check_with("--hash 'k mod 7' --empty -1 --tombstone -2", "[-1, -1, 2, -1, -1, 5, 12]\n")
    expect run == printed(1, """
      FAIL: the table isn't what the operations should give.
      The table has 7 slots, with 3 keys and 0 tombstones.

      Mistakes that reproduce the dump
        - probing gives up at the last slot, and doesn't wrap around
          It first goes wrong at 'insert 19', on line 2.

      Operations
        Should be there: 19.
        Against the nearest correct table:
          slot 0 has nothing in place of 19

      Insertion order
        insert 2 5 12

      What had to come first, unless a deleted key's slot was reused
        5 before 12
      """)
  })
}

test "each mistake that would store a key twice is named" with scenarios {
  with_files([], () => {
    expect check_against("5 5 - - -\n", "insert 0 5\ndelete 0\ninsert 5\n") == printed(1, """
      FAIL: some keys are stored more than once.
      The table has 5 slots, with 2 keys and 0 tombstones.

      Mistakes that reproduce the dump
        - deletion empties the slot, with no tombstone or shifting
          It first goes wrong at 'delete 0', on line 2.
        - insertion never checks whether the key is already there
          Replayed with tombstones that insertions reuse.
          It first goes wrong at 'insert 5', on line 3.
        - insertion takes the first tombstone, without looking further for the key
          Replayed with tombstones that insertions reuse.
          It first goes wrong at 'insert 5', on line 3.

      Duplicate keys
        5 is in slots 0 and 1.

      Operations
        Against the nearest correct table, with tombstones that insertions reuse:
          slot 0 has 5 in place of a tombstone

      Insertion order
        There's none, since inserting never cuts a key off or stores it twice.
      """)
  })
}

test "a mistake that depends on the deletion style says which it was replayed with" with scenarios {
  with_files([], () => {
    expect check_against("- - - 10 - 24 6", "insert 10 17 24 6\ndelete 17").stdout.contains("""
      Mistakes that reproduce the dump
        - deletion empties the slot, with no tombstone or shifting
          It first goes wrong at 'delete 17', on line 2.
        - probing moves two slots at a time
          Replayed with deletions that shift later keys back.
          It first goes wrong at 'insert 17', on line 1.
      """)
  })
}

test "a program that never reuses a tombstone isn't said to reuse them" with scenarios {
  with_files([], () => {
    expect check_against("X 2", "insert 0\ndelete 0\ninsert 2 4").stdout.contains("""
      Mistakes that reproduce the dump
        - insertion never reuses a tombstone, even when no slot is empty
          Replayed with deletions that leave tombstones.
          It first goes wrong at 'insert 4', on line 3.
      """)
  })
}

test "a growth that doesn't rehash is named" with scenarios {
  with_files([("ops", "insert 4 9\ninsert 12 5")], () => {
    run = check_with("--hash 'k mod m' --grow 5,11,23 --load 0.5", "9 - 12 - 4 5 - - - - -")
    expect run == printed(1, """
      FAIL: some keys can't be found.
      The table has 11 slots, with 4 keys and 0 tombstones.

      Mistakes that reproduce the dump
        - growing copies each slot, and doesn't rehash
          It first goes wrong at 'insert 12', on line 2.

      Unreachable keys
        9 is in slot 0, but a search from slot 9 stops at empty slot 9.
        12 is in slot 2, but a search from slot 1 stops at empty slot 1.

      Operations
        Line 2 grows the table to 11 slots, at 'insert 12'.
        Against the nearest correct table:
          slot 0 has 9 in place of nothing
          slot 1 has nothing in place of 12
          slot 2 has 12 in place of nothing
          slot 9 has nothing in place of 9

      Insertion order
        There's none, since inserting never cuts a key off or stores it twice.
      """)
  })
}

test "a growth that brings a deleted key back is named" with scenarios {
  with_files([("ops", "insert 1 2 3\ndelete 2\ninsert 4\ninsert 5\ndelete 1")], () => {
    run = check_with("--hash '(3k + 1) mod m' --grow 5,11 --load 0.75", "- - 4 - X 5 - 2 - - 3")
    expect run == printed(1, """
      FAIL: the table isn't what the operations should give.
      The table has 11 slots, with 4 keys and 1 tombstone.

      Mistakes that reproduce the dump
        - growing brings deleted keys back
          Replayed with tombstones that insertions reuse.
          It first goes wrong at 'insert 5', on line 4.

      Operations
        Line 4 grows the table to 11 slots, at 'insert 5'.
        Shouldn't be there: 2.
        Against the nearest correct table, with tombstones that insertions reuse:
          slot 7 has 2 in place of nothing

      Insertion order
        With slot 4 already taken, and deleted from afterward:
        insert 4 5 2 3
        That's for a table that starts with 11 slots and doesn't grow.
      """)
  })
}

test "a table that grew too soon fails, though it may be sound" with scenarios {
  with_files([("ops", "insert 1 5\ninsert 10")], () => {
    run = check_with("--hash 'k mod m' --grow 4,8,16 --load 0.75", "- 1 10 - - 5 - -")
    expect run == printed(1, """
      FAIL: the table isn't what the operations should give.
      The table has 8 slots, with 3 keys and 0 tombstones.
      It has the right keys and finds them all, so the program may be sound but work another way.

      Mistakes that reproduce the dump
        - the table grows at the load, and not only above it
          It first goes wrong at 'insert 10', on line 2.

      Operations
        A correct table has 4 slots.

      Insertion order
        insert 1 10 5
        That's for a table that starts with 8 slots and doesn't grow.
      """)
  })
}

test "a table that never grew lacks the keys that it had no room for" with scenarios {
  with_files([("ops", "insert 3 5\ninsert 4 6")], () => {
    run = check_with("--hash 'k mod m' --grow 2,3 --load 0.5", "5 3")
    expect run == printed(1, """
      FAIL: the table isn't what the operations should give.
      The table has 2 slots, with 2 keys and 0 tombstones.

      Mistakes that reproduce the dump
        - the table never grows
          It first goes wrong at 'insert 5', on line 1.

      Operations
        Line 1 grows the table to 3 slots, at 'insert 5'.
        Line 2 can't insert 6, since the table is full.
        Should be there: 4.
        A correct table has 3 slots.

      Insertion order
        insert 3 5

      What had to come first, unless a deleted key's slot was reused
        3 before 5
      """)
  })
}

test "a mistake in growing is worded last in a pair" with scenarios {
  with_files([("ops", "insert 4 9\ninsert 12\ninsert 7 18\ndelete 7")], () => {
    run = check_with("--hash 'k mod m' --grow 5,11 --load 0.5", "- - 12 - 9 4 - - 18 - -")
    expect run == printed(1, """
      FAIL: some keys can't be found.
      The table has 11 slots, with 4 keys and 0 tombstones.

      Mistakes that reproduce the dump
        - deletion empties the slot, with no tombstone or shifting, and growing rehashes with the old size
          It first goes wrong at 'insert 12', on line 2.

      Unreachable keys
        12 is in slot 2, but a search from slot 1 stops at empty slot 1.
        9 is in slot 4, but a search from slot 9 stops at empty slot 9.
        18 is in slot 8, but a search from slot 7 stops at empty slot 7.

      Operations
        Line 2 grows the table to 11 slots, at 'insert 12'.
        Against the nearest correct table, with tombstones that insertions reuse:
          slot 1 has nothing in place of 12
          slot 2 has 12 in place of nothing
          slot 4 has 9 in place of 4
          slot 5 has 4 in place of nothing
          slot 7 has nothing in place of a tombstone
          slot 9 has nothing in place of 9

      Insertion order
        There's none, since inserting never cuts a key off or stores it twice.
      """)
  })
}

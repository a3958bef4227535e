# hashcheck

hashcheck helps a lab assistant to find out why a student's hash table loses keys. It's for tables
that use linear probing, where a key whose slot is taken goes into the next free one.

You give it a dump, which lists what's in each of the table's slots, and the assigned hash formula.
It shows the keys that a search can't reach, and works out an insertion order that explains the
layout. If you also give it the operations that were performed, it replays them with common mistakes,
and names the ones that reproduce the dump.

## Checking a table
Run `stet build`, which writes the command to tmp/main. In this example, a student inserted four keys
into seven slots and deleted one. The `-` has the dump read from standard input.

    $ printf 'insert 10 17 3 6\ndelete 10\n' > tmp/ops
    $ echo '[None, None, None, None, 17, 3, 6]' | tmp/main - --hash 'k mod 7' --ops tmp/ops
    FAIL: some keys can't be found.
    The table has 7 slots, with 3 keys and 0 tombstones.

    Mistakes that reproduce the dump
      - deletion empties the slot, with no tombstone or shifting
        It first goes wrong at 'delete 10', on line 2.

    Unreachable keys
      17 is in slot 4, but a search from slot 3 stops at empty slot 3.
      3 is in slot 5, but a search from slot 3 stops at empty slot 3.

    Operations
      Against the nearest correct table, with tombstones that insertions reuse:
        slot 3 has nothing in place of a tombstone

    Insertion order
      There's none, since inserting never cuts a key off or stores it twice.

The operations can be left out. This table passes, and each `-` in it is an empty slot.

    $ echo '13 1 7 - - - 6' | tmp/main - --hash 'k mod 7'
    PASS: every key can be found, and an insertion order explains the table.
    The table has 7 slots, with 4 keys and 0 tombstones.

    Insertion order
      insert 6 13 1 7

    What had to come first, unless a deleted key's slot was reused
      6 before 13
      13 and 1 before 7

These are all of the options. [Input](#input) says how to write each of them.

    tmp/main DUMP --hash FORMULA [--ops FILE] [--size N] [--grow SIZES --load LOAD]
             [--empty WORD] [--tombstone WORD]

The command exits with 0 if the table passes, 1 if it fails, 2 for bad input and 3 if output was lost.
Read [Limits](#limits) before you mark a student by its verdict.

## How a table is judged
A key's home is the slot that the formula gives it. A search starts there, and stops at the key or at
an empty slot. It goes past a tombstone, which marks the slot of a key that was deleted.

**Without the operations,** a table passes if a search finds every key that's in it, and none is
stored twice. No mistake is named.

**With the operations,** a table has to match one of seven correct styles, slot for slot. The first
three are these:

1. A deletion leaves a tombstone, and insertions reuse tombstones.
2. A deletion leaves a tombstone, and insertions only reuse one when no slot is empty.
3. A deletion shifts later keys back, and leaves no tombstone.

The other four pair either way of reusing tombstones with either of these ways to delete:

- If the next slot is already empty, the key's slot is emptied. Otherwise it gets a tombstone.
- A deletion does the same, but when it empties the slot, it also empties the unbroken row of
  tombstones just before it.

Both wrap around. Ties go to the first three styles, then the first way, then the second, and within
each to tombstones that insertions reuse.

If no style matches, the operations are replayed with each of the 31 mistakes that src/program.stet
lists. They're in hashing, probing, inserting, deleting and growing.

## Which order is offered
Most tables can be explained by many orders. A table that passes against its operations is offered
their order, so the second example's reads `insert 1 6 13 7` if that's what was run. The keys go
earliest first, each by the insertion that last added it. Inserting a key that's already there adds
nothing, and nor does an insertion that a full table refuses. Keys that ended up deleted aren't listed.

A table that fails, has grown or is checked without `--ops` gets an order by slot. It goes once
around the table, from just after the last slot that no key went past. With `--grow`, a table that's
still at its first size hasn't grown.

**An order is only offered if it rebuilds the dump.** The operations' order doesn't when a key took
a deleted key's slot that an earlier key had gone past. In 7 slots, `insert 0 7`, `delete 0` and
`insert 14` leave 14 in slot 0 and 7 in slot 1, but `insert 7 14` would swap them. Such a table gets
the order by slot too, which here is `insert 14 7`.

## Tables that grow
Give the sizes with `--grow` and the load with `--load`. Each needs the other, and `--ops`.

    $ printf 'insert 4 9\ninsert 12 5\n' > tmp/ops
    $ echo '9 - 12 - 4 5 - - - - -' | tmp/main - --hash 'k mod m' --ops tmp/ops --grow 5,11,23 --load 0.5
    FAIL: some keys can't be found.
    The table has 11 slots, with 4 keys and 0 tombstones.

    Mistakes that reproduce the dump
      - growing copies each slot, and doesn't rehash
        It first goes wrong at 'insert 12', on line 2.

    Unreachable keys
      9 is in slot 0, but a search from slot 9 stops at empty slot 9.
      12 is in slot 2, but a search from slot 1 stops at empty slot 1.

    Operations
      Line 2 grows the table to 11 slots, at 'insert 12'.
      Against the nearest correct table:
        slot 0 has 9 in place of nothing
        slot 1 has nothing in place of 12
        slot 2 has 12 in place of nothing
        slot 9 has nothing in place of 9

    Insertion order
      There's none, since inserting never cuts a key off or stores it twice.

The table starts at the first size. Inserting a key that the program's search doesn't find grows it
once, to the next size, if its keys plus one exceed the load times its slots. It never shrinks, and
at the last size it fills up. Growing drops the tombstones and reinserts the keys in slot order.

The new key can go in before growing or after, so the seven styles make fourteen correct programs.
Ties go by style, and then to the key going in first. A report names only the style.

A dump of a listed but wrong size fails, and `A correct table has 11 slots.` takes the place of the
nearest table. Unreachable keys, duplicates and the insertion order go by the dump's own size. So
when a dump is larger than the first size, the student's own program may not rebuild it from the
order, and the `insert` line is followed by one such as:

    That's for a table that starts with 11 slots and doesn't grow.

## Input
Keys are 64-bit whole numbers. In both files, the case of ASCII letters doesn't matter. The table's
size is the number of slots that were read. Give the assigned number of slots, as in `--size 7`, to
have a dump of any other size refused before the formula is applied to its keys. It has to be a whole
number of at least 1.

- **The dump** is a file, or `-` for standard input. It's either one line with commas or spaces
  between the slots, or a line for each slot, as in `0: 22`, numbered from 0.
  - An empty slot is `-`, `_`, `.`, `empty`, `none`, `null`, `nil`, or nothing after the colon.
  - A tombstone is `x`, `del`, `deleted` or `tombstone`.
  - A comment starts with `#`. It has a line to itself, or follows a numbered slot's value, as in
    `0: 5 # first`. Any other `#` may be a slot, so it's refused.
  - Tabs work as spaces. But in a one-line dump without commas, a tab is refused if it has no slot
    before it, since the previous tab or the start of the line. A single tab after the last slot is
    fine.
  - Give the student's own markers, as in `--empty -1 --tombstone -2`. Padding and the case of
    ASCII letters don't matter, so `0` matches `000`. One that has a `#` is refused. So is a one-line
    dump whose separators would split a marker or swallow a blank one.
  - A marker's brackets and colons belong to it, in any slot, as in `--empty '[]'` or
    `--empty Slot::Empty`. But a line that can be read with them as the list's brackets, or as slot 0's
    colon, is read that way. So `[7]` and `0:7` are the key 7, even if one of them is given as a marker.
    With `--empty :empty`, the line `0 :empty` is one empty slot, and not a key and an empty slot.
    `--size 2` catches that.
- **The formula** is written as in `h(k) = (3k + 1) mod m`, and the `h(k) =` is optional. The key is
  `k`, `x` or `key`, and the number of slots is `m` or `size`. It can use whole numbers,
  parentheses, `+ - * /`, `mod` or `%`, `^` or `**` for a power, and `abs(...)`. `mod` binds as `*`
  does, so `1 + k mod 7` is `1 + (k mod 7)`. Division rounds down, and `-1 mod 7` is 6. A formula
  with two names for the key, such as `3 x k`, is refused.
- **The operations** are lines such as `insert 22 13`, `delete 22` and `search 13`. `add`, `remove`,
  `find` and `lookup` work too. A `#` starts a comment anywhere. A file with nothing but blanks and
  comments is refused, but searches alone are accepted.
- **The sizes** are two or more rising whole numbers of at least 1, as in `5,11,23`. The dump has to
  have one of them, and `--size` still means the dump's. The formula has to use `m` or `size`, and to
  give every operation's key a slot at each of the sizes.
- **The load** is a decimal or a fraction, as in `0.75` or `2/3`, above 0 and below 1. It isn't rounded.

## Limits
A table can fail although the student's program is right.

- **A sound program can work another way.** No list has every one, so a program that shrinks its
  table, or grows it by another rule, can fail and even have a mistake named. When a table fails
  against its operations with no unreachable, duplicate, missing or extra key, the report's third
  line is:

      It has the right keys and finds them all, so the program may be sound but work another way.

- **A formula that's copied from a program may mean something else here.** `^` is a power, and isn't
  XOR. `%` of a negative key isn't C's or Java's, since `-3 % 7` is 4 here and -3 there.

A table can pass although the student's program is wrong.

- **Without the operations, a key that was dropped altogether leaves no trace.**
- **Without the operations, any table with no empty slot and no duplicate passes,** since a right
  program can leave it. A tombstone isn't an empty slot. The report's third line is then:

      No slot is empty, so even a misplaced key is found. Give the operations with --ops to check the slots.

- **Without `--size`, a dump that has lost slots looks like a smaller table.** That happens when it's
  cut short, and when it has a blank last cell or blanks between spaces.
- **Without `--size`, a table that's larger than the formula's modulus can pass.** By `k mod 7`, the
  ten slots `- - - - - - 6 13 - -` pass against `insert 6 13`, though in seven 13 belongs in slot 0.

A mistake that's named is a lead, and the student's code has the last word.

- **Several mistakes can give the same small table.**
- **Only one way for shifting to forget the wraparound is replayed.** It moves a key if its home is at
  or before the hole. A student who forgets it in another way may have no mistake named, or only others.
- **"It first goes wrong" goes by the first program that fits,** which may not be the student's. So it
  can point at a step that the student's program got right.

## What's proved
The compiler proves these for every table, on any run that finishes. They start from the input as it
was read, and from each key's home. They end at the findings that the report is worded from. Reading,
evaluating the formula, wording and not crashing are only tested.

The "correct programs" are the checker's own replays of the seven styles, or with `--grow` the
fourteen. That each picks the slots that its description says is only tested.

- **The order.** An offered order rebuilds the dump slot for slot: start with only the dump's
  tombstones, and put each key into the first empty slot from its home. The order has each of the
  dump's keys once, and no other. If some order rebuilds a dump that has no duplicate, one is offered.
- **Which order.** A table that passes against its operations, and hasn't grown, is offered their
  order if that rebuilds it. In every other case, `--ops` doesn't change the order. It never changes
  which keys are said to come before which.
- **What came first.** If a key is said to come before another, it does so in every order that
  rebuilds the dump. The student's real order can differ, if a deleted key's slot was reused or the
  table grew. In a cycle that's shown, each key went past the slot of the one before it.
- **Unreachable keys.** A key in the dump is called unreachable just when a search misses it, and it
  comes with the first empty slot on its way. Duplicates are reported just when some key is stored
  twice.
- **The right keys.** These are the keys that were inserted and not deleted since, apart from any
  that a table full at its last size refused. Each correct program ends with just those, once each,
  where a search finds them. So growing correctly never loses, doubles or brings back a key. The keys
  that are said to be missing or extra are exactly the dump's differences from the right keys.
- **The size.** Every correct program ends with the size that the rule for growing gives, with the
  load compared exactly. A dump is said to have the wrong size just when it has another. Without
  `--grow`, every replay ends at the size it began with, even a mistaken one.
- **The verdict without operations.** A table passes just when a search finds every key that's in
  it, and none is stored twice. So it can pass although a key was dropped altogether.
- **The verdict with operations.** A table passes just when a correct program gives it. It then has
  no mistake named, and would pass without the operations too. A table never passes if it has an
  unreachable key, has the wrong size or lacks one of the right keys.
- **The warnings.** "The program may be sound" is chosen just when a table fails against its
  operations, yet has just the right keys, once each, where a search finds them. "No slot is empty" is
  chosen just when a table with no empty slot passes without operations.
- **The command.** It prints the report, and exits with 0 for a pass and 1 for a failure, or with 3
  if the output couldn't be written. If it refuses a file or the formula, it exits with 2 and prints
  no report. It always refuses a dump whose size `--size` or `--grow` rules out, and an empty list of
  operations.

## What's checked on every run
A mistake is named only after its replay has been compared with the whole dump, size included,
and it's proved that nothing skips that comparison.

## What's only tested
- Tests check how the files, the sizes and the load are read, which input is refused, and that a
  matching `--size` changes nothing. They compare each formula's result with a plain model's.
- They check how the report is worded from the findings, its PASS or FAIL included, and which keys and
  slots are listed as duplicates.
- They check which of a table's orders is the one by slot.
- They check that the "before" lines leave nothing out, and that none is spare. The lines are compared
  with all the orders of every layout of up to 4 slots. On larger tables, random orders that respect
  them have to rebuild the dump.
- They check that each correct program and each mistake picks the slots that its description says,
  that every mistake that fits is named, and where it first goes wrong.
- They check that the shortcuts for speed never change a mistake's table, or drop a replay that gives
  the dump.
- They check which correct table is nearest, which program wins a tie, which slots differ, which
  insertions a full table refuses, and which are listed as growing it.

Run `stet prove` for the proofs, and `stet test --scripts` for the tests. Each module's tests are
beside it in src/, and those of the whole command are in src/main.tests and src/command/. In test/,
fixed_tables.py and growing_tables.py compare the printed reports with the separately written tables
of students.py, and the scripts whose names start with `speed_` try large inputs.

## Speed
Without operations, the time is linear, and a million slots take 0.2 s. With them, it depends on how
many replays are needed. On four cores, a million slots and 750,000 operations took 0.5 s for a
correct table, 3 s for one mistake, and 10 s to rule out every pair. When the table doubled its way
to that size, they took 1.5 s, 17 s and 90 s. No table larger than the dump is ever made.

A nearly empty table is quick too, when many keys have come and gone. A replay indexes its table once
its searches get long, and is dropped once it has a key that the dump can't account for. With 10,007
slots and 101,000 operations, ruling out every pair took 1 s. With 100,003 slots and 750,000
operations, it took 15 s, and a correct table took 0.3 s.

Replays can still take quadratic time in these cases.
- The keys make a long run and are then deleted, whether or not they collide. Ruling out every pair
  took from 1 to 10 s for 100,000 consecutive keys, of which half were deleted.
- One key is inserted and deleted over and over, since the index can't follow steps that grow, as in
  quadratic probing. With 10,007 slots and 100,000 operations, every pair took 8 s.
- A mistake in growing crowds the keys into one long run, as copying slots does. Every pair took 21 s
  for 100,000 random keys in a table that doubled at a load of 0.75. A large dump that has no
  tombstone, after many deletions, can take minutes with `--grow`.

# hashcheck

Examines a student's dump of a hash table that uses linear probing. It shows the keys that a search
can't reach, works out an insertion order that explains the layout, and names the common mistakes
that reproduce the dump.

Build it with `stet build`, which writes tmp/main.

    tmp/main DUMP --hash FORMULA [--ops FILE] [--size N] [--empty WORD] [--tombstone WORD]

It exits with 0 if the table passes, 1 if it fails, 2 for bad input and 3 if output was lost.

## Examples

    $ echo '13 1 7 - - - 6' | tmp/main - --hash 'k mod 7'
    PASS: every key can be found, and an insertion order explains the table.
    The table has 7 slots, with 4 keys and 0 tombstones.

    Insertion order
      insert 6 13 1 7

    What had to come first, unless a deleted key's slot was reused
      6 before 13
      13 and 1 before 7

With the operations, it also replays mistakes:

    $ printf 'insert 10 17 3 6\ndelete 10\n' > tmp/ops
    $ echo '[None, None, None, None, 17, 3, 6]' | tmp/main - --hash 'k mod 7' --ops tmp/ops
    FAIL: some keys can't be found.
    The table has 7 slots, with 3 keys and 0 tombstones.

    Mistakes that reproduce the dump
      - deletion empties the slot, with no tombstone or shifting
        It first goes wrong at 'delete 10', on line 2.

    Unreachable keys
      17 is in slot 4, but a search from slot 3 stops at empty slot 3.
      3 is in slot 5, but a search from slot 3 stops at empty slot 3.

    Operations
      Against the nearest correct table, with tombstones that insertions reuse:
        slot 3 has nothing in place of a tombstone

    Insertion order
      There's none, since inserting never cuts a key off or stores it twice.

src/program.stet lists the 23 mistakes, in hashing, probing, inserting and deleting. Several can
give the same small table, so one that's named is a lead, and the student's code has the last word.

With the operations, a table has to match one of seven correct styles, slot for slot. Three are
reusing tombstones, reusing them only when no slot is empty, and shifting keys back. The other four
pair either way of reusing tombstones with either of these ways to delete:

- If the next slot is already empty, the key's slot is emptied. Otherwise it gets a tombstone.
- The same, but emptying the slot also empties the unbroken row of tombstones just before it.

Both wrap around. Ties go to the first three styles, then the first way, then the second, and within
each to tombstones that insertions reuse.

No list has every sound program, so one that works another way, such as by growing its table, can
fail and even have a mistake named. When a table fails against its operations with no unreachable,
duplicate, missing or extra key, the report's third line is:

    It has the right keys and finds them all, so the program may be sound but work another way.

Without the operations, any table with no empty slot and no duplicate passes, since a right program
can leave it. A tombstone isn't an empty slot. The report's third line is then:

    No slot is empty, so even a misplaced key is found. Give the operations with --ops to check the slots.

## Input
Keys are 64-bit whole numbers. In both files, `#` starts a comment, and case doesn't matter. The
table's size is the number of slots that were read, so a dump that's cut short looks like a smaller
table. Give the assigned number of slots, as in `--size 7`, to have a dump of any other size refused
before the formula is applied to its keys. It has to be a whole number of at least 1.

- **The dump** is a file, or `-` for standard input. It's either one line with commas or spaces
  between the slots, or a line for each slot, as in `0: 22`, numbered from 0.
  - An empty slot is `-`, `_`, `.`, `empty`, `none`, `null`, `nil`, or nothing after the colon.
  - A tombstone, which marks a deleted key's slot, is `x`, `del`, `deleted` or `tombstone`.
  - Give the student's own markers, as in `--empty -1 --tombstone -2`. Case and padding don't
    matter, so `0` matches `000`. One that has a `#` is refused. So is a one-line dump whose
    separators would split a marker or swallow a blank one.
- **The formula** is written as in `h(k) = (3k + 1) mod m`, and the `h(k) =` is optional. The key is
  `k`, `x` or `key`, and the number of slots is `m` or `size`. It can use whole numbers,
  parentheses, `+ - * /`, `mod` or `%`, `^` or `**` for a power, and `abs(...)`. `mod` binds as `*`
  does, so `1 + k mod 7` is `1 + (k mod 7)`. Division rounds down, and `-1 mod 7` is 6. A formula
  with two names for the key, such as `3 x k`, is refused.
- **The operations** are lines such as `insert 22 13`, `delete 22` and `search 13`. `add`, `remove`,
  `find` and `lookup` work too. A file with nothing but blanks and comments is refused, but searches
  alone are accepted.

## What's proved
These hold for every table, given the slots and operations that were read, and the home that the
formula gives each key. They're about the findings that the report is worded from, and about runs
that finish: that nothing crashes is only tested.

- **The order.** Putting each key of an offered order into the first empty slot from its home
  rebuilds the dump slot for slot, starting from a table that has only the dump's tombstones. One is
  offered whenever such an order exists, and no key is stored twice.
- **What came first.** If a key is said to come before another, it does so in every such order. In a
  cycle that's shown, each key went past the slot of the one before it.
- **Lost keys.** The keys that are found to be unreachable are exactly those that a search misses,
  and each comes with the first empty slot on its way. Duplicates are reported just when some key is
  stored twice.
- **The correct styles.** After any operations, each of the seven leaves every key where a search
  finds it, stores none twice, and has just the keys that a set with room for that many would have.
  The keys that are said to be missing or extra are the dump's differences from that set.
- **The verdict.** Without operations, a table passes just when a search finds every key and none is
  stored twice. With them, it passes just when one of the seven styles gives it. So a table that one
  of them gives passes either way, and has no mistake named. A table with an unreachable key never
  passes, and nor does one that lacks a key which the given operations should leave.
- **The third line.** A program is said to be possibly sound just when none of the seven styles
  gives its table, yet that has just the right keys, once each, where a search finds them. The
  other warning is chosen just when a table with no empty slot passes without operations.
- **The command.** It prints the report on those findings, and exits with 0 for a pass and 1 for a
  failure, or with 3 if the output couldn't be written. If it refuses a file or the formula, it
  exits with 2 and prints no report. With `--size`, it does so whenever it has read another number
  of slots. No table is judged against an empty list of operations.

## What's checked on every run
A mistake is named only after its replay has been compared with the whole dump, and it's proved that
nothing skips that comparison.

## What's only tested
- Reading the files and evaluating the formula, including which input is refused. Formulas are
  compared with a plain model.
- That a matching `--size` changes nothing.
- The wording of the report from the findings, its PASS or FAIL included, and which keys and slots
  are listed as duplicates.
- That the "before" lines leave nothing out, and that none is spare. They're compared with all the
  orders of every layout of up to 4 slots. On larger tables, random orders that respect them have to
  rebuild the dump.
- That each style and each mistake picks the slots that its description says, that every mistake
  that fits is named, and where it first goes wrong.
- Which correct table is nearest, which style wins a tie, the slots that differ, and the insertions
  that a full table refuses.

test/students.py compares the printed reports with separately written student tables.

## Speed
Without operations, the time is linear, and a million slots take 0.2 s. With them, it depends on how
many replays are needed. On four cores, a million slots and 750,000 operations took 0.9 s for a
correct table, 5 s for one mistake, and about 25 s to rule out every pair.

Replays can take quadratic time when the keys make a long run, whether or not they collide. Ruling
out every pair took 4 s for 5,000 keys that all collide. It took from 1 to 10 s for 100,000
consecutive keys, of which half were deleted.

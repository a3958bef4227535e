# Reviews

## 2027-01-07, at 4a1c2a5
Two bugs: one is slow, and one refuses a good dump. Neither gives a wrong verdict.

**Tried.** About 8,000 random tables of 1 to 11 slots, half with `--grow`, from programs with up to
three mistakes, against a model written for this review. The verdict, the named mistakes, where each
first goes wrong, the unreachable keys and the offered order agreed on all of them. By hand: odd
markers and formulas, 64-bit and 128-bit edges, sizes and loads, a byte order mark, dumps cut short,
a report piped back in, lost output, and long runs of insertions and deletions. Nothing panicked.

### Bug 1. A nearly empty table takes minutes when many keys have come and gone
    awk 'BEGIN { for (k = 0; k < 50000; k++) print "insert " k "\ndelete " k; print "insert 1" }' > tmp/ops
    yes - | head -10007 | xargs | tmp/main - --hash 'k mod m' --ops tmp/ops

**Right answer:** the report in seconds. This is an ordinary stress test, and the table never holds
more than one key. README.md gives 0.5 s for a correct table with 750,000 operations and 16 s to rule
out every pair. It warns of quadratic time only "when the keys make a long run", and these make none.
NOTES.md sets no limit on time, but the owner settled that about long runs of keys.

**What it did:** printed the right report, "Should be there: 1", after 65 s on four cores.

Random keys do it too, and so do right tables. These keep a table a tenth full, by deleting the
oldest key before each insertion, and shift keys back. The final table's longest run is 5 keys, and
the student's program, in Python, takes under 0.4 s.

| Slots | Operations | Dump | Time |
|-|-|-|-|
| 10,007 | 101,000 | one key lost | 102 s |
| 10,007 | 101,000 | right | 0.8 s |
| 50,021 | 505,000 | right | 31 s |
| 100,003 | 750,000 | right | 91 s |

### Bug 2. A one-line dump is refused for a marker that has brackets or a colon
    echo '[] 1 2 []' | tmp/main - --hash 'k mod m' --empty '[]'

**Right answer:** a pass, with 4 slots and 2 keys. README.md takes the student's own markers, and
refuses only one that has a `#`, or that the separators would split or swallow. The same marker works
in `[] 1 [] 3`, so whether a student's dump can be read depends on where the keys fell.

**What it did:** exited with 2, saying `']' isn't a 64-bit whole number, an empty slot or a
tombstone`. `[EMPTY]` and `[ ]` are refused alike when they're in both the first slot and the last.
`Slot::Empty 1 2` with `--empty Slot::Empty` is refused too, with `expected slot 0, but found 'Slot'`.

### Gaps for the owner to decide
README.md or NOTES.md gives the rule behind each of these. All use `k mod m` unless they say otherwise.

1. **A `#` tombstone gets a right student blamed, even with `--size`.** After `insert 0 5` and
   `delete 0` in 5 slots, the lines `0: #`, `1: 5`, `2: -`, `3: -`, `4: -` fail. The `#` is a comment,
   so slot 0 reads as empty, 5 is called unreachable, and careless deletion is named. Nothing warns.
2. **A sound program that works another way fails.** One that checks its load before counting the new
   key leaves `0 1 2 - -` after `insert 0 1 2`. With `--grow 5,11 --load 0.5`, "the table never grows"
   is named first. One that reuses the last tombstone on its way leaves `X 15 10 - -` after
   `insert 0 5 10`, `delete 0 5`, `insert 15`, and fails too. Both get the "may be sound" line.
3. **`^` is a power, but a formula copied from C, Java or Python means XOR.** By `(k ^ 3) % m`, the
   right table `- 2 1 - - - -` fails against `insert 1 2`, with a pair of mistakes named.
4. **Without `--ops`, a dropped key leaves no trace.** `7 - - - - - -` is a plain pass, though it may
   be what's left of `insert 0 7`. A full table of misplaced keys, `3 0 1 2`, passes with a warning.
5. **Without `--size`, blank cells between tabs vanish.** `0`, blank, `2`, blank, `4` passes as a full
   table of 3 slots.
6. **The student's order is sometimes withheld, with no reason given.** This is NOTES.md's open
   question. It came up in 69 of the 2,779 random tables that passed, hadn't grown and were offered
   an order. Keeping an order that rebuilds the dump looks right, since SPEC.md promises it.

# Reviews

## 2027-01-07, at 4a1c2a5
Two bugs: one is slow, and one refuses a good dump. Neither gives a wrong verdict.

**Tried.** About 8,000 random tables of 1 to 11 slots, half with `--grow`, from programs with up to
three mistakes, against a model written for this review. The verdict, the named mistakes, where each
first goes wrong, the unreachable keys and the offered order agreed on all of them. By hand: odd
markers and formulas, 64-bit and 128-bit edges, sizes and loads, a byte order mark, dumps cut short,
a report piped back in, lost output, and long runs of insertions and deletions. Nothing panicked.

### Bug 1. A nearly empty table takes minutes when many keys have come and gone
    awk 'BEGIN { for (k = 0; k < 50000; k++) print "insert " k "\ndelete " k; print "insert 1" }' > tmp/ops
    yes - | head -10007 | xargs | tmp/main - --hash 'k mod m' --ops tmp/ops

**Right answer:** the report in seconds. This is an ordinary stress test, and the table never holds
more than one key. README.md gives 0.5 s for a correct table with 750,000 operations and 16 s to rule
out every pair. It warns of quadratic time only "when the keys make a long run", and these make none.
NOTES.md sets no limit on time, but the owner settled that about long runs of keys.

**What it did:** printed the right report, "Should be there: 1", after 65 s on four cores.

Random keys do it too, and so do right tables. These keep a table a tenth full, by deleting the
oldest key before each insertion, and shift keys back. The final table's longest run is 5 keys, and
the student's program, in Python, takes under 0.4 s.

| Slots | Operations | Dump | Time |
|-|-|-|-|
| 10,007 | 101,000 | one key lost | 102 s |
| 10,007 | 101,000 | right | 0.8 s |
| 50,021 | 505,000 | right | 31 s |
| 100,003 | 750,000 | right | 91 s |

### Bug 2. A one-line dump is refused for a marker that has brackets or a colon
    echo '[] 1 2 []' | tmp/main - --hash 'k mod m' --empty '[]'

**Right answer:** a pass, with 4 slots and 2 keys. README.md takes the student's own markers, and
refuses only one that has a `#`, or that the separators would split or swallow. The same marker works
in `[] 1 [] 3`, so whether a student's dump can be read depends on where the keys fell.

**What it did:** exited with 2, saying `']' isn't a 64-bit whole number, an empty slot or a
tombstone`. `[EMPTY]` and `[ ]` are refused alike when they're in both the first slot and the last.
`Slot::Empty 1 2` with `--empty Slot::Empty` is refused too, with `expected slot 0, but found 'Slot'`.

### Gaps for the owner to decide
README.md or NOTES.md gives the rule behind each of these. All use `k mod m` unless they say otherwise.

1. **A `#` tombstone gets a right student blamed, even with `--size`.** After `insert 0 5` and
   `delete 0` in 5 slots, the lines `0: #`, `1: 5`, `2: -`, `3: -`, `4: -` fail. The `#` is a comment,
   so slot 0 reads as empty, 5 is called unreachable, and careless deletion is named. Nothing warns.
2. **A sound program that works another way fails.** One that checks its load before counting the new
   key leaves `0 1 2 - -` after `insert 0 1 2`. With `--grow 5,11 --load 0.5`, "the table never grows"
   is named first. One that reuses the last tombstone on its way leaves `X 15 10 - -` after
   `insert 0 5 10`, `delete 0 5`, `insert 15`, and fails too. Both get the "may be sound" line.
3. **`^` is a power, but a formula copied from C, Java or Python means XOR.** By `(k ^ 3) % m`, the
   right table `- 2 1 - - - -` fails against `insert 1 2`, with a pair of mistakes named.
4. **Without `--ops`, a dropped key leaves no trace.** `7 - - - - - -` is a plain pass, though it may
   be what's left of `insert 0 7`. A full table of misplaced keys, `3 0 1 2`, passes with a warning.
5. **Without `--size`, blank cells between tabs vanish.** `0`, blank, `2`, blank, `4` passes as a full
   table of 3 slots.
6. **The student's order is sometimes withheld, with no reason given.** This is NOTES.md's open
   question. It came up in 69 of the 2,779 random tables that passed, hadn't grown and were offered
   an order. Keeping an order that rebuilds the dump looks right, since SPEC.md promises it.

## 2027-01-07, second review, at 42b2215
Three more bugs: two are slow, and one refuses a good dump. None gives a wrong verdict. The code
hasn't changed, so the bugs and gaps above still stand.

**Tried,** where the first review didn't. None of it panicked or broke a rule, except as below.
- 4,000 random formulas against Python's arithmetic.
- The order and the "before" lines against every order, on 2,500 tables of 5 to 8 slots with
  tombstones and negative keys, written in both dump formats with each line ending.
- 9,000 tables of up to 61 slots from textbook deletions written for this review, right and wrong.
- 9,000 tables of up to 79 slots from test/growing.py's student. Each of the 1,975 that failed had
  its planted mistake named.
- Links, pipes, odd file names, markers that look like options or aren't ASCII, and a million slots
  of patterned keys, of one key and of tombstones.

### Bug 3. With `--grow`, one lost key among random keys takes minutes
The table doubles from 16 slots at a load of 0.75. Half of the keys are then deleted, and the last
is lost.

    python3 - 200000 > tmp/dump <<'END'
    import random, sys
    random.seed(1)
    keys = random.sample(range(10**9), int(sys.argv[1]))
    print("insert", *keys, "\ndelete", *keys[::2], file=open("tmp/ops", "w"))
    def put(slots, key):
        at = key % len(slots)
        while slots[at] != "-": at = (at + 1) % len(slots)
        slots[at] = key
    slots = ["-"] * 16
    for count, key in enumerate(keys[:-1], 1):
        put(slots, key)
        if count > 0.75 * len(slots):
            old, slots = slots, ["-"] * (2 * len(slots))
            for held in old:
                if held != "-": put(slots, held)
    gone = set(keys[::2])
    print(*("X" if held in gone else held for held in slots))
    END
    tmp/main tmp/dump --hash 'k mod m' --ops tmp/ops --load 0.75 \
      --grow "$(python3 -c 'print(*(2**i for i in range(4, 21)), sep=",")')"

**Right answer:** the report in well under a minute. README.md gives 110 s to rule out every pair for
750,000 operations with doubling, and this has 300,000. Neither of its slow cases applies: the
longest run is 25 slots, and the dump has tombstones. Unlike bug 1, no key is inserted after a deletion.

**What it did:** printed the right report after 211 s on four cores. It took 20 s for 50,000 keys and
59 s for 100,000, so twice the keys take three times as long or more.

### Bug 4. One lost key takes minutes when the keys are multiples of 4,096
Such keys, like page addresses, are the usual way to show why a table needs a better hash than
`k mod m`. The assigned formula spreads them well, and the longest run is 26 slots.

    python3 - 100000 262144 4096 > tmp/dump <<'END'
    import random, sys
    n, m, step = map(int, sys.argv[1:])
    random.seed(1)
    keys = [step * k for k in random.sample(range(10**9), n)]
    print("insert", *keys, "\ndelete", *keys[::2], file=open("tmp/ops", "w"))
    slots = ["-"] * m
    for i, key in enumerate(keys[:-1]):
        at = key % 1000000007 % m
        while slots[at] != "-": at = (at + 1) % m
        slots[at] = key if i % 2 else "X"
    print(*slots)
    END
    tmp/main tmp/dump --hash 'k mod 1000000007 mod m' --ops tmp/ops

**Right answer:** the report in seconds. With 4097 in place of 4096, it takes 1.2 s. README.md warns
only of keys that make a long run, and by the assigned formula these make none.

**What it did:** printed the right report after 99 s. With half the keys and slots it took 22 s, and
with twice as many, 507 s.

### Bug 5. Case matters in a marker's letters outside ASCII
    echo 'BORRADO 3 VACÍO' | tmp/main - --hash 'k mod m' --tombstone borrado --empty vacío

**Right answer:** a pass, as with `--empty VACÍO`. README.md says of the student's own markers that
"Case and padding don't matter".

**What it did:** matched `BORRADO`, but exited with 2, saying `'VACÍO' isn't a 64-bit whole number,
an empty slot or a tombstone`. `GELÖSCHT` with `--tombstone gelöscht` is refused too.

### More gaps for the owner to decide
Each follows from a rule in README.md or NOTES.md. All use `k mod m` unless they say otherwise.

7. **A grown table's order may not rebuild it in the student's program.** With `--grow 4,8 --load 0.5`,
   `7 - - 75 - - - 15` passes against `insert 7 15 75`, and is offered `insert 15 7 75`. Run with that
   order, the same command fails, and names a mistake. The order is for a table that starts at the
   dump's size, and the report doesn't say so, though SPEC.md promises that it rebuilds the dump. It
   happened in 377 of 1,395 random tables that grew, passed and had no deletions.
8. **A formula copied from Java or C can blame a right student for negative keys.** There,
   `abs(k % m)` puts -3 in slot 3 of 7. Here `-3 % 7` is 4, so `- - - -3 - - -` fails against
   `insert -3`, with an unreachable key and two mistakes named.
9. **Without `--size`, a table that's larger than the formula's modulus passes.** By `k mod 7`,
   `- - - - - - 6 13 - -` is "exactly the correct table" for `insert 6 13`, though in 7 slots 13
   belongs in slot 0. A student who added spare slots to avoid wrapping around gets no warning.
10. **Only one way of forgetting the wraparound is replayed.** It moves a key if `home <= hole`. A
    student who moves it unless `hole < home <= slot` leaves `- - 99 47` after `insert 47 58 99` and
    `delete 58`, and "None of the common ones does". Of 219 such tables that failed, 81 had no mistake
    named, and 13 had only other mistakes.
11. **"It first goes wrong" can point at a step that the student's program got right.** It goes by
    the first program that fits, and the report doesn't say whether that one grows before inserting.
    With `--grow 7,17,37 --load 0.5` and `insert 8 7 16 35 24 90 28 83 30`, one that grows first and
    overwrites homes leaves `- 35 - - - 90 - 24 8 - - 28 - 30 - 83 16`. It goes wrong at 24, but the
    report says 35. The step differed from the student's in 8 of the 1,975 failing tables.

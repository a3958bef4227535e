#!/usr/bin/env python3
"""Checks that a nearly empty table gets its report in seconds, when many keys have come and gone.

The student's own program is quick. But in a replay, tombstones or keys that weren't deleted can fill
the table, and a search mustn't then go all the way around for every operation.
"""
import random

from command import hashcheck, spaced
from reports import report_on
from students import MISTAKES, STYLES, Exercise


def come_and_go(keys, kept):
    """Inserts each key, after deleting the oldest if there are already as many as are kept."""
    operations = []
    for index, key in enumerate(keys):
        if index >= kept: operations.append(("delete", keys[index - kept]))
        operations.append(("insert", key))
    return operations


def table(size, operations, method="shift"):
    """The slots of a right student, who shifts keys back, or reuses tombstones, or keeps them."""
    slots, places, used = ["-"] * size, {}, bytearray(size)
    for action, key in operations:
        if action == "insert" and key not in places:
            at = key % size
            if method == "keep" and 0 in used: at = (used * 2).find(0, at) % size
            while slots[at] not in ("-", "X"): at = (at + 1) % size
            slots[at], places[key], used[at] = key, at, 1
        elif action == "delete" and key in places:
            hole = at = places.pop(key)
            while method == "shift" and (held := slots[at := (at + 1) % size]) != "-":
                if (at - held) % size >= (at - hole) % size:
                    slots[hole], places[held], hole = held, hole, at
            slots[hole] = "-" if method == "shift" else "X"
    return slots


def report(dump, operations):
    return hashcheck(spaced(dump), "k mod m", operations, timeout=30)


operations = come_and_go([*range(50_000), 1], 1)
assert report(["-"] * 10_007, operations) == """\
FAIL: the table isn't what the operations should give.
The table has 10,007 slots, with 0 keys and 0 tombstones.

Mistakes that reproduce the dump
  None of the common ones does.

Operations
  Should be there: 1.
  Against the nearest correct table, with deletions that shift later keys back:
    slot 1 has nothing in place of 1

Insertion order
  There are no keys to insert.
"""

random.seed(1)
operations = come_and_go(random.sample(range(10**9), 51_000), 1_000)
printed = report(table(10_007, operations[:-1]), operations)
assert "None of the common ones does" in printed and f"Should be there: {operations[-1][1]}.\n" in printed

operations = come_and_go(random.sample(range(10**9), 380_000), 10_000)
assert "exactly the correct table, with deletions that shift" in report(table(100_003, operations), operations)

# So it is with any keys, however many are kept, whatever the student's way to delete.
PATTERNS = {
    "random": lambda count: random.sample(range(-10**9, 10**9), count),
    "consecutive": lambda count: list(range(count)),
    "even": lambda count: random.sample(range(0, 10**9, 2), count),
    "repeated": lambda count: random.choices(range(count // 2), k=count),
    "in a cycle": lambda count: [index % 3_000 for index in range(count)],
}
for name, pattern in PATTERNS.items():
    for method in ["shift", "reuse", "keep"]:
        size, kept = random.choice([8_192, 10_007]), random.choice([1, 3, 100, 1_000, 2_500])
        if name == "in a cycle": kept = min(kept, 100)  # More make a long run, which README.md warns of.
        operations = come_and_go(pattern(40_000) + [10**9 + 1], kept)
        case = (name, method, size, kept)
        assert report(table(size, operations, method), operations).startswith("PASS: "), case
        assert "Should be there: 1000000001.\n" in report(table(size, operations[:-1], method), operations), case

# Each mistake is still named in a table that's been through as much.
for mistake in MISTAKES:
    for style in random.sample(STYLES, 3):
        operations = come_and_go(random.choices(range(-500, 500), k=600), random.choice([1, 10, 40]))
        exercise = Exercise(operations, [random.choice([96, 101])])
        dump = exercise.run((style, "key first"), {mistake})
        printed = report_on(dump, exercise)
        is_correct = bool(exercise.first_fit(dump))
        assert printed.startswith("PASS: ") if is_correct else mistake in printed, (mistake, style, printed)

#!/usr/bin/env python3
"""Checks that a stress test with consecutive keys gets its report in seconds.

The keys never collide, so the student's own program is quick. But they make one long run, which a
replay mustn't go through for every deletion, whichever keys are deleted and whatever went wrong.
"""
import random

from command import hashcheck, spaced

COUNT, SIZE = 25_000, 50_001


def dumps(keys, deleted):
    """Yields each student's table, with words that its report has to have."""
    def table(left_behind):
        slots = ["-"] * SIZE
        for key in keys: slots[key % SIZE] = key
        for key in deleted: slots[key % SIZE] = left_behind or key
        return slots

    yield table("X"), "PASS: "
    yield table("-"), "PASS: "
    yield table(None), "deletion leaves the key in the table"

    first, second = [key % SIZE for key in sorted(set(keys) - set(deleted))[-2:]]
    lost, swapped = table("X"), table("-")
    lost[second] = "-"
    swapped[first], swapped[second] = swapped[second], swapped[first]
    yield lost, "None of the common ones does"
    yield swapped, "None of the common ones does"


random.seed(1)
for start in [0, SIZE - COUNT // 3]:  # The second run wraps around.
    keys = range(start, start + COUNT)
    for deleted in [keys[::2], keys[:COUNT // 2], keys[::-2], random.sample(keys, COUNT // 2)]:
        operations = [("insert", *keys), ("delete", *deleted)]
        for dump, words in dumps(keys, deleted):
            report = hashcheck(spaced(dump), "k mod m", operations, timeout=20)
            assert words in report, (start, deleted[:3], words, report[:500])

# A run that's four times as long has lost its last key.
operations = [("insert", key) for key in range(100_000)] + [("delete", key) for key in range(0, 100_000, 2)]
dump = ["-" if at >= 99_999 else at if at % 2 else "X" for at in range(200_001)]
report = hashcheck(spaced(dump), "k mod m", operations, timeout=30)
assert report.startswith("FAIL: ") and "Should be there: 99999." in report, report[:500]

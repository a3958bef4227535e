#!/usr/bin/env python3
"""Checks that large tables that grew get their reports in seconds."""
import random

from command import hashcheck, spaced


def report(sizes, keys, deleted, damage):
    """Checks a table that grows at half full and leaves tombstones, after `damage` has changed it."""
    slots, later = ["-"] * sizes[0], iter(sizes[1:])

    def insert(key):
        at = key % len(slots)
        while slots[at] != "-": at = (at + 1) % len(slots)
        slots[at] = key

    for count, key in enumerate(keys, 1):
        insert(key)
        if 2 * count > len(slots):
            old, slots = slots, ["-"] * next(later)
            for held in old:
                if held != "-": insert(held)

    gone = set(deleted)
    dump = damage(["X" if held in gone else held for held in slots])
    operations = [("insert", *keys), ("delete", *deleted)]
    return hashcheck(spaced(dump), "k mod m", operations, sizes, 0.5, timeout=120)


def doubling(last):
    return [last >> shift for shift in reversed(range(last.bit_length() - 2))]


def lose_a_key(slots):
    slots[max(at for at, held in enumerate(slots) if held not in ("-", "X"))] = "-"
    return slots


random.seed(1)
keys = random.sample(range(10**9), 500_000)
assert report(doubling(1_000_003), keys, keys[::2], list).startswith("PASS: ")

# Every pair of mistakes has to be ruled out. The second run of keys wraps around at each size.
for keys in [keys[:10_000], range(1_000_000, 1_010_000)]:
    assert "None of the common ones does" in report(doubling(20_011), keys, keys[::2], lose_a_key)

#!/usr/bin/env python3
"""Checks that a nearly empty table gets its report in seconds, when many keys have come and gone.

The student's own program is quick. But in a replay, tombstones or keys that weren't deleted can fill
the table, and a search mustn't then go all the way around for every operation.
"""
import os
import random
import subprocess


def come_and_go(keys, kept):
    """Inserts each key, after deleting the oldest if there are already as many as are kept."""
    operations = []
    for index, key in enumerate(keys):
        if index >= kept: operations.append(("delete", keys[index - kept]))
        operations.append(("insert", key))
    return operations


def table(size, operations):
    """The slots of a right student who shifts keys back."""
    slots, places = ["-"] * size, {}
    for action, key in operations:
        if action == "insert" and key not in places:
            at = key % size
            while slots[at] != "-": at = (at + 1) % size
            slots[at], places[key] = key, at
        elif action == "delete" and key in places:
            hole = at = places.pop(key)
            while (held := slots[at := (at + 1) % size]) != "-":
                if (at - held) % size >= (at - hole) % size:
                    slots[hole], places[held], hole = held, hole, at
            slots[hole] = "-"
    return slots


def report(dump, operations):
    with open("ops", "w") as file:
        file.writelines(f"{action} {key}\n" for action, key in operations)
    command = [os.environ["PROGRAM"], "-", "--hash", "k mod m", "--ops", "ops"]
    text = " ".join(map(str, dump))
    return subprocess.run(command, input=text, capture_output=True, text=True, timeout=30).stdout


operations = come_and_go([*range(50_000), 1], 1)
assert report(["-"] * 10_007, operations) == """\
FAIL: the table isn't what the operations should give.
The table has 10,007 slots, with 0 keys and 0 tombstones.

Mistakes that reproduce the dump
  None of the common ones does.

Operations
  Should be there: 1.
  Against the nearest correct table, with deletions that shift later keys back:
    slot 1 has nothing in place of 1

Insertion order
  There are no keys to insert.
"""

random.seed(1)
operations = come_and_go(random.sample(range(10**9), 51_000), 1_000)
printed = report(table(10_007, operations[:-1]), operations)
assert "None of the common ones does" in printed and f"Should be there: {operations[-1][1]}.\n" in printed

operations = come_and_go(random.sample(range(10**9), 380_000), 10_000)
assert "exactly the correct table, with deletions that shift" in report(table(100_003, operations), operations)

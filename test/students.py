#!/usr/bin/env python3
"""Writes hash tables as students would, mistakes and all, and checks the built program's reports.

The tables here share no code with the program's replay. Each mistake is known by its words in the
report, so this also checks that the words fit what was replayed.
"""
import functools
import itertools
import random
import re

from command import bracketed, hashcheck

METHOD_WORDS = {
    "reuse": "tombstones that insertions reuse",
    "keep": "tombstones that are only reused when no slot is empty",
    "shift": "deletions that shift later keys back",
}
TIDYING_WORDS = {
    None: "",
    "spare": ", and no new tombstone when the next slot is empty",
    "clear": ", and tombstones cleared back from an empty slot",
}
# Ties go to the earliest.
STYLES = [("reuse", None), ("keep", None), ("shift", None),
          ("reuse", "spare"), ("keep", "spare"), ("reuse", "clear"), ("keep", "clear")]
PLAIN = ("keep", None)

HASHING = ["one slot after", "k mod m,", "k mod (m - 1)", "absolute value"]
PROBING = ["last slot, and doesn't", "to slot 1", "backward", "two slots", "attempt's number", "quadratic"]
INSERTING = ["overwrites", "drops a key", "never checks", "first tombstone", "never reuses"]
SHIFTING = ["every later key", "stops shifting", "forgets the wrap"]
# These decide what a deletion leaves behind, whatever the style.
REMOVING = ["empties the slot", "leaves the key"] + SHIFTING
DELETING = REMOVING + ["whichever key", "only looks", "gives up at a tombstone"]
PARTS = [HASHING, PROBING, INSERTING, DELETING]
MISTAKES = [mistake for part in PARTS for mistake in part]
PAIRS = [{a, b} for x, y in itertools.combinations(PARTS, 2) for a in x for b in y]
MAY_BE_SOUND = "It has the right keys and finds them all, so the program may be sound but work another way."
NO_EMPTY_SLOT = ("No slot is empty, so even a misplaced key is found. "
                 "Give the operations with --ops to check the slots.")
passed_styles, replay_words, order_outcomes = set(), set(), set()


def assigned(key, size):
    return (3 * key + 1) % size


@functools.cache
def probes(home, size, mistakes):
    """The slots that a search tries, if nothing stops it."""
    slots = []
    for i in range(size):
        at = home + i
        if "last slot, and doesn't" in mistakes and at >= size: break
        if "to slot 1" in mistakes and at >= size: at = (at - 1) % (size - 1) + 1
        if "backward" in mistakes: at = home - i
        if "two slots" in mistakes: at = home + 2 * i
        if "attempt's number" in mistakes: at = home + i * (i + 1) // 2
        if "quadratic" in mistakes: at = home + i * i
        slots.append(at % size)
    return slots


class Table:
    def __init__(self, size, style, mistakes):
        self.slots, self.size, self.mistakes = [None] * size, size, frozenset(mistakes)
        self.method, self.tidying = style

    def home(self, key):
        if "one slot after" in self.mistakes: return (assigned(key, self.size) + 1) % self.size
        if "k mod m," in self.mistakes: return key % self.size
        if "k mod (m - 1)" in self.mistakes: return key % (self.size - 1)
        return assigned(abs(key) if "absolute value" in self.mistakes else key, self.size)

    def path(self, key, stop_at_tombstone=False):
        """The slots that a search looks at, up to the first empty one."""
        for at in probes(self.home(key), self.size, self.mistakes):
            held = self.slots[at]
            yield at
            if held is None or (held == "X" and stop_at_tombstone): return

    def insert(self, key):
        path = list(self.path(key, "first tombstone" in self.mistakes))
        if "overwrites" in self.mistakes:
            self.slots[path[0]] = key
            return
        if "drops a key" in self.mistakes: path = path[:1]
        if "never checks" not in self.mistakes and key in [self.slots[at] for at in path]: return
        empty = [at for at in path if self.slots[at] is None]
        marked = [at for at in path if self.slots[at] == "X" and "never reuses" not in self.mistakes]
        free = empty + marked if self.method == "keep" else marked + empty
        if free: self.slots[free[0]] = key

    def delete(self, key):
        path = list(self.path(key, "gives up at a tombstone" in self.mistakes))
        if "only looks" in self.mistakes: path = path[:1]
        if "whichever key" in self.mistakes: key, path = self.slots[path[0]], path[:1]
        found = [at for at in path if self.slots[at] == key]
        if not found or key in (None, "X") or "leaves the key" in self.mistakes: return
        if "empties the slot" in self.mistakes:
            self.slots[found[0]] = None
        elif self.method == "shift" or self.mistakes & set(SHIFTING):
            self.shift(found[0])
        elif self.tidying and self.slots[(found[0] + 1) % self.size] is None:
            self.slots[found[0]] = None
            at = found[0] - 1  # A negative index wraps around.
            while self.tidying == "clear" and self.slots[at] == "X":
                self.slots[at], at = None, at - 1
        else:
            self.slots[found[0]] = "X"

    def shift(self, hole):
        self.slots[hole] = None
        for at in [(hole + i) % self.size for i in range(1, self.size)]:
            if self.slots[at] is None: return
            home = self.home(self.slots[at])
            if "stops shifting" in self.mistakes and home == at: return
            moves = (at - home) % self.size >= (at - hole) % self.size
            if "forgets the wrap" in self.mistakes: moves = home <= hole
            if moves or "every later key" in self.mistakes:
                self.slots[hole], self.slots[at], hole = self.slots[at], None, at


def run(size, style, mistakes, operations):
    table = Table(size, style, mistakes)
    for action, key in operations:
        getattr(table, action)(key)
    return table.slots


def keys_of(dump):
    return [key for key in dump if key not in (None, "X")]


def numbers(text):
    return [int(number) for number in re.findall(r"-?\d+", text)]


def check_layout(dump, report):
    """Returns whether every key can be found, and none is stored twice."""
    table = Table(len(dump), PLAIN, set())
    table.slots = dump
    lost = []
    for at, key in enumerate(dump):
        if key not in (None, "X") and key not in [dump[slot] for slot in table.path(key)]:
            lost.append((key, at, table.home(key), list(table.path(key))[-1]))
    shown = re.findall(r"(\S+) is in slot (\d+), but .* slot (\d+) stops at empty slot (\d+)", report)
    assert [tuple(map(int, row)) for row in shown] == lost, report

    keys = keys_of(dump)
    repeated = [[key] + [at for at, held in enumerate(dump) if held == key]
                for key in sorted(set(keys)) if keys.count(key) > 1]
    shown = re.findall(r"^  (.* is in slots .*)", report, re.M)
    assert [numbers(line) for line in shown] == repeated, report

    if lost or repeated:
        assert "There's none, since inserting never" in report, report
        return False
    check_arrival(table, report)
    return True


def check_arrival(table, report):
    """A sound table has to get an order that rebuilds it, or else a cycle that rules them all out."""
    dump = table.slots

    def went_past(later, earlier):
        path = [dump[at] for at in table.path(later)]
        return earlier in path[:path.index(later)]

    if cycle := re.search(r"^  (.*, and then .*) again", report, re.M):
        ring = numbers(cycle[1])
        assert ring[0] == ring[-1] and all(map(went_past, ring[1:], ring)), report
        return

    for earlier, later in re.findall(r"^  (.*) before (\S+)$", report, re.M):
        assert all(went_past(int(later), key) for key in numbers(earlier)), report

    offered = numbers("".join(re.findall(r"^  insert (.*)", report, re.M)))
    assert rebuilds(dump, offered) and sorted(offered) == sorted(keys_of(dump)), report


def rebuilds(dump, keys):
    table = Table(len(dump), PLAIN, set())
    table.slots = [held if held == "X" else None for held in dump]
    for key in keys: table.insert(key)
    return table.slots == dump


def check_order(dump, operations, prefers_theirs, report, report_alone, has_grown=False):
    """The operations may change the order of the keys, and growing adds its words. That's all."""
    heading = "\nInsertion order\n"
    expected = report_alone.split(heading)[1]
    if prefers_theirs:
        known = []
        for action, key in operations:
            if action == "insert" and key not in known and len(known) < len(dump): known.append(key)
            if action == "delete" and key in known: known.remove(key)
        theirs = re.sub(r"(?m)^  insert .*", "  insert " + " ".join(map(str, known)), expected)
        if theirs != expected: order_outcomes.add(rebuilds(dump, known))
        if rebuilds(dump, known): expected = theirs
    if has_grown:
        note = f"  That's for a table that starts with {len(dump)} slots and doesn't grow.\n"
        expected = re.sub(r"(?m)^  insert .*\n", lambda line: line[0] + note, expected)
        expected = expected.replace(" was reused\n", " was reused or the table grew\n")
    assert report.split(heading)[1] == expected, (expected, report)


def check_keys(dump, operations, report):
    """Returns whether the dump has just the keys that it should."""
    held, kept = set(keys_of(dump)), set(keys_of(run(len(dump), PLAIN, set(), operations)))
    for words, keys in [("Should be there", kept - held), ("Shouldn't be there", held - kept)]:
        assert numbers("".join(re.findall(f"{words}: (.*)", report))) == sorted(keys), report
    return held == kept


def style_words(style, mistakes=()):
    method, tidying = style
    leaves = "never reuses" in mistakes and method != "shift"
    words = "deletions that leave tombstones" if leaves else METHOD_WORDS[method]
    return words + TIDYING_WORDS[tidying]


def has_deletion(operations):
    return any(action == "delete" for action, _ in operations)


def check_nearest(dump, operations, report):
    """The dump has to be compared with the first of the correct tables that differ from it least."""
    def differences(style):
        words = {None: "nothing", "X": "a tombstone"}
        pairs = enumerate(zip(dump, run(len(dump), style, set(), operations)))
        return [f"slot {at} has {words.get(held, held)} in place of {words.get(right, right)}"
                for at, (held, right) in pairs if held != right]

    nearest = min(STYLES, key=lambda style: len(differences(style)))
    words = f", with {style_words(nearest)}" if has_deletion(operations) else ""
    assert re.findall(r"correct table(.*)[.:]$", report, re.M) == [words], report
    assert re.findall(r"^    (slot .*)", report, re.M) == differences(nearest), report
    if not differences(nearest): passed_styles.add(nearest)


def parting_line(a, b, operations):
    for line, (action, key) in enumerate(operations, 1):
        for table in a, b: getattr(table, action)(key)
        if a.slots != b.slots: return line


def check_replays(dump, operations, report):
    """Each named mistake has to give the dump in every style that the words under it allow.

    They have to allow the first style that gives it. With that one, it goes wrong where it parts
    from the last of the correct styles.
    """
    size = len(dump)
    entries = re.findall(r"^  - (.*)\n(?:    Replayed with (.*)\.\n)?(.*)", report, re.M)
    for named, words, first_wrong in entries:
        mistakes = {mistake for mistake in MISTAKES if mistake in named}
        fitting = [style for style in STYLES if run(size, style, mistakes, operations) == dump]
        allowed = [style for style in STYLES if words in ("", style_words(style, mistakes))]
        assert fitting[0] in allowed and set(allowed) <= set(fitting), report

        line = max(parting_line(Table(size, fitting[0], mistakes), Table(size, style, set()), operations)
                   for style in STYLES)
        action, key = operations[line - 1]
        assert first_wrong == f"    It first goes wrong at '{action} {key}', on line {line}.", report
        replay_words.add(words)


def report_on(dump, operations=None, sizes=None, load=None):
    return hashcheck(bracketed(dump), "(3k + 1) mod m", operations, sizes, load)


def check(dump, operations):
    """Returns the sets of mistakes that the report names."""
    report = report_on(dump, operations)

    def reproducing(candidates):
        return [mistakes for mistakes in candidates
                if any(run(len(dump), style, mistakes, operations) == dump for style in STYLES)]

    is_correct = bool(reproducing([set()]))
    assert report.startswith("PASS") == is_correct, report
    expected = [] if is_correct else reproducing({each} for each in MISTAKES) or reproducing(PAIRS)
    named = [{mistake for mistake in MISTAKES if mistake in line}
             for line in re.findall(r"^  - (.*)", report, re.M)]
    assert sorted(map(sorted, named)) == sorted(map(sorted, expected)), (dump, operations, report)
    is_sound = check_layout(dump, report)
    has_right_keys = check_keys(dump, operations, report)
    may_be_sound = is_sound and has_right_keys and not is_correct
    assert report.splitlines()[2] == (MAY_BE_SOUND if may_be_sound else ""), report
    check_nearest(dump, operations, report)
    check_replays(dump, operations, report)

    alone = report_on(dump)
    check_layout(dump, alone)
    check_order(dump, operations, is_correct, report, alone)
    assert alone.startswith("PASS") == is_sound and (is_sound or not is_correct), alone
    assert alone.splitlines()[2] == (NO_EMPTY_SLOT if is_sound and None not in dump else ""), alone
    return named


if __name__ == "__main__":  # Other scripts import this file.
    random.seed(1)
    named = []
    for mistakes in [set()] * 40 + [{mistake} for mistake in MISTAKES] * 25 + PAIRS:
        size = random.randint(2, 9)
        keys = random.sample(range(-20, 60), size + 3)
        operations = [(random.choice(["insert", "insert", "delete"]), random.choice(keys))
                      for _ in range(4 * size)]
        named += check(run(size, random.choice(STYLES), mistakes, operations), operations)

    # Those tables are crowded. The styles differ more in one that keeps some of its slots empty.
    for mistakes in [set()] * 40 + [{"never reuses"}] * 10 + [{mistake} for mistake in MISTAKES]:
        for style in STYLES:
            table, operations = Table(random.randint(2, 9), style, mistakes), []
            for _ in range(4 * table.size):
                held = keys_of(table.slots)
                deletes = held and random.random() < 0.4
                action, key = ("delete", random.choice(held)) if deletes else ("insert", random.randint(-20, 60))
                getattr(table, action)(key)
                operations.append((action, key))
            check(table.slots, operations)

    assert all({mistake} in named for mistake in MISTAKES), "a mistake was never named alone"
    assert order_outcomes == {True, False}, "the operations' order was never offered, or always was"
    assert passed_styles == set(STYLES), "a style was never the one that passed a table"
    assert replay_words >= {style_words(style, mistakes) for style in STYLES
                            for mistakes in [(), {"never reuses"}]}, "a style was never replayed with"

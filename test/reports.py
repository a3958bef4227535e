"""Checks a whole report against the tables of students.py. It isn't a test itself."""
import collections
import re

from command import bracketed, hashcheck
from students import GROWING, MISTAKES, PLAIN, REMOVING, STYLES, GrowingTable, Table, keys_of

METHOD_WORDS = {
    "reuse": "tombstones that insertions reuse",
    "keep": "tombstones that are only reused when no slot is empty",
    "shift": "deletions that shift later keys back",
}
TIDYING_WORDS = {
    None: "",
    "spare": ", and no new tombstone when the next slot is empty",
    "clear": ", and tombstones cleared back from an empty slot",
}
MAY_BE_SOUND = "It has the right keys and finds them all, so the program may be sound but work another way."
NO_EMPTY_SLOT = ("No slot is empty, so even a misplaced key is found. "
                 "Give the operations with --ops to check the slots.")

# What a report turned out to show, so that a test can tell whether its cases reached everything.
Shown = collections.namedtuple("Shown", [
    "named",                 # The sets of mistakes that it names.
    "replay_words",          # What it says that they were replayed with.
    "passed_style",          # The style that passes the table, if any does.
    "offers_their_order",    # Whether the operations' order is offered, or None if that's moot.
])


def report_on(dump, exercise=None):
    given = (exercise.operations, exercise.sizes, exercise.load) if exercise else ()
    return hashcheck(bracketed(dump), "(3k + 1) mod m", *given)


def check(exercise, dump):
    """Checks the dump's reports, with the operations and without them."""
    report, correct = report_on(dump, exercise), exercise.first_fit(dump)
    assert report.startswith("PASS") == bool(correct), report

    lines = operations_lines(exercise, dump)
    sections = re.findall(r"\nOperations\n((?:  .*\n)*)\n", report)
    assert sections == ["".join(f"  {line}\n" for line in lines)], (lines, report)
    is_sound = check_layout(dump, report)
    may_be_sound = is_sound and not correct and not any(" be there: " in line for line in lines)
    assert report.splitlines()[2] == (MAY_BE_SOUND if may_be_sound else ""), report
    if correct: check_rerun(exercise, dump, report)

    alone = report_on(dump)
    check_layout(dump, alone)
    assert alone.startswith("PASS") == is_sound and (is_sound or not correct), alone
    assert alone.splitlines()[2] == (NO_EMPTY_SLOT if is_sound and None not in dump else ""), alone

    offers_their_order = check_order(exercise, dump, bool(correct), report, alone)
    named, replay_words = check_mistakes(exercise, dump, report)
    return Shown(named, replay_words, correct and correct[0], offers_their_order)


def style_words(style, mistakes=()):
    method, tidying = style
    leaves = "never reuses" in mistakes and method != "shift"
    words = "deletions that leave tombstones" if leaves else METHOD_WORDS[method]
    return words + TIDYING_WORDS[tidying]


def operations_lines(exercise, dump):
    """What the Operations section has to say."""
    def listed(keys):
        *others, last = map(str, sorted(keys))
        return f"{', '.join(others)} and {last}" if others else last

    def differences(program):
        words = {None: "nothing", "X": "a tombstone"}
        return [f"  slot {at} has {words.get(held, held)} in place of {words.get(right, right)}"
                for at, (held, right) in enumerate(zip(dump, exercise.run(program)))
                if held != right]

    tables = exercise.history(exercise.programs[0])
    steps = list(enumerate(zip(exercise.operations, [[None] * exercise.sizes[0]] + tables, tables), 1))
    lines = [f"Line {line} grows the table to {len(after)} slots, at 'insert {key}'."
             for line, ((_, key), before, after) in steps if len(after) > len(before)]
    lines += [f"Line {line} can't insert {key}, since the table is full."
              for line, ((action, key), _, after) in steps if action == "insert" and key not in after]
    held, kept = set(keys_of(dump)), set(keys_of(tables[-1]))
    if kept - held: lines.append(f"Should be there: {listed(kept - held)}.")
    if held - kept: lines.append(f"Shouldn't be there: {listed(held - kept)}.")
    if len(dump) != len(tables[-1]): return lines + [f"A correct table has {len(tables[-1])} slots."]

    nearest = min(exercise.programs, key=lambda program: len(differences(program)))
    style = f", with {style_words(nearest[0])}" if exercise.has_deletion() else ""
    if not differences(nearest): return lines + [f"This is exactly the correct table{style}."]
    return lines + [f"Against the nearest correct table{style}:"] + differences(nearest)


def numbers(text):
    return [int(number) for number in re.findall(r"-?\d+", text)]


def check_layout(dump, report):
    """Returns whether every key can be found, and none is stored twice."""
    table = Table(len(dump), PLAIN, set())
    table.slots = dump
    lost = []
    for at, key in enumerate(dump):
        if key not in (None, "X") and key not in [dump[slot] for slot in table.path(key)]:
            lost.append((key, at, table.home(key), list(table.path(key))[-1]))
    shown = re.findall(r"(\S+) is in slot (\d+), but .* slot (\d+) stops at empty slot (\d+)", report)
    assert [tuple(map(int, row)) for row in shown] == lost, report

    keys = keys_of(dump)
    repeated = [[key] + [at for at, held in enumerate(dump) if held == key]
                for key in sorted(set(keys)) if keys.count(key) > 1]
    shown = re.findall(r"^  (.* is in slots .*)", report, re.M)
    assert [numbers(line) for line in shown] == repeated, report

    if lost or repeated:
        assert "There's none, since inserting never" in report, report
        return False
    check_arrival(table, report)
    return True


def check_arrival(table, report):
    """A sound table has to get an order that rebuilds it, or else a cycle that rules them all out."""
    dump = table.slots

    def went_past(later, earlier):
        path = [dump[at] for at in table.path(later)]
        return earlier in path[:path.index(later)]

    if cycle := re.search(r"^  (.*, and then .*) again", report, re.M):
        ring = numbers(cycle[1])
        assert ring[0] == ring[-1] and all(map(went_past, ring[1:], ring)), report
        return

    for earlier, later in re.findall(r"^  (.*) before (\S+)$", report, re.M):
        assert all(went_past(int(later), key) for key in numbers(earlier)), report

    offered = numbers("".join(re.findall(r"^  insert (.*)", report, re.M)))
    assert rebuilds(dump, offered) and sorted(offered) == sorted(keys_of(dump)), report


def rebuilds(dump, keys):
    table = Table(len(dump), PLAIN, set())
    table.slots = [held if held == "X" else None for held in dump]
    for key in keys: table.insert(key)
    return table.slots == dump


def check_order(exercise, dump, is_correct, report, report_alone):
    """The operations may change the order of the keys, and growing adds its words. That's all.

    Returns whether their order is offered, if it's preferred and differs from the one by slot.
    """
    has_grown = len(dump) > exercise.sizes[0]
    for ending in re.findall("What had to come first, .* was reused(.*)", report):
        assert ending == (" or the table grew" if has_grown else ""), report

    heading = "\nInsertion order\n"
    expected, offers_theirs = report_alone.split(heading)[1], None
    if is_correct and not has_grown:
        known = []
        for action, key in exercise.operations:
            if action == "insert" and key not in known and len(known) < len(dump): known.append(key)
            if action == "delete" and key in known: known.remove(key)
        theirs = re.sub(r"(?m)^  insert .*", "  insert " + " ".join(map(str, known)), expected)
        if theirs != expected: offers_theirs = rebuilds(dump, known)
        if rebuilds(dump, known): expected = theirs
    if has_grown:
        note = f"  That's for a table that starts with {len(dump)} slots and doesn't grow.\n"
        expected = re.sub(r"(?m)^  insert .*\n", lambda line: line[0] + note, expected)
        expected = expected.replace(" was reused\n", " was reused or the table grew\n")
    assert report.split(heading)[1] == expected, (expected, report)
    return offers_theirs


def check_rerun(exercise, dump, report):
    """A right student who runs the offered order, on the table that the report says, gets the dump."""
    order = re.search(r"^  insert (.*)\n(?:  That's for a table that starts with (\d+) slots)?", report, re.M)
    if not order: return
    sizes = [int(order[2])] if order[2] else exercise.sizes
    table = GrowingTable(sizes, exercise.load, (PLAIN, exercise.first_fit(dump)[1]), set())
    for at in numbers("".join(re.findall(r"With slots? (.*) already taken", report))):
        assert at < table.size, report
        table.slots[at] = "X"
    for key in numbers(order[1]): table.insert(key)
    assert table.slots == dump, (exercise.sizes, exercise.load, dump, table.slots, order[0])


def check_mistakes(exercise, dump, report):
    """Returns the sets of mistakes that the report names, and the words for their styles."""
    def fitting(candidates):
        return [mistakes for mistakes in candidates if exercise.first_fit(dump, mistakes)]

    expected = [] if fitting([set()]) else fitting(exercise.singles) or fitting(exercise.pairs)
    named, replay_words = [], set()
    for words, lines in re.findall(r"^  - (.*)\n((?:    .*\n)*)", report, re.M):
        mistakes = [mistake for mistake in MISTAKES + GROWING if mistake in words]
        assert mistakes == sorted(mistakes, key=words.index), report
        assert set(mistakes) in expected, (expected, report)
        replay_words.add(check_suspect(exercise, dump, set(mistakes), lines))
        named.append(set(mistakes))
    assert sorted(map(sorted, named)) == sorted(map(sorted, expected)), (expected, report)
    return named, replay_words


def check_suspect(exercise, dump, mistakes, lines):
    """Checks the lines under a named mistake, and returns their words for its style, if any.

    They go by the first program that gives the dump, which goes wrong where it parts from the last
    of the correct ones. Every style that the words allow has to give the dump too.
    """
    programs = list(exercise.fitting(dump, mistakes))
    style_matters = exercise.has_deletion() and not mistakes & set(REMOVING)
    words = style_words(programs[0][0], mistakes) if style_matters else ""
    allowed = {style for style in STYLES if words in ("", style_words(style, mistakes))}
    assert allowed <= {style for style, _ in programs}, (mistakes, lines)

    tables = exercise.history(programs[0], mistakes)
    at = max([a == b for a, b in zip(tables, exercise.history(correct))].index(False)
             for correct in exercise.programs)
    action, key = exercise.operations[at]
    expected = f"    Replayed with {words}.\n" if words else ""
    expected += f"    It first goes wrong at '{action} {key}', on line {at + 1}.\n"
    assert lines == expected, (mistakes, expected, lines)
    return words

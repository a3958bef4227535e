#!/usr/bin/env python3
"""Lets the tables of students.py grow, and checks the built program's reports with --grow."""
import itertools
import random
import re
from fractions import Fraction

import students
from students import STYLES, keys_of, style_words

GROWING = ["never grows", "grows at the load", "without counting the new key", "tombstones count",
           "copies each slot", "with the old size", "over any that's there", "deleted keys back"]
MISTAKES = students.MISTAKES + GROWING
PAIRS = students.PAIRS + [{a, b} for a in students.MISTAKES for b in GROWING]
# Ties go to the earliest.
PROGRAMS = list(itertools.product(STYLES, ["key first", "growth first"]))


class Table(students.Table):
    def __init__(self, sizes, load, program, mistakes):
        style, self.timing = program
        super().__init__(sizes[0], style, mistakes)
        self.later_sizes, self.load, self.deleted = sizes[1:], load, {}
        self.forced_start = None

    def home(self, key):
        return super().home(key) if self.forced_start is None else self.forced_start

    def is_overloaded(self):
        if not self.later_sizes or "never grows" in self.mistakes: return False
        count = len(keys_of(self.slots))
        if "without counting the new key" not in self.mistakes: count += 1
        if "tombstones count" in self.mistakes: count += self.slots.count("X")
        limit = self.load * self.size
        return count >= limit if "grows at the load" in self.mistakes else count > limit

    def insert(self, key):
        grows = key not in [self.slots[at] for at in self.path(key)] and self.is_overloaded()
        if grows and self.timing == "growth first": self.grow()
        super().insert(key)
        if grows and self.timing == "key first": self.grow()

    def delete(self, key):
        before = list(self.slots)
        super().delete(key)
        for at, held in enumerate(before):
            if held != "X" and self.slots[at] == "X": self.deleted[at] = held

    def grow(self):
        old = self.slots
        if "deleted keys back" in self.mistakes:
            old = [self.deleted[at] if held == "X" else held for at, held in enumerate(old)]
        old_homes = {key: self.home(key) for key in keys_of(old)}
        self.size, *self.later_sizes = self.later_sizes
        self.slots = [None] * self.size
        if "copies each slot" in self.mistakes:
            self.slots[:len(old)] = old
            return
        for key in keys_of(old):
            if "with the old size" in self.mistakes: self.forced_start = old_homes[key]
            if "over any that's there" in self.mistakes: self.slots[self.home(key)] = key
            else: super().insert(key)
        self.forced_start = None


class Exercise:
    def __init__(self, sizes, load, operations):
        self.sizes, self.load, self.operations = sizes, load, operations

    def history(self, program, mistakes=()):
        """The table after each operation."""
        table, tables = Table(self.sizes, self.load, program, mistakes), []
        for action, key in self.operations:
            getattr(table, action)(key)
            tables.append(list(table.slots))
        return tables

    def first_fit(self, dump, mistakes):
        return next((each for each in PROGRAMS if self.history(each, mistakes)[-1] == dump), None)


def suspect_lines(exercise, dump, mistakes):
    """What the report has to say under a mistake that it names."""
    program = exercise.first_fit(dump, mistakes)
    tables = exercise.history(program, mistakes)
    at = max([a == b for a, b in zip(tables, exercise.history(correct))].index(False)
             for correct in PROGRAMS)
    action, key = exercise.operations[at]
    wrong = f"    It first goes wrong at '{action} {key}', on line {at + 1}.\n"
    if mistakes & set(students.REMOVING) or not students.has_deletion(exercise.operations):
        return wrong
    return f"    Replayed with {style_words(program[0], mistakes)}.\n" + wrong


def check_mistakes(exercise, dump, report):
    """Returns the sets of mistakes that the report names."""
    def fitting(candidates):
        return [mistakes for mistakes in candidates if exercise.first_fit(dump, mistakes)]

    expected = [] if fitting([set()]) else fitting({each} for each in MISTAKES) or fitting(PAIRS)
    named = []
    for words, lines in re.findall(r"^  - (.*)\n((?:    .*\n)*)", report, re.M):
        mistakes = [mistake for mistake in MISTAKES if mistake in words]
        assert mistakes == sorted(mistakes, key=words.index), report
        assert set(mistakes) in expected, report
        assert lines == suspect_lines(exercise, dump, set(mistakes)), report
        named.append(set(mistakes))
    assert sorted(map(sorted, named)) == sorted(map(sorted, expected)), (expected, report)
    return named


def operations_lines(exercise, dump):
    """What the Operations section has to say."""
    def listed(keys):
        *others, last = map(str, sorted(keys))
        return f"{', '.join(others)} and {last}" if others else last

    def differences(program):
        words = {None: "nothing", "X": "a tombstone"}
        return [f"  slot {at} has {words.get(held, held)} in place of {words.get(right, right)}"
                for at, (held, right) in enumerate(zip(dump, exercise.history(program)[-1]))
                if held != right]

    tables = exercise.history(PROGRAMS[0])
    steps = list(enumerate(zip(exercise.operations, [[None] * exercise.sizes[0]] + tables, tables), 1))
    lines = [f"Line {line} grows the table to {len(after)} slots, at 'insert {key}'."
             for line, ((_, key), before, after) in steps if len(after) > len(before)]
    lines += [f"Line {line} can't insert {key}, since the table is full."
              for line, ((action, key), _, after) in steps if action == "insert" and key not in after]
    held, kept = set(keys_of(dump)), set(keys_of(tables[-1]))
    if kept - held: lines.append(f"Should be there: {listed(kept - held)}.")
    if held - kept: lines.append(f"Shouldn't be there: {listed(held - kept)}.")
    if len(dump) != len(tables[-1]): return lines + [f"A correct table has {len(tables[-1])} slots."]

    nearest = min(PROGRAMS, key=lambda program: len(differences(program)))
    style = f", with {style_words(nearest[0])}" if students.has_deletion(exercise.operations) else ""
    if not differences(nearest): return lines + [f"This is exactly the correct table{style}."]
    return lines + [f"Against the nearest correct table{style}:"] + differences(nearest)


def check_rerun(exercise, dump, report):
    """A right student who runs the offered order, on the table that the report says, gets the dump."""
    order = re.search(r"^  insert (.*)\n(?:  That's for a table that starts with (\d+) slots)?", report, re.M)
    if not order: return
    sizes = [int(order[2])] if order[2] else exercise.sizes
    table = Table(sizes, exercise.load, (students.PLAIN, exercise.first_fit(dump, set())[1]), set())
    for at in students.numbers("".join(re.findall(r"With slots? (.*) already taken", report))):
        assert at < table.size, report
        table.slots[at] = "X"
    for key in students.numbers(order[1]): table.insert(key)
    assert table.slots == dump, (exercise.sizes, exercise.load, dump, table.slots, order[0])


def check(exercise, dump):
    """Returns the sets of mistakes that the report names."""
    report = students.report_on(dump, exercise.operations, exercise.sizes, exercise.load)
    is_correct = bool(exercise.first_fit(dump, set()))
    assert report.startswith("PASS") == is_correct, report

    lines = operations_lines(exercise, dump)
    assert "\nOperations\n" + "".join(f"  {line}\n" for line in lines) + "\n" in report, (lines, report)
    is_sound = students.check_layout(dump, report)
    may_be_sound = is_sound and not is_correct and not any(" be there: " in line for line in lines)
    assert report.splitlines()[2] == (students.MAY_BE_SOUND if may_be_sound else ""), report
    for ending in re.findall("What had to come first, .* was reused(.*)", report):
        assert ending == (" or the table grew" if len(dump) > exercise.sizes[0] else ""), report
    if is_correct: check_rerun(exercise, dump, report)
    has_grown, alone = len(dump) > exercise.sizes[0], students.report_on(dump)
    students.check_order(dump, exercise.operations, is_correct and not has_grown, report, alone, has_grown)
    return check_mistakes(exercise, dump, report)


def random_exercise():
    sizes = sorted(random.sample(range(2, 12), random.randint(2, 4)))
    load = Fraction(random.choice(["1/4", "1/2", "1/2", "2/3", "3/4", "9/10"]))
    keys = random.sample(range(-20, 60), sizes[-1] + 2)
    operations = [("insert", random.choice(keys))]
    for _ in range(random.randint(2, 2 * sizes[-1])):
        deletes = random.random() < 0.3
        key = random.choice(operations)[1] if deletes else random.choice(keys)
        operations.append(("delete" if deletes else "insert", key))
    return Exercise(sizes, load, operations)


random.seed(1)
named = []
singles = [{mistake} for mistake in GROWING * 20 + students.MISTAKES * 4]
for mistakes in [set()] * 150 + singles + [pair for pair in PAIRS if pair & set(GROWING)]:
    exercise = random_exercise()
    named += check(exercise, exercise.history(random.choice(PROGRAMS), mistakes)[-1])

assert True in students.order_outcomes, "no table at its first size was offered the operations' order"
for mistake in GROWING:
    assert {mistake} in named, f"'{mistake}' was never named alone"
    assert any(mistake in pair and len(pair) == 2 for pair in named), f"'{mistake}' was never in a pair"

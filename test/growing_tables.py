#!/usr/bin/env python3
"""Checks the built program's reports on students' tables that grow, with each mistake."""
import random
from fractions import Fraction

from reports import check
from students import GROWING, MISTAKES, PAIRS_WITH_GROWING, Exercise


def random_exercise():
    sizes = sorted(random.sample(range(2, 12), random.randint(2, 4)))
    load = Fraction(random.choice(["1/4", "1/2", "1/2", "2/3", "3/4", "9/10"]))
    keys = random.sample(range(-20, 60), sizes[-1] + 2)
    operations = [("insert", random.choice(keys))]
    for _ in range(random.randint(2, 2 * sizes[-1])):
        deletes = random.random() < 0.3
        key = random.choice(operations)[1] if deletes else random.choice(keys)
        operations.append(("delete" if deletes else "insert", key))
    return Exercise(operations, sizes, load)


random.seed(1)
shown = []
singles = [{mistake} for mistake in GROWING * 20 + MISTAKES * 4]
for mistakes in [set()] * 150 + singles + PAIRS_WITH_GROWING:
    exercise = random_exercise()
    shown.append(check(exercise, exercise.run(random.choice(exercise.programs), mistakes)))

assert any(each.offers_their_order for each in shown), \
    "no table at its first size was offered the operations' order"
named = [mistakes for each in shown for mistakes in each.named]
for mistake in GROWING:
    assert {mistake} in named, f"'{mistake}' was never named alone"
    assert any(mistake in pair and len(pair) == 2 for pair in named), f"'{mistake}' was never in a pair"

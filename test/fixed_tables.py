#!/usr/bin/env python3
"""Checks the built program's reports on students' tables that don't grow, with each mistake."""
import random

from reports import check, style_words
from students import MISTAKES, PAIRS, STYLES, Exercise, Table, keys_of


def check_crowded(mistakes):
    """The table is given more keys than it has slots."""
    size = random.randint(2, 9)
    keys = random.sample(range(-20, 60), size + 3)
    operations = [(random.choice(["insert", "insert", "delete"]), random.choice(keys))
                  for _ in range(4 * size)]
    exercise = Exercise(operations, [size])
    return check(exercise, exercise.run(random.choice(exercise.programs), mistakes))


def check_roomy(style, mistakes):
    """The table keeps some of its slots empty, so the styles differ more."""
    table, operations = Table(random.randint(2, 9), style, mistakes), []
    for _ in range(4 * table.size):
        held = keys_of(table.slots)
        deletes = held and random.random() < 0.4
        action, key = ("delete", random.choice(held)) if deletes else ("insert", random.randint(-20, 60))
        getattr(table, action)(key)
        operations.append((action, key))
    return check(Exercise(operations, [table.size]), table.slots)


random.seed(1)
singles = [{mistake} for mistake in MISTAKES]
crowded = [check_crowded(mistakes) for mistakes in [set()] * 40 + singles * 25 + PAIRS]
roomy = [check_roomy(style, mistakes)
         for mistakes in [set()] * 40 + [{"never reuses"}] * 10 + singles for style in STYLES]

named = [mistakes for each in crowded for mistakes in each.named]
assert all(single in named for single in singles), "a mistake was never named alone"
shown = crowded + roomy
assert {each.offers_their_order for each in shown} >= {True, False}, \
    "the operations' order was never offered, or always was"
assert {each.passed_style for each in shown} >= set(STYLES), "a style was never the one that passed a table"
replay_words = {words for each in shown for words in each.replay_words}
assert replay_words >= {style_words(style, mistakes) for style in STYLES
                        for mistakes in [(), {"never reuses"}]}, "a style was never replayed with"

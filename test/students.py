"""Hash tables as students would write them, mistakes and all. It isn't a test itself.

They share no code with the program's replay. Each mistake is known by some of its words in the
report, so a test that uses these also checks that the words fit what was replayed.
"""
import functools
import itertools

# Ties go to the earliest.
STYLES = [("reuse", None), ("keep", None), ("shift", None),
          ("reuse", "spare"), ("keep", "spare"), ("reuse", "clear"), ("keep", "clear")]
TIMINGS = ["key first", "growth first"]
PLAIN = ("keep", None)

HASHING = ["one slot after", "k mod m,", "k mod (m - 1)", "absolute value"]
PROBING = ["last slot, and doesn't", "to slot 1", "backward", "two slots", "attempt's number", "quadratic"]
INSERTING = ["overwrites", "drops a key", "never checks", "first tombstone", "never reuses"]
SHIFTING = ["every later key", "stops shifting", "forgets the wrap"]
# These decide what a deletion leaves behind, whatever the style.
REMOVING = ["empties the slot", "leaves the key"] + SHIFTING
DELETING = REMOVING + ["whichever key", "only looks", "gives up at a tombstone"]
PARTS = [HASHING, PROBING, INSERTING, DELETING]
MISTAKES = [mistake for part in PARTS for mistake in part]
PAIRS = [{a, b} for x, y in itertools.combinations(PARTS, 2) for a in x for b in y]

# Only a table that grows can make these.
GROWING = ["never grows", "grows at the load", "without counting the new key", "tombstones count",
           "copies each slot", "with the old size", "over any that's there", "deleted keys back"]
PAIRS_WITH_GROWING = [{a, b} for a in MISTAKES for b in GROWING]


def keys_of(slots):
    return [key for key in slots if key not in (None, "X")]


def assigned(key, size):
    return (3 * key + 1) % size


@functools.cache
def probes(home, size, mistakes):
    """The slots that a search tries, if nothing stops it."""
    slots = []
    for i in range(size):
        at = home + i
        if "last slot, and doesn't" in mistakes and at >= size: break
        if "to slot 1" in mistakes and at >= size: at = (at - 1) % (size - 1) + 1
        if "backward" in mistakes: at = home - i
        if "two slots" in mistakes: at = home + 2 * i
        if "attempt's number" in mistakes: at = home + i * (i + 1) // 2
        if "quadratic" in mistakes: at = home + i * i
        slots.append(at % size)
    return slots


class Table:
    def __init__(self, size, style, mistakes):
        self.slots, self.size, self.mistakes = [None] * size, size, frozenset(mistakes)
        self.method, self.tidying = style

    def home(self, key):
        if "one slot after" in self.mistakes: return (assigned(key, self.size) + 1) % self.size
        if "k mod m," in self.mistakes: return key % self.size
        if "k mod (m - 1)" in self.mistakes: return key % (self.size - 1)
        return assigned(abs(key) if "absolute value" in self.mistakes else key, self.size)

    def path(self, key, stop_at_tombstone=False):
        """The slots that a search looks at, up to the first empty one."""
        for at in probes(self.home(key), self.size, self.mistakes):
            held = self.slots[at]
            yield at
            if held is None or (held == "X" and stop_at_tombstone): return

    def insert(self, key):
        path = list(self.path(key, "first tombstone" in self.mistakes))
        if "overwrites" in self.mistakes:
            self.slots[path[0]] = key
            return
        if "drops a key" in self.mistakes: path = path[:1]
        if "never checks" not in self.mistakes and key in [self.slots[at] for at in path]: return
        empty = [at for at in path if self.slots[at] is None]
        marked = [at for at in path if self.slots[at] == "X" and "never reuses" not in self.mistakes]
        free = empty + marked if self.method == "keep" else marked + empty
        if free: self.slots[free[0]] = key

    def delete(self, key):
        path = list(self.path(key, "gives up at a tombstone" in self.mistakes))
        if "only looks" in self.mistakes: path = path[:1]
        if "whichever key" in self.mistakes: key, path = self.slots[path[0]], path[:1]
        found = [at for at in path if self.slots[at] == key]
        if not found or key in (None, "X") or "leaves the key" in self.mistakes: return
        if "empties the slot" in self.mistakes:
            self.slots[found[0]] = None
        elif self.method == "shift" or self.mistakes & set(SHIFTING):
            self.shift(found[0])
        elif self.tidying and self.slots[(found[0] + 1) % self.size] is None:
            self.slots[found[0]] = None
            at = found[0] - 1  # A negative index wraps around.
            while self.tidying == "clear" and self.slots[at] == "X":
                self.slots[at], at = None, at - 1
        else:
            self.slots[found[0]] = "X"

    def shift(self, hole):
        self.slots[hole] = None
        for at in [(hole + i) % self.size for i in range(1, self.size)]:
            if self.slots[at] is None: return
            home = self.home(self.slots[at])
            if "stops shifting" in self.mistakes and home == at: return
            moves = (at - home) % self.size >= (at - hole) % self.size
            if "forgets the wrap" in self.mistakes: moves = home <= hole
            if moves or "every later key" in self.mistakes:
                self.slots[hole], self.slots[at], hole = self.slots[at], None, at


class GrowingTable(Table):
    def __init__(self, sizes, load, program, mistakes):
        style, self.timing = program
        super().__init__(sizes[0], style, mistakes)
        self.later_sizes, self.load, self.deleted = sizes[1:], load, {}
        self.forced_start = None

    def home(self, key):
        return super().home(key) if self.forced_start is None else self.forced_start

    def is_overloaded(self):
        if not self.later_sizes or "never grows" in self.mistakes: return False
        count = len(keys_of(self.slots))
        if "without counting the new key" not in self.mistakes: count += 1
        if "tombstones count" in self.mistakes: count += self.slots.count("X")
        limit = self.load * self.size
        return count >= limit if "grows at the load" in self.mistakes else count > limit

    def insert(self, key):
        grows = self.is_overloaded() and key not in [self.slots[at] for at in self.path(key)]
        if grows and self.timing == "growth first": self.grow()
        super().insert(key)
        if grows and self.timing == "key first": self.grow()

    def delete(self, key):
        before = list(self.slots)
        super().delete(key)
        for at, held in enumerate(before):
            if held != "X" and self.slots[at] == "X": self.deleted[at] = held

    def grow(self):
        old = self.slots
        if "deleted keys back" in self.mistakes:
            old = [self.deleted[at] if held == "X" else held for at, held in enumerate(old)]
        old_homes = {key: self.home(key) for key in keys_of(old)}
        self.size, *self.later_sizes = self.later_sizes
        self.slots = [None] * self.size
        if "copies each slot" in self.mistakes:
            self.slots[:len(old)] = old
            return
        for key in keys_of(old):
            if "with the old size" in self.mistakes: self.forced_start = old_homes[key]
            if "over any that's there" in self.mistakes: self.slots[self.home(key)] = key
            else: super().insert(key)
        self.forced_start = None


class Exercise:
    """What a student's table is given to do. One that doesn't grow has one size, and no load.

    A program is a style and a timing. `programs` has them in the order that settles a tie.
    """

    def __init__(self, operations, sizes, load=None):
        self.operations, self.sizes, self.load = operations, sizes, load
        self.programs = list(itertools.product(STYLES, TIMINGS if load else TIMINGS[:1]))
        self.singles = [{mistake} for mistake in MISTAKES + (GROWING if load else [])]
        self.pairs = PAIRS + (PAIRS_WITH_GROWING if load else [])

    def has_deletion(self):
        return any(action == "delete" for action, _ in self.operations)

    def steps(self, program, mistakes):
        """Yields the table's own slots after each operation."""
        if self.load:
            table = GrowingTable(self.sizes, self.load, program, mistakes)
        else:
            table = Table(self.sizes[0], program[0], mistakes)
        for action, key in self.operations:
            getattr(table, action)(key)
            yield table.slots

    def history(self, program, mistakes=()):
        return [list(slots) for slots in self.steps(program, mistakes)]

    def run(self, program, mistakes=()):
        *_, slots = self.steps(program, mistakes)
        return slots

    def fitting(self, dump, mistakes=()):
        """Yields the programs that give the dump with these mistakes."""
        return (program for program in self.programs if self.run(program, mistakes) == dump)

    def first_fit(self, dump, mistakes=()):
        return next(self.fitting(dump, mistakes), None)

# Notes

## Open questions about the spec
- **Can keys be words?** The spec doesn't say. Keys are whole numbers that fit in 64 bits.
- **Is any scheme but linear probing assigned?** It's the only one that the spec names, so every table is judged by it. Other ways to probe are only replayed as mistakes.
- **Can a table grow?** Its size is taken from the dump, and is the same for all the operations.
- **Should a mistake be named without the operations?** None is. Some made-up history would let careless deletion explain nearly any table, which says nothing about this student.
- **Which deletion is assigned?** Tombstones and shifting keys back are both accepted.

## Rules that must always hold
1. Any insertion order that's offered rebuilds the dump slot for slot, and one is offered whenever one exists.
2. A key is only said to have arrived before another if no order rebuilds the dump otherwise.
3. Every unreachable key is shown with the empty slot that cuts it off, and no key that a search finds is called unreachable.
4. A mistake is named only when replaying it gives exactly the student's table.
5. A student whose table is right is never blamed, and a table that lost a key never passes.
6. Input that can't be understood is refused, with the place and the reason.

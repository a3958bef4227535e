# Notes

## Open questions about the spec
None.

## Rules that must always hold
1. Any insertion order that's offered rebuilds the dump slot for slot, and one is offered whenever one exists.
2. A key is only said to have arrived before another if no order rebuilds the dump otherwise.
3. Every unreachable key is shown with the empty slot that cuts it off, and no key that a search finds is called unreachable.
4. A mistake is named only when replaying it gives exactly the student's table.
5. A student whose table is right is never blamed: a table that any of the seven styles gives always passes, and has no mistake named.
6. Input that can't be understood is refused, with the place and the reason.
7. Each of the seven styles keeps exactly the right keys, once each, where a search finds them, so a table that lost a key never passes.
8. With `--size`, a dump of another size never gets a verdict.

## Other rules
- A table doesn't grow. Its size is the same for all the operations.
- Every table is judged by linear probing. Other ways to probe are only replayed as mistakes.
- No mistake is named without the operations.
- Neither a table's size nor a replay's time is limited.
- A tombstone's key is unknown, so an order takes its slot as filled from the start, whatever the formula.
- A "before" line that follows from the others is left out.
- A key that's stored twice fails the table. It's only unreachable if a search misses every copy.
- No order is offered for a table that has an unreachable or a duplicate key.
- Without operations, a key only counts as lost if it's in the dump and a search misses it. One that was dropped altogether leaves no trace.
- A correct table ignores the insertion of a key that it has, the deletion of one that it lacks, and an insertion when it's full. The report mentions the last of those.
- Pairs of mistakes, from different parts of a program, are only tried if no single one fits. Three are never tried.
- A replayed search gives up after as many attempts as there are slots, and shifting always goes forward a slot at a time, whatever the mistake in probing.
- A deletion's "next slot" and its row of tombstones are the neighbors in the table, whatever the mistake in probing. In a table of one slot, the next slot is the key's own, so it gets a tombstone.
- The formula is refused if, for a key in either file, it gives no slot of the table, divides by zero, has a negative exponent or needs more than 128 bits. Its result is never reduced to fit.
- If an option is given twice, only the last counts.
- A line in either file ends with LF, CR LF or CR.
- Inserting a key that's also the `--empty` or `--tombstone` marker is refused.

# Notes

## Open questions about the spec
- Should a line that can be read two ways be refused? With `--empty :empty`, `0 :empty` may be a key and an empty slot, or a numbered table of one empty slot. With `--tombstone '[EMPTY]'`, `[EMPTY]` may be a tombstone, or a list of one empty slot. The ticket wants a marker understood in any slot, but also says that a dump that's read keeps its reading. That's taken to win, so each is one empty slot. `--size 2` catches the first.

## Rules that must always hold
1. Any insertion order that's offered rebuilds the dump slot for slot, and one is offered whenever one exists.
2. A key is only said to have arrived before another if no order rebuilds the dump otherwise.
3. Every unreachable key is shown with the empty slot that cuts it off, and no key that a search finds is called unreachable.
4. A mistake is named only when replaying it gives exactly the student's table, size included, and no correct program does.
5. A student whose table is right is never blamed: a table that any correct program gives always passes, and has no mistake named. Those are the seven styles, and with `--grow` each of them with the new key going in before growing or after, which makes fourteen.
6. Input that can't be understood is refused, with the place and the reason.
7. Each correct program keeps exactly the right keys, once each, where a search finds them, so a table that lost a key never passes. Growing correctly never loses, doubles or brings back a key.
8. With `--size`, a dump of another size never gets a verdict.
9. With `--grow`, a table passes just when one of the fourteen gives it, so one of the wrong size never does.
10. The `insert` line has each of the dump's keys once, and no other.
11. Preferring the operations' order changes nothing in a report but the order of the keys on that line.
12. A dump in which a `#` may be a slot, or a tab may end a blank one, never gets a verdict.
13. Whether a marker is understood doesn't depend on which slots hold it, apart from the lines in the open question.

## Other rules
- Without `--grow`, a table's size is the same for all the operations, even in a mistaken replay.
- With `--grow`, it starts at the first size. Inserting a key that the program's search doesn't find grows it once, if its keys plus one exceed the load times its slots. Growing drops tombstones, and reinserts the keys in slot order.
- The program's search is its lookup, with its mistakes in hashing and probing, but none in inserting. So a program that "never checks whether the key is already there" stores a second copy without growing.
- Whether to grow is settled before the new key goes in. The table's keys are the slots that hold one, so a second copy counts and an overwritten key doesn't.
- A key that goes in before growing, and that a mistake leaves no room for, is dropped. The table still grows.
- Mistakes in hashing, probing and inserting act on reinsertions, but a growth that copies slots, or puts keys over others, neither probes nor inserts. The "old home" is the one that the program's own hash gave at the old size.
- A deleted key that's brought back is reinserted like any other, so it isn't doubled if the table has it already.
- Mistakes in growing are only tried with `--grow`. They're listed before the others, and worded last in a pair.
- A program whose mistaken hash has no slot for a key, at the size that its table then has, would crash. It's never named.
- `--grow` and `--load` take no signs, spaces or exponents. A size has to fit in 64 bits, like a key. A load can have any number of digits, and `.5` is `0.5`.
- Every table is judged by linear probing. Other ways to probe are only replayed as mistakes.
- No mistake is named without the operations.
- Neither a table's size nor a replay's time is limited.
- A table that passes against its operations, and is still at its first size, is offered their order if that rebuilds the dump. Each key goes by the insertion that last added it, earliest first. Inserting a key that's already there adds nothing, and nor does an insertion that a full table refuses.
- An order has to rebuild the dump, so a table that the operations' order doesn't rebuild keeps the order by slot. The report doesn't say why.
- Any other order goes by slot, once around the table from just after the last slot that no key went past.
- A tombstone's key is unknown, so an order takes its slot as filled from the start, whatever the formula.
- A "before" line that follows from the others is left out.
- A key that's stored twice fails the table. It's only unreachable if a search misses every copy.
- No order is offered for a table that has an unreachable or a duplicate key.
- Without operations, a key only counts as lost if it's in the dump and a search misses it. One that was dropped altogether leaves no trace.
- A correct table ignores the insertion of a key that it has, the deletion of one that it lacks, and an insertion when it's full at its last size. The report mentions the last of those.
- Pairs of mistakes, from different parts of a program, are only tried if no single one fits. Three are never tried.
- A replayed search gives up after as many attempts as there are slots, and shifting always goes forward a slot at a time, whatever the mistake in probing.
- A deletion's "next slot" and its row of tombstones are the neighbors in the table, whatever the mistake in probing. In a table of one slot, the next slot is the key's own, so it gets a tombstone.
- The formula is refused if, for a key in either file, it gives no slot of the table, divides by zero, has a negative exponent or needs more than 128 bits. Its result is never reduced to fit. With `--grow`, an operation's key is tried at every listed size, and a dump's key only at the dump's.
- If an option is given twice, only the last counts.
- The brackets around a list aren't slots, so a tab can't follow just a bracket. A line that has only tabs is blank, and is skipped.
- A lone line whose first colon may be a marker's is held to a list's rules for `#` and tabs. So with `--empty :empty`, `0 :empty # 2` is refused.
- A line in either file ends with LF, CR LF or CR.
- Inserting a key that's also the `--empty` or `--tombstone` marker is refused.

# Notes

## Rules that must always hold
1. An insertion order is offered whenever one exists. It has each of the dump's keys once, and no other, and it rebuilds the dump slot for slot.
2. A key is only said to have arrived before another if no order rebuilds the dump otherwise.
3. Every unreachable key is shown with the empty slot that cuts it off, and no key that a search finds is called unreachable.
4. With the operations, a table passes just when a correct program gives it. So a student whose table is right is never blamed, and a table of the wrong size never passes. The correct programs are the seven styles, and with `--grow` each of them with the new key going in before growing or after, which makes fourteen.
5. A mistake is named only when replaying it gives exactly the student's table, size included, and no correct program does.
6. Each correct program keeps exactly the right keys, once each, where a search finds them, so a table that lost a key never passes against its operations. Growing correctly never loses, doubles or brings back a key.
7. Input that can't be understood gets no verdict, and is refused with the place and the reason. That includes a dump in which a `#` may be a slot or a tab may end a blank one, and a dump whose size isn't the one that `--size` gives.
8. Whether a marker is understood doesn't depend on which slots hold it, apart from the lines that README.md says can be read two ways.

## Other rules
These are the ones that neither SPEC.md nor README.md gives.

### The report
- A key that's stored twice is only unreachable if a search misses every copy.
- No order is offered for a table that has an unreachable or a duplicate key.
- A "before" line that follows from the others is left out.
- When the operations' order doesn't rebuild the dump, the report doesn't say why it offers another.
- Other ways to probe than linear probing are never correct, and are only replayed as mistakes.
- Pairs of mistakes, from different parts of a program, are only tried if no single one fits. Three are never tried.
- Mistakes in growing are only tried with `--grow`. They're listed before the others, and worded last in a pair.

### Replays
- Neither a table's size nor a replay's time is limited.
- A correct table ignores the deletion of a key that it lacks. The report doesn't mention that, but does mention an insertion that a full table refuses.
- A replayed search gives up after as many attempts as there are slots.
- Whatever the mistake in probing, shifting goes forward a slot at a time, and a deletion's "next slot" and its row of tombstones are the neighbors in the table. In a table of one slot, the next slot is the key's own, so it gets a tombstone.
- A program whose mistaken hash has no slot for a key, at the size that its table then has, would crash. It's never named.

### Replays that grow
- The search that decides whether a key is new is the program's lookup, with its mistakes in hashing and probing, but none in inserting. So a program that "never checks whether the key is already there" stores a second copy without growing.
- Whether to grow is settled before the new key goes in. The table's keys are the slots that hold one, so a second copy counts and an overwritten key doesn't.
- A key that goes in before growing, and that a mistake leaves no room for, is dropped. The table still grows.
- Mistakes in hashing, probing and inserting act on reinsertions, but a growth that copies slots, or puts keys over others, neither probes nor inserts. The "old home" is the one that the program's own hash gave at the old size.
- A deleted key that's brought back is reinserted like any other, so it isn't doubled if the table has it already.

### Input
- If an option is given twice, only the last counts.
- `--grow` and `--load` take no signs, spaces or exponents. A size has to fit in 64 bits, like a key. A load can have any number of digits, and `.5` is `0.5`.
- The formula is refused if, for a key in either file, it gives no slot of the table, divides by zero, has a negative exponent or needs more than 128 bits. Its result is never reduced to fit. With `--grow`, a dump's key is only tried at the dump's size.
- A line in either file ends with LF, CR LF or CR.
- The brackets around a list aren't slots, so a tab can't follow just a bracket. A line that has only tabs is blank, and is skipped.
- A lone line whose first colon may be a marker's is held to a list's rules for `#` and tabs. So with `--empty :empty`, `0 :empty # 2` is refused.
- Inserting a key that's also the `--empty` or `--tombstone` marker is refused.

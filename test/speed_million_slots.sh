#!/bin/sh
# Runs the built program on tables of a million slots. In the first, the keys form one long run, so
# any step that followed each key's path would take far too long.
set -eu

size=1000000
check() { "$PROGRAM" "$@" --hash 'k mod m' > out && code=0 || code=$?; }

# Every key's home is slot 0.
awk -v m=$size 'BEGIN { for (i = 0; i < m; i++) printf "%d: %.0f\n", i, i * m }' > crowded
check crowded
[ $code = 0 ]
[ "$(grep -c ' before ' out)" = $((size - 1)) ]

sed 's/^1: .*/1: -/' crowded > cut
check cut
[ $code = 1 ]
[ "$(grep -c 'stops at empty slot 1\.' out)" = $((size - 2)) ]

# Every key is one slot past its home, all the way around.
awk -v m=$size 'BEGIN { for (i = 0; i < m; i++) printf "%d ", i + m - 1 }' > ring
check ring
[ $code = 0 ]
grep -q 'each have to arrive before the next' out

# Pairs of keys collide, and the first of one pair is deleted carelessly.
awk -v m=$size 'BEGIN {
  for (i = 0; i < m; i += 4) print "insert", i, i + m
  print "delete 8"
}' > ops
awk -v m=$size 'BEGIN { for (i = 0; i < m; i += 4) printf "%s %d - - ", i == 8 ? "-" : i, i + m }' > careless
check careless --ops ops
[ $code = 1 ]
grep -q 'deletion empties the slot' out
grep -q '1000008 is in slot 9, but a search from slot 8 stops at empty slot 8' out

# The same pairs, from the last to the first and with none deleted, get their order back.
awk -v m=$size 'BEGIN {
  printf "  insert"
  for (i = m - 4; i >= 0; i -= 4) printf " %d %d", i, i + m
  print ""
}' > ops
awk -v m=$size 'BEGIN { for (i = 0; i < m; i += 4) printf "%d %d - - ", i, i + m }' > right
check right --ops ops
[ $code = 0 ]
grep '^  insert' out | cmp - ops

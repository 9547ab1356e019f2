#!/bin/sh
# Edits a table of 200,000 connections. The first save puts them all on one slot, which marks every
# line. The second moves each to the slot of the next, so every connect needs another's disconnect.
set -eu
unset VISUAL
export TMPDIR="$PWD"

# Prints a line for each connection. $1 gives the far timeslot from i and n.
lines() {
  awk "BEGIN { n = 200000; for (i = 0; i < n; i++) print \"1/\" i, \"2/\" ($1) }"
}

lines 'i' > node.xc
lines '0' > clashing.xc
lines '(i + 1) % n' > moved.xc
cat > editor <<'END'
if grep -c ERROR: "$1" > marked; then cat moved.xc > "$1"; else cat clashing.xc > "$1"; fi
END

EDITOR='sh editor' "$PROGRAM" node.xc --save new.xc > commands
test "$(cat marked)" = 200000
cmp moved.xc new.xc

# The moves make one ring, so the first circuit is down while the others move, from the last one back.
awk 'BEGIN {
  n = 200000
  print "disconnect 1/0 2/0"
  for (i = n - 1; i > 0; i--) print "disconnect 1/" i, "2/" i "\nconnect 1/" i, "2/" (i + 1) % n
  print "connect 1/0 2/1"
}' | cmp - commands

# The same again with a list of 200,000 lines. No two of them share a free line.
awk 'BEGIN { print "1-2 0-200000"; for (i = 1; i < 200000; i++) print 2 + 2 * i, "1-15,17-31" }' > cards
echo 'grep -c "free on" "$1" > free' | cat - editor > counting
EDITOR='sh counting' "$PROGRAM" node.xc --cards cards | cmp - commands
test "$(cat free)" = 200001

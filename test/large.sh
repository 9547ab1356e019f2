#!/bin/sh
# Edits a table of 200,000 connections. The first save puts them all on one slot, which marks every
# line. The second moves each to the slot of the next, so every connect needs another's disconnect.
set -eu
unset VISUAL
export TMPDIR="$PWD"

# Prints a line for each connection. $1 starts it, and $2 gives the far timeslot from i and n.
lines() {
  awk -v prefix="$1" "BEGIN { n = 200000; for (i = 0; i < n; i++) print prefix \"1/\" i, \"2/\" ($2) }"
}

lines '' 'i' > node.xc
lines '' '0' > clashing.xc
lines '' '(i + 1) % n' > moved.xc
cat > editor <<'END'
if grep -c ERROR: "$1" > marked; then cat moved.xc > "$1"; else cat clashing.xc > "$1"; fi
END

EDITOR='sh editor' "$PROGRAM" node.xc --save new.xc > commands
test "$(cat marked)" = 200000
cmp moved.xc new.xc
{ lines 'disconnect ' 'i'; lines 'connect ' '(i + 1) % n'; } | cmp - commands

# The same again with a list of 200,000 lines. No two of them share a free line.
awk 'BEGIN { print "1-2 0-200000"; for (i = 1; i < 200000; i++) print 2 + 2 * i, "1-15,17-31" }' > cards
echo 'grep -c "free on" "$1" > free' | cat - editor > counting
EDITOR='sh counting' "$PROGRAM" node.xc --cards cards | cmp - commands
test "$(cat free)" = 200001

#!/bin/sh
# Moves a million circuits from card 2 to card 3.
set -eu
export TMPDIR="$PWD" VISUAL=false

each_circuit() { awk "BEGIN { for (i = 0; i < 1000000; i++) print $1 }"; }
each_circuit '"1/" i, "2/" i' > node.xc
each_circuit '"1/" i, "3/" i' > edit.xc
"$PROGRAM" node.xc --editor 'cp edit.xc' > commands < /dev/null
each_circuit '"disconnect 1/" i, "2/" i "\nconnect 1/" i, "3/" i' | cmp - commands

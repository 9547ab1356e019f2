#!/bin/sh
# The order of the commands when circuits are moved.
set -eu
export TMPDIR="$PWD" VISUAL=false

# Takes TABLE and the edited table, and reads the commands that they should give.
check() {
  printf '%b' "$1" > node.xc
  printf '%b' "$2" > edit.xc
  "$PROGRAM" node.xc --editor 'cp edit.xc' > commands < /dev/null
  diff - commands
}

# Each moved circuit is reconnected straight away.
check '1/1 2/1  # bank\n1/2 2/2\n1/3 2/3\n1/4 2/4\n' \
  '1/1 3/1  # bank\n1/2 3/2\n1/3 2/3\n1/4 3/4\n' <<'END'
disconnect 1/1 2/1
connect 1/1 3/1
disconnect 1/2 2/2
connect 1/2 3/2
disconnect 1/4 2/4
connect 1/4 3/4
END

# Either end can be kept, however it's written, and the moves are in my table's order.
check '2/1 5/1  # bank\n2/2 5/2\n2/3 5/3\n' '10/3 05/03  # bank\n5/1 1/1\n2/2 1/2\n' <<'END'
disconnect 2/3 5/3
connect 5/3 10/3
disconnect 2/1 5/1
connect 1/1 5/1
disconnect 2/2 5/2
connect 1/2 2/2
END

# Deletions come first, and additions last.
check '1/1 2/1\n1/9 2/9\n1/2 2/2\n1/5 2/5\n1/3 2/3\n' \
  '4/2 5/2\n1/3 3/3\n1/2 2/2\n4/1 5/1\n1/1 3/1\n' <<'END'
disconnect 1/9 2/9
disconnect 1/5 2/5
disconnect 1/3 2/3
connect 1/3 3/3
disconnect 1/1 2/1
connect 1/1 3/1
connect 4/2 5/2
connect 4/1 5/1
END

# An old connection has one move at most.
check '1/1 2/1\n1/2 2/2\n' '2/1 4/1\n1/1 3/1\n1/2 3/2\n' <<'END'
disconnect 1/1 2/1
connect 2/1 4/1
disconnect 1/2 2/2
connect 1/2 3/2
connect 1/1 3/1
END

# The lower slot decides which old connection has moved, and card 9 is lower than card 10.
check '1/1 2/1\n9/1 9/2\n10/1 10/2  # ceased\n' '1/1 3/1\n10/1 9/1\n' <<'END'
disconnect 10/1 10/2
disconnect 1/1 2/1
connect 1/1 3/1
disconnect 9/1 9/2
connect 9/1 10/1
END

# The higher slot decides if the lower one's connection has its move already.
check '1/1 2/1\n3/1 4/1\n' '1/1 5/1\n2/1 3/1\n' <<'END'
disconnect 1/1 2/1
connect 1/1 5/1
disconnect 3/1 4/1
connect 2/1 3/1
END

# A comment doesn't make a move.
check '1/2 2/2  # bank\n1/1 2/1  # school\n' '3/2 4/2  # bank\n3/1 4/1  # school\n' <<'END'
disconnect 1/2 2/2
disconnect 1/1 2/1
connect 3/2 4/2
connect 3/1 4/1
END

# The first move needs the second one's slot, so it can't go first. The third isn't affected.
check '1/1 2/1\n1/2 2/2\n1/3 2/7\n' '1/1 2/2\n1/2 2/3\n1/3 3/7\n' <<'END'
disconnect 1/2 2/2
connect 1/2 2/3
disconnect 1/1 2/1
connect 1/1 2/2
disconnect 1/3 2/7
connect 1/3 3/7
END

# A deletion, a chain, a ring and an addition all come in one edit.
check '1/1 2/1\n1/2 2/2\n1/3 2/3\n1/4 2/4\n1/5 2/5\n1/6 2/6\n' \
  '4/1 5/1\n1/4 2/5\n1/1 2/2\n1/2 2/3\n1/3 2/1\n1/5 2/6\n' <<'END'
disconnect 1/6 2/6
disconnect 1/5 2/5
connect 1/5 2/6
disconnect 1/4 2/4
connect 1/4 2/5
disconnect 1/1 2/1
disconnect 1/3 2/3
connect 1/3 2/1
disconnect 1/2 2/2
connect 1/2 2/3
connect 1/1 2/2
connect 4/1 5/1
END

# A draft's moves are in its order too, with a card list.
printf '1/1 9/1\n1/2 9/2\n1/3 9/3\n' > node.xc
printf '1/2 2/17\n1/3 9/3\n1/1 2/15\n' > edit.xc
printf '1-2 1-15,17-31\n' > cards.txt
"$PROGRAM" node.xc --cards cards.txt --resume edit.xc --editor true > commands 2> messages < /dev/null
grep -q 'not listed' messages
diff - commands <<'END'
disconnect 1/2 9/2
connect 1/2 2/17
disconnect 1/1 9/1
connect 1/1 2/15
END

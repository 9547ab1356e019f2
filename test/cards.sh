#!/bin/sh
# Edits with a card list, with real programs as the editor.
set -eu
. "$(dirname "$0")/helpers.sh"

e1_cards='1-2 1-15,17-31  # E1\n5 1-24\n'
printf '%b' "$e1_cards" > cards.txt

# As `check`, with the editor in place of the arguments.
check_with_cards() { check "$1" "$2" "$3" node.xc --cards cards.txt --editor "$4"; }

# A typo is marked, and then mended.
reset_table
cat > ed.sh <<'END'
if [ ! -e typo ]; then
  touch typo
  grep -qxF '#>> free on cards 1-2: 4-15,17-31' "$1" || exit 1
  sed -i.old 's,^1/3 2/3,1/3 2/44,' "$1"
else
  grep -qxF '1/3 2/44  #>> ERROR: slot 2/44: no such timeslot' "$1" || exit 1
  grep -qxF '#>> free on card 2: 3-15,17-31' "$1" || exit 1
  sed -i.old 's,^1/3 2/44,1/3 2/4,' "$1"
fi
END
check_with_cards 0 'disconnect 1/3 2/3\nconnect 1/3 2/4\n' '' 'sh ed.sh'

# A range includes both of its ends.
{ cat node.xc; printf '1/15 5/24\n5/1 1/17\n02/031 1/31\n'; } > edit.xc
check_with_cards 0 'connect 1/15 5/24\nconnect 1/17 5/1\nconnect 1/31 2/31\n' '' 'cp edit.xc'

# Lines that are typed after the free lines get every error, with the right line numbers.
reset_table
rm typo
cat > ed.sh <<'END'
if [ ! -e typo ]; then
  touch typo
  printf '2/2 9/1\n1/16 5/25\n' >> "$1"
else
  has() { sed -n "$2p" "$1" | grep -qF "$3" || exit 1; }
  has "$1" 6 'slot 2/2 is also used on line 8'
  has "$1" 8 'slot 9/1: no such card'
  has "$1" 8 'slot 2/2 is also used on line 6'
  has "$1" 9 'slot 1/16: no such timeslot'
  has "$1" 9 'slot 5/25: no such timeslot'
fi
END
check_with_cards 1 '' errors 'sh ed.sh'

# Connections that aren't listed can stay or go, but can't have just one end changed.
reset_table '1/16 9/1\n9/2 9/3\n'
printf '09/1 1/16  # old card\n1/1 2/1  # bank\n1/2 2/2\n1/3 5/3\n' > edit.xc
check_with_cards 0 'disconnect 9/2 9/3\ndisconnect 1/3 2/3\nconnect 1/3 5/3\n' \
  'not listed' 'cp edit.xc'
reset_table '1/16 9/1\n'
printf '1/1 2/1  # bank\n1/2 2/2\n1/3 2/3\n1/4 9/1\n' > edit.xc
check_with_cards 1 '' errors 'cp edit.xc'

# Cards share free lines, however many there are.
printf '1/1 2/1\n1/2 2/3\n1/3 8/2\n1/4 5/1\n' > node.xc
printf '6 3,1-2,2\n1-4 1-4\n7-9223372036854775807 01-3\n' > cards.txt
cat > want.txt <<'END'
#>> free on card 1: none
#>> free on card 2: 2,4
#>> free on cards 3-4: 1-4
#>> free on cards 6-7: 1-3
#>> free on card 8: 1,3
#>> free on cards 9-9223372036854775807: 1-3
END
cat > ed.sh <<'END'
tail -n 6 "$1" | cmp -s - want.txt || exit 1
echo '2/2 3/1' >> "$1"
END
check_with_cards 0 'connect 2/2 3/1\n' '' 'sh ed.sh'

# Only the tool's text is left, and then a card is on two lines.
reset_table
printf '%b' "$e1_cards" > cards.txt
check_with_cards 1 '' canceled "sed -i.old '/^1/d'"
printf '1-2 1-31\n2,5 1-24\n' > cards.txt
check_with_cards 2 '' '^cards.txt:2:' true

# CARDS is read once, so it can be a pipe.
{ cat node.xc; echo '1/4 5/4'; } > edit.xc
echo '1,5 4' | "$PROGRAM" node.xc --cards /dev/stdin --editor 'cp edit.xc' > commands 2> messages
echo 'connect 1/4 5/4' | diff - commands

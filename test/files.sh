#!/bin/sh
# Files that are oddly written or encoded, as TABLE, as a draft and as a save.
set -eu
. "$(dirname "$0")/helpers.sh"

# A draft is resumed though TABLE has been rewritten, and its own header is no longer first.
printf '# audited\n2/3 1/3\n01/02 2/2\n1/1 2/1\n' > node.xc
header="#>> Edit the node's cross-connect table."
record='#>> Started from table egplicfaomkhjnfnllpmmfamvtwyyuzttyyv'
printf '%s\r\n' '# for Monday' "$header  $record" '1/1 3/1  # bank' '1/2 2/2' '1/3 2/3' > draft.txt
check 0 'disconnect 1/1 2/1\nconnect 1/1 3/1\n' '' node.xc --resume draft.txt --editor true

# A NUL is reported, even though the save is otherwise blank and the editor failed.
reset_table
cat > ed.sh <<'END'
printf '#>> \000\n' > "$1"
exit 1
END
check 1 '' NUL node.xc --editor 'sh ed.sh'

# A comment can't hide the connection behind a Unicode line break.
printf '1/1 2/1\n# bank\342\200\2501/2 2/2\n1/3 2/3\n' > edit.xc
check 1 '' U+2028 node.xc --editor 'cp edit.xc'

# A line in Latin-1 is marked until it's converted. Then --save writes just my lines, in UTF-8.
printf '1/3 2/3\n1/1 2/1  # bank\n' > node.xc
cat > ed.sh <<'END'
if [ ! -e once ]; then
  touch once
  printf '1/2 2/2  # Z\374rich\n' >> "$1"
else
  LC_ALL=C grep -q "^1/2 2/2  # Z.rich  #>> ERROR: this line isn't UTF-8" "$1" || exit 1
  iconv -f ISO-8859-1 -t UTF-8 "$1" > converted && cat converted > "$1"
fi
END
check 0 'connect 1/2 2/2\n' '' node.xc --save new.xc --editor 'sh ed.sh'
printf '1/3 2/3\n1/1 2/1  # bank\n1/2 2/2  # Z\303\274rich\n' | cmp - new.xc

# That file is the next TABLE, and keeps my order.
echo '# no circuits' > clear.xc
check 0 'disconnect 1/3 2/3\ndisconnect 1/1 2/1\ndisconnect 1/2 2/2\n' '' \
  new.xc --editor 'cp clear.xc'

# TABLE comes from a pipe, with a byte-order mark and CR LF.
printf '1/1 2/1  # bank\n1/2 3/2\n' > edit.xc
printf '\357\273\2771/1 2/1  # bank\r\n1/2 2/2\r\n' |
  "$PROGRAM" /dev/stdin --editor 'cp edit.xc' > commands
printf 'disconnect 1/2 2/2\nconnect 1/2 3/2\n' | diff - commands

# TABLE has a clash, and its line is named.
printf '1/1 2/1  # bank\n1/2 2/2\n2/1 1/3\n' > node.xc
check 2 '' '^node.xc:3:' node.xc --editor true

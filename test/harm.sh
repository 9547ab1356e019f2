#!/bin/sh
# Slips that mustn't give harmful commands, with real programs as the editor.
set -eu
. "$(dirname "$0")/helpers.sh"

# A line is joined onto the header, and is moved back once it's marked.
reset_table
cat > ed.sh <<'END'
if [ ! -e joined ]; then
  touch joined
  sed '4{N;s/\n/ /;}' "$1" > edited
  cat edited > "$1"
else
  grep '1/1 2/1  # bank' "$1" | grep -q ERROR || exit 1
  printf '1/1 2/1  # bank\n1/2 2/2\n1/3 2/4\n' > "$1"
fi
END
check 0 'disconnect 1/3 2/3\nconnect 1/3 2/4\n' '' node.xc --editor 'sh ed.sh'

# A line is joined onto a mark, but the example in a mark does no harm.
printf '1/1 2/1  # bank\n1/2 2/2  #>> ERROR: slot 2/2 is also used on line 51/3 2/3\n' > edit.xc
check 1 '' errors node.xc --editor 'cp edit.xc'
{ cat node.xc; echo '1/4 2/4  #>> ERROR: expected two slots, as in 1/3 2/7'; } > edit.xc
check 0 'connect 1/4 2/4\n' '' node.xc --editor 'cp edit.xc'

# Only the header is left, and then TABLE is empty.
check 1 '' canceled node.xc --editor "sed -i.old '/^1/d'"
: > node.xc
echo '1/1 2/1' > edit.xc
check 2 '' blank node.xc --editor 'cp edit.xc'

# TABLE changes during the editing, and a copy of the editor's file is resumed after that.
reset_table
cat > ed.sh <<'END'
echo '1/4 3/1' >> "$1"
cp "$1" draft.xc
echo '1/9 3/1' >> node.xc
END
check 1 '' 'has changed' node.xc --editor 'sh ed.sh' --save new.xc
test ! -e new.xc
check 2 '' 'has changed' node.xc --editor true --resume draft.xc

# TABLE is only rewritten.
reset_table
cat > ed.sh <<'END'
echo '1/4 3/1' >> "$1"
printf '# audited\n2/3 1/3\n01/02 2/2\n1/1 2/1\n' > node.xc
END
check 0 'connect 1/4 3/1\n' '' node.xc --editor 'sh ed.sh'

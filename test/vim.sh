#!/bin/sh
# Edits with vim and its default settings.
set -eu
export TMPDIR="$PWD" VISUAL=false
command -v vim > /dev/null || { echo "vim isn't installed" > "$SKIP_FILE"; exit 0; }

printf '1/1 2/1  # bank\n1/2 2/2\n1/3 2/3\n' > node.xc
echo '1-3 1-15,17-31' > cards.txt

# The bank is moved to a new line below the header, and a circuit is added below a free line.
cat > ed.sh <<'END'
vim -es -u DEFAULTS -i NONE -c 'normal 5Gdd4Go1/1 3/1' -c 'normal Go1/4 3/4' -c wq "$1"
END
"$PROGRAM" node.xc --cards cards.txt --editor 'sh ed.sh' > commands < /dev/null
printf 'disconnect 1/1 2/1\nconnect 1/1 3/1\nconnect 1/4 3/4\n' | diff - commands

# A # that I type myself still starts a comment, so the connection behind it is deleted.
cat > ed.sh <<'END'
vim -es -u DEFAULTS -i NONE -c 'normal 5Gdd4Go# 1/1 2/1' -c wq "$1"
END
"$PROGRAM" node.xc --editor 'sh ed.sh' > commands < /dev/null
echo 'disconnect 1/1 2/1' | diff - commands

# Takes a file of the tool's. A new line has to hold just what's typed, however it's opened and next
# to whichever line. What's typed is long enough to be wrapped, if vim did that.
cat > open_lines.sh <<'END'
set -eu
typed='1/9 3/9  # the new school on Elm Street, which is to be cut over on Monday night at the latest'
cp "$1" shown
for line in $(seq "$(wc -l < shown)"); do
  for keys in o O 'A\r'; do
    vim -es -u DEFAULTS -i NONE -c "exe \"normal ${line}G$keys$typed\"" -c 'w! opened' -c 'q!' "$1"
    above=$(if [ "$keys" = O ]; then echo $((line - 1)); else echo "$line"; fi)
    { head -n "$above" shown; echo "$typed"; tail -n "+$((above + 1))" shown; } | diff - opened
  done
done
END

# The files are the first one shown, one that's reopened with marks, and the draft that's left.
cat > ed.sh <<'END'
sh open_lines.sh "$1" || exit 1
grep -q ERROR "$1" || echo '1/1 9/1' >> "$1"
END
"$PROGRAM" node.xc --cards cards.txt --editor 'sh ed.sh' 2> messages < /dev/null || true
grep -q 'errors unchanged' messages || { cat messages; exit 1; }
sed -n 's/.*your edits, add --resume /sh open_lines.sh /p' messages > check_draft.sh
test -s check_draft.sh
sh check_draft.sh

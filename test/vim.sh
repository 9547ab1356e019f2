#!/bin/sh
# Edits with vim and its default settings.
set -eu
export TMPDIR="$PWD" VISUAL=false
command -v vim > /dev/null || { echo "vim isn't installed" > "$SKIP_FILE"; exit 0; }

printf '1/1 2/1  # bank\n1/2 2/2\n1/3 2/3\n' > node.xc
echo '1-3 1-15,17-31' > cards.txt

# The bank is moved on a line that's opened below the header, and another is opened below a free line.
cat > ed.sh <<'END'
vim -es -u DEFAULTS -i NONE -c 'normal 5Gdd4Go1/1 3/1' -c 'normal Go1/4 3/4' -c wq "$1"
END
"$PROGRAM" node.xc --cards cards.txt --editor 'sh ed.sh' > commands < /dev/null
printf 'disconnect 1/1 2/1\nconnect 1/1 3/1\nconnect 1/4 3/4\n' | diff - commands

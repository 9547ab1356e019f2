#!/bin/sh
# Runs the built program, $PROGRAM, with a real child process as its editor.
set -eu
unset VISUAL
export TMPDIR="$PWD/temp"
mkdir temp

printf '1/1 2/1  # bank\n1/2 2/2\n' > node.xc

# This first takes a slot that's in use, and moves to a free one when it's told so.
cat > editor <<'END'
if grep -q '^1/2 2/1  #>> ERROR: slot 2/1 is also used on line 5$' "$1"; then
  sed 's|^1/2 2/1|1/2 2/3|' "$1" > edited
else
  sed 's|^1/2 2/2|1/2 2/1|' "$1" > edited
fi
cat edited > "$1"
END

EDITOR='sh editor' "$PROGRAM" node.xc > commands
printf 'disconnect 1/2 2/2\nconnect 1/2 2/3\n' | diff - commands

# No temporary file is left behind.
test -z "$(ls -A temp)"

# If the temporary folder goes away with edits unsaved, they're shown on standard error.
cat > editor <<'END'
if grep -q ERROR "$1"; then rm -r "$TMPDIR"; else printf 'half a plan for Z\374rich\n' >> "$1"; fi
END

code=0
EDITOR='sh editor' "$PROGRAM" node.xc > commands 2> messages || code=$?
test "$code" = 1
test ! -s commands
grep -qxF 'half a plan for Z\x{fc}rich' messages

# The option for resuming a draft can be pasted into a shell, whatever its folder is called.
export TMPDIR="$PWD/Jo's \$temp files"
mkdir "$TMPDIR"
echo 'echo "1/3 2/3" >> "$1"; exit 1' > editor
option=$(EDITOR='sh editor' "$PROGRAM" node.xc 2>&1 | sed -n 's/.*your edits, add //p')
EDITOR=true sh -c "\"\$PROGRAM\" node.xc $option" > commands
echo 'connect 1/3 2/3' | diff - commands

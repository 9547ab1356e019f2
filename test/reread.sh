#!/bin/sh
# TABLE is read again after the editing, unless it came from standard input or a pipe.
set -eu
export TMPDIR="$PWD"

# Runs a command line, whose editor adds a connection and then runs $2. It has to exit with $1.
check() {
  rm -f node.xc
  echo '1/1 2/1' > node.xc
  printf 'echo "1/4 3/1" >> "$1"\n%s\n' "$2" > editor
  code=0
  VISUAL='sh editor' timeout 60 sh -c "$3" > commands 2> messages || code=$?
  test "$code" = "$1" || { echo "exit $code, with '$2' during: $3"; cat messages; exit 1; }
  if [ "$1" = 0 ]; then
    echo 'connect 1/4 3/1' | diff - commands
  else
    test ! -s commands
    grep -q 'has changed' messages
  fi
}

add='echo "1/9 3/1" >> node.xc'
mkfifo pipe
ln -s node.xc link.xc

check 0 "$add" '"$PROGRAM" /dev/stdin < node.xc'
check 0 "$add" '"$PROGRAM" /dev/fd/0 < node.xc'
check 0 "$add" 'cat node.xc | "$PROGRAM" /dev/stdin'
check 0 "$add" 'cat node.xc | "$PROGRAM" /dev/fd/3 3<&0 < /dev/null'
check 0 "$add; rm pipe" 'cat node.xc > pipe & "$PROGRAM" pipe'
check 0 true '"$PROGRAM" /dev/fd/3 3< node.xc'

check 1 "$add" '"$PROGRAM" node.xc < node.xc'
check 1 "$add" '"$PROGRAM" link.xc'
check 1 'echo "1/9 3/1" > new.xc; mv new.xc node.xc' '"$PROGRAM" node.xc'
check 1 'rm node.xc; mkfifo node.xc' '"$PROGRAM" node.xc'

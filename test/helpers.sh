# Shared by the scripts beside it, which source it.
export TMPDIR="$PWD" VISUAL=false

# Writes node.xc afresh, with any more connections that are given.
reset_table() { printf '1/1 2/1  # bank\n1/2 2/2\n1/3 2/3\n%b' "${1-}" > node.xc; }

# Runs the tool. Takes the exit code, the commands and some words of the message that it should
# give, and then its arguments.
check() {
  wanted_code=$1 wanted_commands=$2 wanted_words=$3
  shift 3
  code=0
  "$PROGRAM" "$@" > commands 2> messages < /dev/null || code=$?
  test "$code" = "$wanted_code" || { echo "exit $code with: $*"; cat messages; exit 1; }
  printf '%b' "$wanted_commands" | diff - commands
  test -z "$wanted_words" || grep -q "$wanted_words" messages
}

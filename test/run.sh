#!/bin/sh
# Tests the output and exit codes of the built program, $PROGRAM. It runs in an empty folder.
set -eu

# Runs the program, saves what it prints in the file out, and checks its exit code.
expect_exit() {
  expected=$1
  shift
  code=0
  "$PROGRAM" "$@" > out 2>&1 || code=$?
  [ "$code" = "$expected" ] || { echo "$*: exited with $code, not $expected: $(cat out)"; exit 1; }
}

expect_text() {
  grep -qF -- "$1" out || { echo "expected '$1', but got: $(cat out)"; exit 1; }
}

expect_exit 2 missing
expect_text 'no such file or folder'

expect_exit 0 --help
expect_text usage

cat > in <<'END'
cores 2
frames data
table root level 1 = data
write root[0] = empty
END
expect_exit 1 in
expect_text 'unsafe: core 1 uses a stale entry'

printf 'barrier\nflush 0\nwait\n' >> in
expect_exit 0 - < in
expect_text 'safe: no interleaving'

expect_exit 3 --max-states 2 in
expect_text inconclusive

# A verdict that's lost isn't a success.
code=0
"$PROGRAM" in > /dev/full 2> out || code=$?
[ "$code" = 2 ]
expect_text "the verdict couldn't be written"

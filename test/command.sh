#!/bin/sh
# Tests the exit codes of the built $PROGRAM, with real files and streams.
. "$(dirname "$0")/helpers.sh"

run missing
expect_result 'a missing file' 2 'no such file or folder'

run --help
expect_result --help 0 usage

cat > in <<'END'
cores 2
frames data
table root level 1 = data
write root[0] = empty
END
expect_unsafe 'no flush' 'unsafe: core 1 uses a stale entry'

printf 'barrier\nflush 0\nwait\n' >> in
run - < in
expect_result 'standard input' 0 'safe: no interleaving'

run --max-states 2 in
expect_result 'a low limit' 3 inconclusive

# A verdict that's lost isn't a success.
code=0
"$PROGRAM" in > /dev/full 2> out || code=$?
expect_result 'a full disk' 2 "the verdict couldn't be written"

#!/bin/sh
# Times --needless through the built $PROGRAM. Tables that an update doesn't touch mustn't slow it much.
cpu_limit=60
. "$(dirname "$0")/pages.sh"

# Sets `seconds` to the CPU time that --needless takes on the file in, and checks that it lists every
# wait but the last.
time_waits() {
  ("$PROGRAM" --needless in > out || true; times > used)
  seconds=$(tail -1 used | awk -F '[ms ]+' '{ print 60 * ($1 + $3) + $2 + $4 }')
  waits=$(grep -n '^wait' in | sed '$d; s/^\([0-9]*\):/needless: line \1: /')
  expect_equal "$1" "$(tail -n +3 out)" "$waits"
}

# Runs the update in the file update with one table mapped, and then with $2.
compare() {
  { machine 64 1; cat update; } > in
  time_waits "$1"
  alone=$seconds
  { machine 64 "$2"; cat update; } > in
  time_waits "$1, with $2 tables"
  awk "BEGIN { exit !($seconds <= 2 * $alone) }" \
    || { echo "$1: took $seconds s with $2 tables, and $alone s with one"; exit 1; }
}

pages 1 "$protect;wait" > update
compare protecting 64

# The same goes for other updates, with less to search and more tables beside them.
for forbid in '' 'forbid remap resize'; do
  for entry in P:ro empty; do
    echo "$forbid" > update
    pages 1 "write tT[I] = $entry;barrier;flush 0.0.T.I leaves;wait" | head -1024 >> update
    compare "writing $entry, with '$forbid'" 128
  done
done

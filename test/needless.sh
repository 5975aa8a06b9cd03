#!/bin/sh
# Runs --needless on large updates. It takes a search for each barrier, flush and wait, and makes none
# of their traces.
. "$(dirname "$0")/helpers.sh"
. "$(dirname "$0")/makers.sh"

# Checks that the last run found the file in safe, and listed just the lines that it's given, as
# `grep -n` prints them.
expect_listed() {
  { echo "$safe_report"; sed 's/^\([0-9]*\):/needless: line \1: /'; } > expected
  expect_equal "$1" "$code" 0
  cmp -s expected out || fail "$1" "the list differs: $(diff expected out | head -5)"
}

all_waits_but_the_last() { grep -n '^wait' in | sed '$d'; }

table_update unmap batch page together nothing > in
run --needless in
expect_equal 'unmapping in one batch' "$code $(cat out)" "0 $safe_report
Every barrier, flush and wait is needed."

# Only the shootdown that follows the move can go.
table_update move batch leaves together nothing 'remap resize' > in
run --needless in
grep -n '' in | tail -4 | head -3 | expect_listed 'moving in one batch'

# The last wait would do for all the pages, and the update is safe without any one of the others.
(
  entries=128
  table_update unmap wait page together nothing | tee whole > in
  run --needless in
  all_waits_but_the_last | expect_listed 'a wait for each page'
  for line in $(all_waits_but_the_last | cut -d : -f 1); do
    sed "${line}d" whole > in
    expect_safe "without the wait on line $line"
  done
)

# Tables that an update doesn't touch mustn't slow it much.

# Prints the CPU time that --needless takes on the file update with $1 tables mapped, if it lists every
# wait but the last.
seconds_with() (
  mkdir -p "$1"
  cd "$1"
  { machine 64 "$1"; cat ../update; } > in
  cpu_limit=60
  (
    run --needless in
    times > used
    all_waits_but_the_last | expect_listed "$1 tables"
  )
  tail -1 used | awk -F '[ms ]+' '{ print 60 * ($1 + $3) + $2 + $4 }'
)

# Times one table against $2. They run side by side, so that a busy machine slows both.
compare() {
  seconds_with 1 > alone &
  seconds_with "$2" > beside
  wait $!
  awk "BEGIN { exit !($(cat beside) <= 2 * $(cat alone)) }" \
    || { echo "$1: took $(cat beside) s with $2 tables, and $(cat alone) s with one"; exit 1; }
}

pages 1 "$protect;wait" > update
compare protecting 64

# The same goes for other updates, with less to search and more tables beside them.
for forbid in '' 'forbid remap resize'; do
  for entry in P:ro empty; do
    echo "$forbid" > update
    pages 1 "write tT[I] = $entry;barrier;flush 0.0.T.I leaves;wait" | head -1024 >> update
    compare "writing $entry, with '$forbid'" 128
  done
done

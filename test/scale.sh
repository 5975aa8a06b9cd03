#!/bin/sh
# Runs updates of 512 pages on 64 cores through the built $PROGRAM, at the default limit and in 10
# seconds of CPU, with much beside them that shouldn't count.
. "$(dirname "$0")/helpers.sh"
. "$(dirname "$0")/makers.sh"

# Prints the lines $1 for each core, with its number in place of each C.
for_each_core() { seq 64 | awk -v lines="$1" '{ s = lines; gsub("C", $1, s); printf "%s;", s }'; }

# Each page is flushed on one core, which changes from page to page, and then on the rest.
{
  machine 64 2
  for i in $(seq 0 511); do
    core=$((i % 64 + 1))
    lines "write t0[$i] = p$i:ro;barrier;flush 0.0.0.$i on $core;wait"
    echo "flush 0.0.0.$i on" $(seq 64 | grep -vx $core)
    lines 'wait;check'
  done
} > in
expect_safe 'a check after each page'

in_turn=$(for_each_core 'flush 0.0.T.I on C;wait')
{ machine 64 2; pages 1 "write tT[I] = P:ro;barrier;${in_turn}check"; } > in
expect_safe 'a check after each page, and a wait for each core'

# The first table's pages are unmapped, and flushed on one core at a time.
one_by_one=$(for_each_core 'flush 0.0.T.I on C')
for tables in 23 64; do
  {
    machine 64 $tables
    pages 1 'write tT[I] = empty'
    echo barrier
    pages 1 "$one_by_one"
    echo wait
  } > in
  expect_safe "unmapping one table of $tables"
done

#!/bin/sh
# Runs large updates that are safe. Each has to get its verdict in time, at the default limit.
. "$(dirname "$0")/helpers.sh"
. "$(dirname "$0")/makers.sh"

# These have a few dozen writes and flushes under way at once, or hundreds.
fill_table 24 barrier > in
expect_safe 'filling a table'

sparse_unmap 17 '' > in
expect_safe 'unmapping 17 pages'

{
  sparse_machine 32
  numbered 16 'write t0[@] = p@:ro;barrier;flush 0.0.0.@'
  echo wait
} > in
expect_safe 'protecting 16 pages'

sparse_split 32 16 'barrier;flush 0.0.1;wait;check' > in
expect_safe 'splitting a large page into 16'

sparse_split 512 512 'barrier;flush 0.0.1;wait;check' > in
expect_safe 'splitting a large page into 512'

# The rest change 512 pages on 64 cores, with checks or untouched tables that mustn't cost much.

# Prints the lines $1 for each core, with its number in place of each C.
for_each_core() { seq 64 | awk -v lines="$1" '{ s = lines; gsub("C", $1, s); printf "%s;", s }'; }

# Each page is flushed on one core, which changes from page to page, and then on the rest.
{
  machine 64 2
  for i in $(seq 0 511); do
    core=$((i % 64 + 1))
    lines "write t0[$i] = p$i:ro;barrier;flush 0.0.0.$i on $core;wait"
    echo "flush 0.0.0.$i on" $(seq 64 | grep -vx $core)
    lines 'wait;check'
  done
} > in
expect_safe 'a check after each page'

in_turn=$(for_each_core 'flush 0.0.T.I on C;wait')
{ machine 64 2; pages 1 "write tT[I] = P:ro;barrier;${in_turn}check"; } > in
expect_safe 'a check after each page, and a wait for each core'

# The first table's pages are unmapped, and flushed on one core at a time.
one_by_one=$(for_each_core 'flush 0.0.T.I on C')
for tables in 23 64; do
  {
    machine 64 $tables
    pages 1 'write tT[I] = empty'
    echo barrier
    pages 1 "$one_by_one"
    echo wait
  } > in
  expect_safe "unmapping one table of $tables"
done

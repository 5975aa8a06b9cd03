#!/bin/sh
# Runs updates with many steps under way through the built $PROGRAM, on a machine with 8 cores and
# four levels. The answers are those of a search that visits the states one by one.
. "$(dirname "$0")/helpers.sh"
. "$(dirname "$0")/makers.sh"

entries=20

# Prints a machine whose tables have $1 entries, with a large page beside the small ones.
sparse_machine() { machine 8 1 "$1 $1 $1 $1" 't0 big'; }

# Unmaps $1 pages, and adds $2 to the last flush.
unmap() {
  sparse_machine 32
  numbered "$1" 'write t0[@] = empty'
  echo barrier
  numbered $(($1 - 1)) 'flush 0.0.0.@'
  lines "flush 0.0.0.$(($1 - 1))$2;wait"
  numbered "$1" 'free p@'
}

protect() {
  sparse_machine 32
  numbered 16 'write t0[@] = p@:ro;barrier;flush 0.0.0.@'
  echo wait
}

# On a machine with tables of $1 entries, splits the large page into $2, and runs $3 in the break.
split() {
  sparse_machine "$1"
  echo frames $(numbered "$2" s@)
  table fresh 4 "$(numbered "$2" junk)"
  numbered "$2" 'write fresh[@] = s@'
  lines "write mid[1] = empty;$3;write mid[1] = fresh"
}

# Checks a part of the report, $2, and the checksum of all of it.
expect_report() {
  expect_unsafe "$1" "$2"
  expect_equal "$1" "$(cksum < out)" "$3"
}

unmap 17 '' > in
expect_safe 'unmapping 17 pages'

unmap 16 ' on 1 2 3 4 5 6 7' > in
expect_report 'a missed core' 'core 8 accesses the freed frame p15' '1076124243 9408'

protect > in
expect_safe 'protecting 16 pages'

split 32 16 'barrier;flush 0.0.1;wait;check' > in
expect_safe 'splitting a large page into 16'

split 32 16 'flush 0.0.1;wait' > in
expect_report 'a split with no barrier' 'stale entry, which leads from 0.0.1 to big' '1449619090 1571'

split 512 512 'barrier;flush 0.0.1;wait;check' > in
expect_safe 'splitting a large page into 512'

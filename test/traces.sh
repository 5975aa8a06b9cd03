#!/bin/sh
# Makes long traces through the built $PROGRAM, each in 10 seconds of CPU. The limit doesn't bound that.
. "$(dirname "$0")/pages.sh"

# Checks the exit code, the number of steps $2 and the report's checksum $3.
expect_trace() {
  run
  expect_equal "$1" "$code $(($(wc -l < out) - 2)) $(cksum < out)" "1 $2 $3"
}

# A large page is put over $1 tables with no break.
cover() {
  machine 2 "$1"
  pages 1 "$protect"
  lines 'wait;write upper[0] = big;barrier;flush all;wait;forbid resize'
}

# The pages of $1 tables are unmapped with no barrier.
unmap() {
  machine 2 "$1"
  pages "$1" "$protect"
  echo wait
  pages "$1" 'write tT[I] = empty'
  lines 'flush all;wait'
}

cover 16 > in
expect_trace 'a large page over 16 tables' 3080 '3203183113 147635'
cover 64 > in
expect_trace 'a large page over 64 tables' 3080 '3238207276 147827'
unmap 3 > in
expect_trace 'unmapping 3 tables' 10762 '4221577987 526386'
unmap 8 > in
expect_trace 'unmapping 8 tables' 28682 '1954724221 1435496'

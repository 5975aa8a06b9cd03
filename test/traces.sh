#!/bin/sh
# Makes long traces through the built $PROGRAM, each in 10 seconds of CPU. The limit doesn't bound that.
. "$(dirname "$0")/helpers.sh"
. "$(dirname "$0")/makers.sh"

# Checks the exit code, the number of steps $2 and the report's checksum $3.
expect_trace() {
  run in
  expect_equal "$1" "$code $(($(wc -l < out) - 2)) $(cksum < out)" "1 $2 $3"
}

# A large page is put over $1 tables with no break.
cover() {
  machine 2 "$1"
  pages 1 "$protect"
  lines 'wait;write upper[0] = big;barrier;flush all;wait;forbid resize'
}

# The pages of $1 tables are unmapped with no barrier.
unmap() {
  machine 2 "$1"
  pages "$1" "$protect"
  echo wait
  pages "$1" 'write tT[I] = empty'
  lines 'flush all;wait'
}

cover 16 > in
expect_trace 'a large page over 16 tables' 3080 '3203183113 147635'
cover 64 > in
expect_trace 'a large page over 64 tables' 3080 '3238207276 147827'
unmap 3 > in
expect_trace 'unmapping 3 tables' 10762 '4221577987 526386'
unmap 8 > in
expect_trace 'unmapping 8 tables' 28682 '1954724221 1435496'

# Any slip has its trace in time, however the pages were flushed on the way to it.

# Protects the pages of $1 tables, in the way $2.
begin() {
  case $2 in
    flush) pages "$1" "$protect"; echo wait ;;
    wait) pages "$1" "$protect;wait" ;;
    leaves) pages "$1" "$protect leaves"; echo wait ;;
    batch) pages "$1" 'write tT[I] = P:ro'; echo barrier; pages "$1" 'flush 0.0.T.I'; echo wait ;;
  esac
}

# Goes on to change those pages, with the slip $2.
slip() {
  unmapping='write tT[I] = empty'
  shootdown='barrier;flush all;wait'
  case $2 in
    barrier) pages "$1" "$unmapping"; lines 'flush all;wait' ;;
    each-barrier) pages "$1" "$unmapping;flush 0.0.T.I"; lines 'wait;barrier' ;;
    barrier-leaves) pages "$1" "$unmapping;flush 0.0.T.I leaves"; echo wait ;;
    barrier-waits) pages "$1" "$unmapping;flush 0.0.T.I;wait"; echo barrier ;;
    flush) pages "$1" "$unmapping"; lines 'barrier;wait' ;;
    wait) pages "$1" "$unmapping;barrier;flush 0.0.T.I" ;;
    last-table) echo "write mid[$(($1 - 1))] = empty" ;;
    free) pages "$1" 'free P' | tail -1 ;;
    resize) lines "write upper[0] = big;$shootdown;forbid resize" ;;
    break) lines 'write upper[0] = empty;barrier;flush all'; slip "$1" resize ;;
    remap) pages "$1" "$unmapping"; pages "$1" 'write tT[I] = big'; echo 'forbid remap' ;;
  esac
}

# Protects the pages of $1 tables in the way $2, and goes on with the slip $3.
late_slip() {
  machine 2 "$1"
  begin "$1" "$2"
  slip "$1" "$3"
}

for way in flush wait leaves batch; do
  # With a wait for each page, the search for a resize takes seconds by itself.
  tables=$([ $way = wait ] && echo 2 || echo 3)
  for mistake in barrier each-barrier barrier-leaves barrier-waits flush wait last-table free \
    resize break remap; do
    expect_in_proportion "$way, and then $mistake" 1 late_slip $tables $way $mistake
  done
done

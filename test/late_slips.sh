#!/bin/sh
# Protects up to 1,536 pages, and then makes a slip. Its trace has to come in time, however the pages
# were flushed on the way to it.
. "$(dirname "$0")/helpers.sh"
. "$(dirname "$0")/makers.sh"

# Protects the pages of $1 tables, in the way $2.
begin() {
  case $2 in
    flush) pages "$1" "$protect"; echo wait ;;
    wait) pages "$1" "$protect;wait" ;;
    leaves) pages "$1" "$protect leaves"; echo wait ;;
    batch) pages "$1" 'write tT[I] = P:ro'; echo barrier; pages "$1" 'flush 0.0.T.I'; echo wait ;;
  esac
}

# Goes on to change those pages, with the slip $2.
slip() {
  unmapping='write tT[I] = empty'
  shootdown='barrier;flush all;wait'
  case $2 in
    barrier) pages "$1" "$unmapping"; lines 'flush all;wait' ;;
    each-barrier) pages "$1" "$unmapping;flush 0.0.T.I"; lines 'wait;barrier' ;;
    barrier-leaves) pages "$1" "$unmapping;flush 0.0.T.I leaves"; echo wait ;;
    barrier-waits) pages "$1" "$unmapping;flush 0.0.T.I;wait"; echo barrier ;;
    flush) pages "$1" "$unmapping"; lines 'barrier;wait' ;;
    wait) pages "$1" "$unmapping;barrier;flush 0.0.T.I" ;;
    last-table) echo "write mid[$(($1 - 1))] = empty" ;;
    free) pages "$1" 'free P' | tail -1 ;;
    resize) lines "write upper[0] = big;$shootdown;forbid resize" ;;
    break) lines 'write upper[0] = empty;barrier;flush all'; slip "$1" resize ;;
    remap) pages "$1" "$unmapping"; pages "$1" 'write tT[I] = big'; echo 'forbid remap' ;;
  esac
}

# Protects the pages of $1 tables in the way $2, and goes on with the slip $3.
late_slip() {
  machine 2 "$1"
  begin "$1" "$2"
  slip "$1" "$3"
}

for way in flush wait leaves batch; do
  # With a wait for each page, the search for a resize takes seconds by itself.
  tables=$([ $way = wait ] && echo 2 || echo 3)
  for mistake in barrier each-barrier barrier-leaves barrier-waits flush wait last-table free \
    resize break remap; do
    expect_in_proportion "$way, and then $mistake" 1 late_slip $tables $way $mistake
  done
done

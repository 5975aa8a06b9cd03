#!/bin/sh
# Runs updates of a whole table, on 64 cores, through the built $PROGRAM at the default limit.
set -eu
ulimit -t 10

# Unmaps 512 pages and flushes them one by one, with no barrier.
{
  echo 'cores 64'
  echo frames $(seq 0 511 | sed 's/^/p/')
  echo 'table root level 1 = leaf'
  echo 'table leaf level 2 =' $(seq 0 511 | sed 's/^/p/')
  seq 0 511 | awk '{ print "write leaf[" $1 "] = empty\nflush 0." $1 }'
  echo wait
  echo 'free p511'
} > in

code=0
"$PROGRAM" in > out || code=$?
[ "$code" = 1 ]
grep -qF '33797. core 1 accesses p511 at 0.511' out

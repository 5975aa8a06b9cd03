#!/bin/sh
# Runs large searches, some of which reach the default state limit, through the built $PROGRAM.
set -eu

# Prints a scenario that fills a new table of $1 entries, runs the lines $2, and links the table.
fill_table() {
  printf 'cores 4\nframes data\ntable root level 1 = empty\ntable fresh level 2 ='
  for _ in $(seq "$1"); do printf ' junk'; done
  echo
  for index in $(seq 0 $(($1 - 1))); do echo "write fresh[$index] = data"; done
  printf '%b\nwrite root[0] = fresh\n' "$2"
}

# Runs the program on the file in, and checks its exit code and a part of what it prints.
expect() {
  code=0
  "$PROGRAM" in > out || code=$?
  if [ "$code" != "$1" ] || ! grep -qF -- "$2" out; then
    echo "expected $1 and '$2', but got $code: $(cat out)"
    exit 1
  fi
}

fill_table 24 barrier > in
expect 0 'The search finished.'

# This trace lies beyond millions of states: 21 writes, their 21 landings, and
# the barrier, the free, the link, its landing and two reads.
fill_table 21 'barrier\nfree fresh' > in
expect 1 '48. core 1 reads fresh[0] for 0.0, and finds data'

# The look-ahead for this trace goes through 40,000 instructions, with 7 steps to each 4 of them.
{
  printf 'cores 2\nframes data\ntable root level 1 = data empty\n'
  seq 10000 | awk '{ print "write root[1] = empty\nbarrier\nflush 1\nwait" }'
  echo 'free data'
} > in
expect 1 '70003. core 1 accesses data at 0'

# Prints the table t$1, at level $1, whose 512 entries are all $2.
full_table() { echo "table t$1 level $1 =" $(seq 512 | sed "s/.*/$2/"); }

# These reach the limit at 20 million links to one table. Each takes a second or two, and took 25 or
# more when that table was searched for junk at every link.
ulimit -t 15
{
  printf 'cores 2\nframes t5\n'
  for level in 1 2 3 4; do full_table $level t$((level + 1)); done
  echo 'free t5'
} > in
expect 3 'Any trace has more than 3 steps'

{
  printf 'cores 2\nframes data\ntable root level 1 = empty\n'
  for level in 2 3 4; do full_table $level t$((level + 1)); done
  full_table 5 junk
  seq 0 511 | awk '{ print "write t5[" $1 "] = data\nbarrier" }'
  echo 'write root[0] = t2'
} > in
expect 3 'Any trace has more than 1,542 steps'

# Here the layer of 19 million links is whole, so each is looked at. The limit comes in the next.
{
  printf 'cores 2\nframes t5\n'
  echo 'table root level 1 =' $(seq 72 | sed 's/.*/t2/')
  for level in 2 3 4; do full_table $level t$((level + 1)); done
  echo 'free t5'
} > in
expect 3 'Any trace has more than 4 steps'

# These searches take milliseconds, and so should their traces. In the first, a walk that's let in
# by the last write can come by the frame in 61^3 ways.
{
  printf 'cores 2\nframes t5\ntable t1 level 1 = empty\n'
  for level in 2 3 4; do
    echo "table t$level level $level = t$((level + 1))"
    seq 60 | sed "s/.*/write t$level[0] = t$((level + 1))/"
  done
  printf 'write t1[0] = t2\nbarrier\nflush all\nwait\nfree t5\n'
} > in
expect 1 '373. core 1 accesses t5 at 0.0.0.0'

{
  printf 'cores 2\nframes x y z\ntable root level 1 = x\n'
  seq 500 | awk '{ print "write root[0] = y\nwrite root[0] = x" }'
  printf 'write root[0] = z\nbarrier\nflush all\nwait\nfree z\n'
} > in
expect 1 '2010. core 1 accesses z at 0'

# Here the states are wide, since 512 writes are under way when the tables are linked.
ulimit -t 10
{
  printf 'cores 2\nframes t6\ntable t1 level 1 = empty\n'
  for level in 2 3 4 5; do full_table $level t$((level + 1)); done
  seq 512 | sed 's/.*/write t5[0] = t6/'
  echo 'write t1[0] = t2'
} > in
expect 3 'Any trace has more than 518 steps'

# The look-ahead for this trace starts from 100,000 states of 12 KB each.
{
  printf 'cores 2\nframes data\ntable root level 1 = data\ntable spare level 2 = data\n'
  seq 100000 | sed 's/.*/write spare[0] = data/'
  printf 'barrier\nfree data\n'
} > in
expect 1 '200004. core 1 accesses data at 0'

# Millions of links lead to a table whose entries have all been emptied. None has a state to show for
# a look at each entry, so the limit wouldn't count such looks.
for before in junk data; do
  {
    printf 'cores 2\nframes data\ntable root level 1 = empty\n'
    echo 'table t2 level 2 =' $(seq 16 | sed 's/.*/t3/')
    for level in 3 4; do full_table $level t$((level + 1)); done
    full_table 5 $before
    seq 0 511 | awk '{ print "write t5[" $1 "] = empty\nbarrier" }'
    echo 'write root[0] = t2'
  } > in
  expect 0 'The search finished.'
done

# Each of these 1,024 pages is mapped and unmapped with no barrier, so each has a shortest trace with
# a landing of its own.
{
  printf 'cores 2\nframes data\ntable root level 1 = leaf\n'
  echo 'table leaf level 2 =' $(seq 1024 | sed 's/.*/empty/')
  seq 0 1023 | awk '{ print "write leaf[" $1 "] = data" }'
  seq 0 1023 | awk '{ print "write leaf[" $1 "] = empty\nflush 0." $1 }'
  echo wait
} > in
expect 1 '5125. core 1 accesses data at 0.0'

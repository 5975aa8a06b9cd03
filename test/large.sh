#!/bin/sh
# Runs large searches, some of which reach the default state limit, through the built $PROGRAM.
. "$(dirname "$0")/helpers.sh"

# Prints a scenario that fills a new table of $1 entries, runs the lines $2, and links the table.
fill_table() {
  printf 'cores 4\nframes data\ntable root level 1 = empty\ntable fresh level 2 ='
  for _ in $(seq "$1"); do printf ' junk'; done
  echo
  for index in $(seq 0 $(($1 - 1))); do echo "write fresh[$index] = data"; done
  printf '%b\nwrite root[0] = fresh\n' "$2"
}

# Checks that the file in reaches the default limit, with traces of up to $2 steps ruled out.
expect_limit_reached() {
  run in
  expect_result "$1" 3 "Any trace has more than $2 steps"
}

fill_table 24 barrier > in
expect_safe 'filling a table'

# This trace has 21 writes, their 21 landings, the barrier, the free, the link, its landing and two
# reads.
fill_table 21 'barrier\nfree fresh' > in
expect_unsafe 'freeing a table before its link' '48. core 1 reads fresh[0] for 0.0, and finds data'

# The look-ahead for this trace goes through 40,000 instructions, with 7 steps to each 4 of them.
{
  printf 'cores 2\nframes data\ntable root level 1 = data empty\n'
  seq 10000 | awk '{ print "write root[1] = empty\nbarrier\nflush 1\nwait" }'
  echo 'free data'
} > in
expect_unsafe '40,000 instructions' '70003. core 1 accesses data at 0'

# Prints the table t$1, at level $1, whose 512 entries are all $2.
full_table() { echo "table t$1 level $1 =" $(seq 512 | sed "s/.*/$2/"); }

# These reach the limit at 20 million links to one table. There's only time to search that table
# for junk once, and not at every link.
cpu_limit=15
{
  printf 'cores 2\nframes t5\n'
  for level in 1 2 3 4; do full_table $level t$((level + 1)); done
  echo 'free t5'
} > in
expect_limit_reached 'a freed frame below full tables' 3

{
  printf 'cores 2\nframes data\ntable root level 1 = empty\n'
  for level in 2 3 4; do full_table $level t$((level + 1)); done
  full_table 5 junk
  seq 0 511 | awk '{ print "write t5[" $1 "] = data\nbarrier" }'
  echo 'write root[0] = t2'
} > in
expect_limit_reached 'a table whose junk is overwritten' 1,542

# Here the layer of 19 million links is whole, so each is looked at. The limit comes in the next.
{
  printf 'cores 2\nframes t5\n'
  echo 'table root level 1 =' $(seq 72 | sed 's/.*/t2/')
  for level in 2 3 4; do full_table $level t$((level + 1)); done
  echo 'free t5'
} > in
expect_limit_reached 'a whole layer of 19 million links' 4

# These searches are small, and their traces mustn't cost more. In the first, a walk that's let in by
# the last write can come by the frame in 61^3 ways.
{
  printf 'cores 2\nframes t5\ntable t1 level 1 = empty\n'
  for level in 2 3 4; do
    echo "table t$level level $level = t$((level + 1))"
    seq 60 | sed "s/.*/write t$level[0] = t$((level + 1))/"
  done
  printf 'write t1[0] = t2\nbarrier\nflush all\nwait\nfree t5\n'
} > in
expect_unsafe 'many ways to a frame' '373. core 1 accesses t5 at 0.0.0.0'

{
  printf 'cores 2\nframes x y z\ntable root level 1 = x\n'
  seq 500 | awk '{ print "write root[0] = y\nwrite root[0] = x" }'
  printf 'write root[0] = z\nbarrier\nflush all\nwait\nfree z\n'
} > in
expect_unsafe 'an entry that goes back and forth' '2010. core 1 accesses z at 0'

# Here the states are wide, since 512 writes are under way when the tables are linked.
cpu_limit=10
{
  printf 'cores 2\nframes t6\ntable t1 level 1 = empty\n'
  for level in 2 3 4 5; do full_table $level t$((level + 1)); done
  seq 512 | sed 's/.*/write t5[0] = t6/'
  echo 'write t1[0] = t2'
} > in
expect_limit_reached 'wide states' 518

# The look-ahead for this trace starts from 100,000 states of 12 KB each.
{
  printf 'cores 2\nframes data\ntable root level 1 = data\ntable spare level 2 = data\n'
  seq 100000 | sed 's/.*/write spare[0] = data/'
  printf 'barrier\nfree data\n'
} > in
expect_unsafe '100,000 writes under way' '200004. core 1 accesses data at 0'

# Millions of links lead to a table whose entries have all been emptied. None has a state to show for
# a look at each entry, so the limit wouldn't count such looks.
for before in junk data; do
  {
    printf 'cores 2\nframes data\ntable root level 1 = empty\n'
    echo 'table t2 level 2 =' $(seq 16 | sed 's/.*/t3/')
    for level in 3 4; do full_table $level t$((level + 1)); done
    full_table 5 $before
    seq 0 511 | awk '{ print "write t5[" $1 "] = empty\nbarrier" }'
    echo 'write root[0] = t2'
  } > in
  expect_safe "an emptied table that held $before"
done

# Each of these 1,024 pages is mapped and unmapped with no barrier, so each has a shortest trace with
# a landing of its own.
{
  printf 'cores 2\nframes data\ntable root level 1 = leaf\n'
  echo 'table leaf level 2 =' $(seq 1024 | sed 's/.*/empty/')
  seq 0 1023 | awk '{ print "write leaf[" $1 "] = data" }'
  seq 0 1023 | awk '{ print "write leaf[" $1 "] = empty\nflush 0." $1 }'
  echo wait
} > in
expect_unsafe 'pages that are mapped and unmapped' '5125. core 1 accesses data at 0.0'

#!/bin/sh
# Runs large searches, some of which reach the default state limit, through the built $PROGRAM.
. "$(dirname "$0")/helpers.sh"
. "$(dirname "$0")/makers.sh"

# Prints a scenario that fills a new table of $1 entries, runs the lines $2, and links the table.
fill_table() {
  lines 'cores 4;frames data;table root level 1 = empty'
  table fresh 2 "$(numbered "$1" junk)"
  numbered "$1" 'write fresh[@] = data'
  lines "$2;write root[0] = fresh"
}

# Checks that the file in reaches the default limit, with traces of up to $2 steps ruled out.
expect_limit_reached() {
  run in
  expect_result "$1" 3 "Any trace has more than $2 steps"
}

fill_table 24 barrier > in
expect_safe 'filling a table'

# This trace has 21 writes, their 21 landings, the barrier, the free, the link, its landing and two
# reads.
fill_table 21 'barrier;free fresh' > in
expect_unsafe 'freeing a table before its link' '48. core 1 reads fresh[0] for 0.0, and finds data'

# The look-ahead for this trace goes through 40,000 instructions, with 7 steps to each 4 of them.
{
  lines 'cores 2;frames data;table root level 1 = data empty'
  numbered 10000 'write root[1] = empty;barrier;flush 1;wait'
  echo 'free data'
} > in
expect_unsafe '40,000 instructions' '70003. core 1 accesses data at 0'

# Prints the table t$1, at level $1, whose 512 entries are all $2.
full_table() { table "t$1" "$1" "$(numbered 512 "$2")"; }

# These reach the limit at 20 million links to one table. There's only time to search that table
# for junk once, and not at every link.
cpu_limit=15
{
  lines 'cores 2;frames t5'
  for level in 1 2 3 4; do full_table $level t$((level + 1)); done
  echo 'free t5'
} > in
expect_limit_reached 'a freed frame below full tables' 3

{
  lines 'cores 2;frames data;table root level 1 = empty'
  for level in 2 3 4; do full_table $level t$((level + 1)); done
  full_table 5 junk
  numbered 512 'write t5[@] = data;barrier'
  echo 'write root[0] = t2'
} > in
expect_limit_reached 'a table whose junk is overwritten' 1,542

# Here the layer of 19 million links is whole, so each is looked at. The limit comes in the next.
{
  lines 'cores 2;frames t5'
  table root 1 "$(numbered 72 t2)"
  for level in 2 3 4; do full_table $level t$((level + 1)); done
  echo 'free t5'
} > in
expect_limit_reached 'a whole layer of 19 million links' 4

# These searches are small, and their traces mustn't cost more. In the first, a walk that's let in by
# the last write can come by the frame in 61^3 ways.
{
  lines 'cores 2;frames t5;table t1 level 1 = empty'
  for level in 2 3 4; do
    echo "table t$level level $level = t$((level + 1))"
    numbered 60 "write t$level[0] = t$((level + 1))"
  done
  lines 'write t1[0] = t2;barrier;flush all;wait;free t5'
} > in
expect_unsafe 'many ways to a frame' '373. core 1 accesses t5 at 0.0.0.0'

{
  lines 'cores 2;frames x y z;table root level 1 = x'
  numbered 500 'write root[0] = y;write root[0] = x'
  lines 'write root[0] = z;barrier;flush all;wait;free z'
} > in
expect_unsafe 'an entry that goes back and forth' '2010. core 1 accesses z at 0'

# Here the states are wide, since 512 writes are under way when the tables are linked.
cpu_limit=10
{
  lines 'cores 2;frames t6;table t1 level 1 = empty'
  for level in 2 3 4 5; do full_table $level t$((level + 1)); done
  numbered 512 'write t5[0] = t6'
  echo 'write t1[0] = t2'
} > in
expect_limit_reached 'wide states' 518

# The look-ahead for this trace starts from 100,000 states of 12 KB each.
{
  lines 'cores 2;frames data;table root level 1 = data;table spare level 2 = data'
  numbered 100000 'write spare[0] = data'
  lines 'barrier;free data'
} > in
expect_unsafe '100,000 writes under way' '200004. core 1 accesses data at 0'

# Millions of links lead to a table whose entries have all been emptied. None has a state to show for
# a look at each entry, so the limit wouldn't count such looks.
for before in junk data; do
  {
    lines 'cores 2;frames data;table root level 1 = empty'
    table t2 2 "$(numbered 16 t3)"
    for level in 3 4; do full_table $level t$((level + 1)); done
    full_table 5 $before
    numbered 512 'write t5[@] = empty;barrier'
    echo 'write root[0] = t2'
  } > in
  expect_safe "an emptied table that held $before"
done

# Each of these 1,024 pages is mapped and unmapped with no barrier, so each has a shortest trace with
# a landing of its own.
{
  lines 'cores 2;frames data;table root level 1 = leaf'
  table leaf 2 "$(numbered 1024 empty)"
  numbered 1024 'write leaf[@] = data'
  numbered 1024 'write leaf[@] = empty;flush 0.@'
  echo wait
} > in
expect_unsafe 'pages that are mapped and unmapped' '5125. core 1 accesses data at 0.0'

#!/bin/sh
# Runs searches with millions of links to one table, to show that the default limit bounds their time.
. "$(dirname "$0")/helpers.sh"
. "$(dirname "$0")/makers.sh"

# Checks that the file in reaches the default limit, with traces of up to $2 steps ruled out.
expect_limit_reached() {
  run in
  expect_result "$1" 3 "Any trace has more than $2 steps"
}

# Prints the table t$1, at level $1, whose 512 entries are all $2.
full_table() { table "t$1" "$1" "$(numbered 512 "$2")"; }

# These reach the limit at 20 million links to one table. There's only time to search that table
# for junk once, and not at every link.
cpu_limit=15
{
  lines 'cores 2;frames t5'
  for level in 1 2 3 4; do full_table $level t$((level + 1)); done
  echo 'free t5'
} > in
expect_limit_reached 'a freed frame below full tables' 3

{
  lines 'cores 2;frames data;table root level 1 = empty'
  for level in 2 3 4; do full_table $level t$((level + 1)); done
  full_table 5 junk
  numbered 512 'write t5[@] = data;barrier'
  echo 'write root[0] = t2'
} > in
expect_limit_reached 'a table whose junk is overwritten' 1,542

# Here the layer of 19 million links is whole, so each is looked at. The limit comes in the next.
{
  lines 'cores 2;frames t5'
  table root 1 "$(numbered 72 t2)"
  for level in 2 3 4; do full_table $level t$((level + 1)); done
  echo 'free t5'
} > in
expect_limit_reached 'a whole layer of 19 million links' 4

# Here the states are wide, since 512 writes are under way when the tables are linked.
cpu_limit=10
{
  lines 'cores 2;frames t6;table t1 level 1 = empty'
  for level in 2 3 4 5; do full_table $level t$((level + 1)); done
  numbered 512 'write t5[0] = t6'
  echo 'write t1[0] = t2'
} > in
expect_limit_reached 'wide states' 518

# Millions of links lead to a table whose entries have all been emptied. None has a state to show for
# a look at each entry, so the limit wouldn't count such looks.
for before in junk data; do
  {
    lines 'cores 2;frames data;table root level 1 = empty'
    table t2 2 "$(numbered 16 t3)"
    for level in 3 4; do full_table $level t$((level + 1)); done
    full_table 5 $before
    numbered 512 'write t5[@] = empty;barrier'
    echo 'write root[0] = t2'
  } > in
  expect_safe "an emptied table that held $before"
done

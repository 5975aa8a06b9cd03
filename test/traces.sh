#!/bin/sh
# Runs updates whose traces are long or hard to find, each with a known answer. The limit doesn't
# bound the making of a trace, so these show that it's done in time.
. "$(dirname "$0")/helpers.sh"
. "$(dirname "$0")/makers.sh"

# Checks the exit code, the number of steps $2 and the report's checksum $3.
expect_trace() {
  run in
  expect_equal "$1" "$code $(($(wc -l < out) - 2)) $(cksum < out)" "1 $2 $3"
}

# A large page is put over $1 tables with no break.
cover() {
  machine 2 "$1"
  pages 1 "$protect"
  lines 'wait;write upper[0] = big;barrier;flush all;wait;forbid resize'
}

# The pages of $1 tables are unmapped with no barrier.
unmap() {
  machine 2 "$1"
  pages "$1" "$protect"
  echo wait
  pages "$1" 'write tT[I] = empty'
  lines 'flush all;wait'
}

cover 16 > in
expect_trace 'a large page over 16 tables' 3080 '3203183113 147635'
cover 64 > in
expect_trace 'a large page over 64 tables' 3080 '3238207276 147827'
unmap 3 > in
expect_trace 'unmapping 3 tables' 10762 '4221577987 526386'
unmap 8 > in
expect_trace 'unmapping 8 tables' 28682 '1954724221 1435496'

# These two reports are those of a search that visits the states one by one.
sparse_unmap 16 ' on 1 2 3 4 5 6 7' > in
expect_trace 'a missed core' 198 '1076124243 9408'
expect_text 'a missed core' 'core 8 accesses the freed frame p15'

sparse_split 32 16 'flush 0.0.1;wait' > in
expect_trace 'a split with no barrier' 32 '1449619090 1571'
expect_text 'a split with no barrier' 'stale entry, which leads from 0.0.1 to big'

# This trace has 21 writes, their 21 landings, the barrier, the free, the link, its landing and two
# reads.
fill_table 21 'barrier;free fresh' > in
expect_unsafe 'freeing a table before its link' '48. core 1 reads fresh[0] for 0.0, and finds data'

# The look-ahead for this trace goes through 40,000 instructions, with 7 steps to each 4 of them.
{
  lines 'cores 2;frames data;table root level 1 = data empty'
  numbered 10000 'write root[1] = empty;barrier;flush 1;wait'
  echo 'free data'
} > in
expect_unsafe '40,000 instructions' '70003. core 1 accesses data at 0'

# These searches are small, and their traces mustn't cost more. In the first, a walk that's let in by
# the last write can come by the frame in 61^3 ways.
{
  lines 'cores 2;frames t5;table t1 level 1 = empty'
  for level in 2 3 4; do
    echo "table t$level level $level = t$((level + 1))"
    numbered 60 "write t$level[0] = t$((level + 1))"
  done
  lines 'write t1[0] = t2;barrier;flush all;wait;free t5'
} > in
expect_unsafe 'many ways to a frame' '373. core 1 accesses t5 at 0.0.0.0'

{
  lines 'cores 2;frames x y z;table root level 1 = x'
  numbered 500 'write root[0] = y;write root[0] = x'
  lines 'write root[0] = z;barrier;flush all;wait;free z'
} > in
expect_unsafe 'an entry that goes back and forth' '2010. core 1 accesses z at 0'

# The look-ahead for this trace starts from 100,000 states of 12 KB each.
{
  lines 'cores 2;frames data;table root level 1 = data;table spare level 2 = data'
  numbered 100000 'write spare[0] = data'
  lines 'barrier;free data'
} > in
expect_unsafe '100,000 writes under way' '200004. core 1 accesses data at 0'

# Each of these 1,024 pages is mapped and unmapped with no barrier, so each has a shortest trace with
# a landing of its own.
{
  lines 'cores 2;frames data;table root level 1 = leaf'
  table leaf 2 "$(numbered 1024 empty)"
  numbered 1024 'write leaf[@] = data'
  numbered 1024 'write leaf[@] = empty;flush 0.@'
  echo wait
} > in
expect_unsafe 'pages that are mapped and unmapped' '5125. core 1 accesses data at 0.0'

# Only the last page is freed here, and the end is far off, so the walker has to wait at the root for
# the last flush.
table_update unmap flush page together barrier | sed '/^free/d' > in
printf 'free p511\nbarrier\n' >> in
expect_unsafe 'freeing the last page' '33799. core 1 accesses p511 at 0.0.0.511'

# Every address leads to one frame, which is freed while it's mapped. Each has a shortest trace, and
# none can begin before the last flush.
table_update protect flush all together nothing | sed 's/p[0-9]*:ro/big/' > in
echo 'free big' >> in
expect_unsafe 'freeing a frame with many addresses' '34823. core 1 accesses big at 0.0.0.0'

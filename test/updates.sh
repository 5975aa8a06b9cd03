#!/bin/sh
# Runs updates with many steps under way through the built $PROGRAM, on a machine with 8 cores and
# four levels. The answers are those of a search that visits the states one by one.
. "$(dirname "$0")/helpers.sh"

# Prints the line $2 for each number below $1, with that number in place of each @.
numbered() { seq 0 $(($1 - 1)) | awk -v line="$2" '{ s = line; gsub("@", $1, s); print s }'; }

# Prints the table $1 at level $2, with the entries $4 and then empty ones, up to $3 in all.
table() {
  echo "table $1 level $2 =" $4 $(numbered $(($3 - $(echo "$4" | wc -w))) empty)
}

# Prints a machine whose tables have $1 entries, with a large page and 20 small ones.
machine() {
  echo 'cores 8'
  echo frames large $(numbered 20 p@)
  table root 1 "$1" upper
  table upper 2 "$1" middle
  table middle 3 "$1" 'leaf large'
  table leaf 4 "$1" "$(numbered 20 p@)"
}

# Unmaps $1 pages, and adds $2 to the last flush.
unmap() {
  machine 32
  numbered "$1" 'write leaf[@] = empty'
  echo barrier
  numbered $(($1 - 1)) 'flush 0.0.0.@'
  printf 'flush 0.0.0.%s\nwait\n' "$(($1 - 1))$2"
  numbered "$1" 'free p@'
}

protect() {
  machine 32
  numbered 16 'write leaf[@] = p@:ro\nbarrier\nflush 0.0.0.@'
  echo wait
}

# On a machine with tables of $1 entries, splits the large page into $2, and runs $3 in the break.
split() {
  machine "$1"
  echo frames $(numbered "$2" s@)
  table fresh 4 "$2" "$(numbered "$2" junk)"
  numbered "$2" 'write fresh[@] = s@'
  printf 'write middle[1] = empty\n%b\nwrite middle[1] = fresh\n' "$3"
}

# Checks a part of the report, $2, and the checksum of all of it.
expect_report() {
  expect_unsafe "$1" "$2"
  expect_equal "$1" "$(cksum < out)" "$3"
}

unmap 17 '' > in
expect_safe 'unmapping 17 pages'

unmap 16 ' on 1 2 3 4 5 6 7' > in
expect_report 'a missed core' 'core 8 accesses the freed frame p15' '2919253381 9482'

protect > in
expect_safe 'protecting 16 pages'

split 32 16 'barrier\nflush 0.0.1\nwait\ncheck' > in
expect_safe 'splitting a large page into 16'

split 32 16 'flush 0.0.1\nwait' > in
expect_report 'a split with no barrier' 'stale entry, which leads from 0.0.1 to large' '217922285 1589'

split 512 512 'barrier\nflush 0.0.1\nwait\ncheck' > in
expect_safe 'splitting a large page into 512'

# Prints machines and updates, for the scripts beside this one.

entries=512

# Prints a machine with $1 cores and four levels, whose $2 last-level tables each map $entries pages.
machine() {
  echo "cores $1"
  echo frames big $(seq -f p%.0f 0 $(($2 * entries - 1)))
  printf 'table root level 1 = upper\ntable upper level 2 = mid\n'
  echo 'table mid level 3 =' $(seq -f t%.0f 0 $(($2 - 1)))
  for t in $(seq 0 $(($2 - 1))); do
    echo "table t$t level 4 =" $(seq -f p%.0f $((t * entries)) $((t * entries + entries - 1)))
  done
}

# Prints $1, with a line break for each semicolon.
lines() { echo "$1" | tr ';' '\n'; }

# Prints the lines $2 for each page of the first $1 tables. T is its table, I its index and P its frame.
pages() {
  awk -v tables="$1" -v n="$entries" -v lines="$2" 'BEGIN {
    for (p = 0; p < tables * n; p++) {
      s = lines; gsub("T", int(p / n), s); gsub("I", p % n, s); gsub("P", "p" p, s); print s
    }
  }' | tr ';' '\n'
}

protect='write tT[I] = P:ro;barrier;flush 0.0.T.I'

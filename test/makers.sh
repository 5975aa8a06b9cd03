# Prints machines and updates, for the scripts beside this one.

entries=512  # This is how many pages each last-level table maps.

# Prints $1, with a line break for each semicolon.
lines() { echo "$1" | tr ';' '\n'; }

# Prints the lines $2 for each number below $1, with that number in place of each @.
numbered() {
  awk -v n="$1" -v lines="$2" 'BEGIN {
    count = split(lines, parts, "@")
    for (i = 0; i < n; i++) { s = parts[1]; for (k = 2; k <= count; k++) s = s i parts[k]; print s }
  }' | tr ';' '\n'
}

# Prints the table $1 at level $2, with the entries $3. Empty ones make it up to the size $4, if any.
table() {
  echo "table $1 level $2 =" $3 $(numbered $((${4:-0} - $(echo "$3" | wc -w))) empty)
}

# Prints a machine with four levels. Its frames are big, and p0 and so on for the pages.
#   $1  the number of cores
#   $2  the number of last-level tables, t0 and so on, which each map $entries pages
#   $3  the size that empty entries make the tables up to at each level, if any
#   $4  the entries of the table above the last level, if they aren't just those tables
machine() {
  read -r root_size upper_size mid_size last_size <<END
${3:-}
END
  echo "cores $1"
  echo frames big $(numbered $(($2 * entries)) p@)
  table root 1 upper "$root_size"
  table upper 2 mid "$upper_size"
  table mid 3 "${4:-$(numbered "$2" t@)}" "$mid_size"
  for t in $(numbered "$2" @); do
    table "t$t" 4 "$(seq -f p%.0f $((t * entries)) $((t * entries + entries - 1)))" "$last_size"
  done
}

# Prints the lines $2 for each page of the first $1 tables. T is its table, I its index and P its frame.
pages() {
  awk -v tables="$1" -v n="$entries" -v lines="$2" 'BEGIN {
    for (p = 0; p < tables * n; p++) {
      s = lines; gsub("T", int(p / n), s); gsub("I", p % n, s); gsub("P", "p" p, s); print s
    }
  }' | tr ';' '\n'
}

protect='write tT[I] = P:ro;barrier;flush 0.0.T.I'

# Prints machines and updates, for the scripts beside this one.

entries=512  # This is how many pages each last-level table maps.

# Prints $1, with a line break for each semicolon.
lines() { echo "$1" | tr ';' '\n'; }

# Prints the lines $2 for each number below $1, with that number in place of each @.
numbered() {
  awk -v n="$1" -v lines="$2" 'BEGIN {
    count = split(lines, parts, "@")
    for (i = 0; i < n; i++) { s = parts[1]; for (k = 2; k <= count; k++) s = s i parts[k]; print s }
  }' | tr ';' '\n'
}

# Prints the table $1 at level $2, with the entries $3. Empty ones make it up to the size $4, if any.
table() {
  echo "table $1 level $2 =" $3 $(numbered $((${4:-0} - $(echo "$3" | wc -w))) empty)
}

# Prints a machine with four levels. Its frames are big, and p0 and so on for the pages.
#   $1  the number of cores
#   $2  the number of last-level tables, t0 and so on, which each map $entries pages
#   $3  the size that empty entries make the tables up to at each level, if any
#   $4  the entries of the table above the last level, if they aren't just those tables
machine() {
  read -r root_size upper_size mid_size last_size <<END
${3:-}
END
  echo "cores $1"
  echo frames big $(numbered $(($2 * entries)) p@)
  table root 1 upper "$root_size"
  table upper 2 mid "$upper_size"
  table mid 3 "${4:-$(numbered "$2" t@)}" "$mid_size"
  for t in $(numbered "$2" @); do
    table "t$t" 4 "$(seq -f p%.0f $((t * entries)) $((t * entries + entries - 1)))" "$last_size"
  done
}

# Prints the lines $2 for each page of the first $1 tables. T is its table, I its index and P its frame.
pages() {
  awk -v tables="$1" -v n="$entries" -v lines="$2" 'BEGIN {
    for (p = 0; p < tables * n; p++) {
      s = lines; gsub("T", int(p / n), s); gsub("I", p % n, s); gsub("P", "p" p, s); print s
    }
  }' | tr ';' '\n'
}

# These lines, for `pages`, write-protect a page and send its flush.
protect='write tT[I] = P:ro;barrier;flush 0.0.T.I'

# Prints a scenario that fills a new table of $1 entries, runs the lines $2, and links the table.
fill_table() {
  lines 'cores 4;frames data;table root level 1 = empty'
  table fresh 2 "$(numbered "$1" junk)"
  numbered "$1" 'write fresh[@] = data'
  lines "$2;write root[0] = fresh"
}

# Prints a machine with 8 cores, whose tables have $1 entries. It maps 20 pages and a large one.
sparse_machine() (
  entries=20
  machine 8 1 "$1 $1 $1 $1" 't0 big'
)

# Unmaps $1 pages of that machine, and adds $2 to the last flush.
sparse_unmap() {
  sparse_machine 32
  numbered "$1" 'write t0[@] = empty'
  echo barrier
  numbered $(($1 - 1)) 'flush 0.0.0.@'
  lines "flush 0.0.0.$(($1 - 1))$2;wait"
  numbered "$1" 'free p@'
}

# On that machine with tables of $1 entries, splits the large page into $2, and runs $3 in the break.
sparse_split() {
  sparse_machine "$1"
  echo frames $(numbered "$2" s@)
  table fresh 4 "$(numbered "$2" junk)"
  numbered "$2" 'write fresh[@] = s@'
  lines "write mid[1] = empty;$3;write mid[1] = fresh"
}

# Prints an update of a table's $entries entries, on a machine with a full table beside it.
#   $1  fill, split, unmap, protect, move or collapse
#   $2  what follows each write: nothing (batch), a barrier and a flush (flush), or a wait too (wait)
#   $3  what a flush names: a page, its leaves, or all
#   $4  whom it's sent to: all cores (together), or each in turn (apart)
#   $5  what's left out: nothing, each barrier, flush or wait, the last such, or the last core
#   $6  the conflicts that are forbidden, if any. Then a last flush leaves nothing stale
table_update() {
  sizes="$((entries + 1)) $((entries + 1))"
  case $1 in
    fill | split)
      machine 64 1 "$sizes" "$([ "$1" = fill ] && echo empty || echo big) t0"
      table fresh 4 "$(numbered "$entries" junk)"
      ;;
    *) machine 64 2 "$sizes" ;;
  esac

  case $1 in fill | split | move) echo frames $(numbered "$entries" new@) ;; esac
  awk -v n="$entries" -v kind="$1" -v order="$2" -v scope="$3" -v cores="$4" -v slip="$5" \
    -v forbid="${6:-}" '
    function is_kept(word, is_last) { return slip != word && !(is_last && slip == "last-" word) }
    function step(word, is_last) { if (is_kept(word, is_last)) print word }

    function flush(address, is_last, line, core, list) {
      if (!is_kept("flush", is_last)) return
      line = "flush " (scope == "all" ? "all" : address) (scope == "leaves" ? " leaves" : "")
      for (core = 1; core <= 64; core++) {
        if (core == 64 && is_last && slip == "last-core") break
        if (cores == "apart") print line " on " core
        list = list " " core
      }

      if (cores == "together") print line " on" list
    }

    function link_table(i) {
      for (i = 0; i < n; i++) {
        print "write fresh[" i "] = new" i
        if (order != "batch" || i == n - 1) step("barrier", i == n - 1)
      }

      if (kind == "split") {
        print "write mid[0] = empty"
        step("barrier", 1); flush("0.0.0", 1); step("wait", 1)
      }

      print "write mid[0] = fresh"
    }

    function change_pages(i) {
      for (i = 0; i < n; i++) {
        print "write t0[" i "] = " (kind == "protect" ? "p" i ":ro" : "empty")
        if (order != "batch" || i == n - 1) step("barrier", i == n - 1)
        if (order != "batch") flush("0.0.0." i, i == n - 1)
        if (order == "wait") step("wait", i == n - 1)
        if (order == "wait" && kind == "move") print "write t0[" i "] = new" i
      }

      if (order == "batch") for (i = 0; i < n; i++) flush("0.0.0." i, i == n - 1)
      if (order != "wait") step("wait", 1)
      if (kind == "unmap") for (i = 0; i < n; i++) print "free p" i
      if (order != "wait" && kind == "move") for (i = 0; i < n; i++) print "write t0[" i "] = new" i
    }

    function collapse(i) {
      print "write mid[0] = empty"
      step("barrier", 1)
      for (i = 0; i < n; i++) {
        flush("0.0.0." i, i == n - 1)
        if (order == "wait" || i == n - 1) step("wait", i == n - 1)
      }

      print "write mid[0] = big"
    }

    BEGIN {
      if (kind == "fill" || kind == "split") link_table()
      else if (kind == "collapse") collapse()
      else change_pages()
      if (forbid) print "barrier\nflush all\nwait\nforbid " forbid
    }'
}

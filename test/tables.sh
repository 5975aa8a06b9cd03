#!/bin/sh
# Runs updates of a whole table, on 64 cores, through the built $PROGRAM at the default limit. Each
# has 10 seconds of CPU. With the argument "apart", each flush is sent to one core at a time.
. "$(dirname "$0")/helpers.sh"
. "$(dirname "$0")/makers.sh"
cores=${1:-together}

# Prints an update of a table's $entries entries, on a machine with a full table beside it.
#   $1  fill, split, unmap, protect, move or collapse
#   $2  what follows each write: nothing (batch), a barrier and a flush (flush), or a wait too (wait)
#   $3  what a flush names: a page, its leaves, or all
#   $4  whom it's sent to: all cores (together), or each in turn (apart)
#   $5  what's left out: nothing, each barrier, flush or wait, the last such, or the last core
#   $6  the conflicts that are forbidden, if any. Then a last flush leaves nothing stale
table_update() {
  sizes="$((entries + 1)) $((entries + 1))"
  case $1 in
    fill | split)
      machine 64 1 "$sizes" "$([ "$1" = fill ] && echo empty || echo big) t0"
      table fresh 4 "$(numbered "$entries" junk)"
      ;;
    *) machine 64 2 "$sizes" ;;
  esac

  case $1 in fill | split | move) echo frames $(numbered "$entries" new@) ;; esac
  awk -v n="$entries" -v kind="$1" -v order="$2" -v scope="$3" -v cores="$4" -v slip="$5" \
    -v forbid="${6:-}" '
    function is_kept(word, is_last) { return slip != word && !(is_last && slip == "last-" word) }
    function step(word, is_last) { if (is_kept(word, is_last)) print word }

    function flush(address, is_last, line, core, list) {
      if (!is_kept("flush", is_last)) return
      line = "flush " (scope == "all" ? "all" : address) (scope == "leaves" ? " leaves" : "")
      for (core = 1; core <= 64; core++) {
        if (core == 64 && is_last && slip == "last-core") break
        if (cores == "apart") print line " on " core
        list = list " " core
      }

      if (cores == "together") print line " on" list
    }

    function link_table(i) {
      for (i = 0; i < n; i++) {
        print "write fresh[" i "] = new" i
        if (order != "batch" || i == n - 1) step("barrier", i == n - 1)
      }

      if (kind == "split") {
        print "write mid[0] = empty"
        step("barrier", 1); flush("0.0.0", 1); step("wait", 1)
      }

      print "write mid[0] = fresh"
    }

    function change_pages(i) {
      for (i = 0; i < n; i++) {
        print "write t0[" i "] = " (kind == "protect" ? "p" i ":ro" : "empty")
        if (order != "batch" || i == n - 1) step("barrier", i == n - 1)
        if (order != "batch") flush("0.0.0." i, i == n - 1)
        if (order == "wait") step("wait", i == n - 1)
        if (order == "wait" && kind == "move") print "write t0[" i "] = new" i
      }

      if (order == "batch") for (i = 0; i < n; i++) flush("0.0.0." i, i == n - 1)
      if (order != "wait") step("wait", 1)
      if (kind == "unmap") for (i = 0; i < n; i++) print "free p" i
      if (order != "wait" && kind == "move") for (i = 0; i < n; i++) print "write t0[" i "] = new" i
    }

    function collapse(i) {
      print "write mid[0] = empty"
      step("barrier", 1)
      for (i = 0; i < n; i++) {
        flush("0.0.0." i, i == n - 1)
        if (order == "wait" || i == n - 1) step("wait", i == n - 1)
      }

      print "write mid[0] = big"
    }

    BEGIN {
      if (kind == "fill" || kind == "split") link_table()
      else if (kind == "collapse") collapse()
      else change_pages()
      if (forbid) print "barrier\nflush all\nwait\nforbid " forbid
    }'
}

# Takes the arguments of table_update. The update has to be safe just if it has no slip.
check() { expect_in_proportion "$*" "$([ "$5" = nothing ] && echo 0 || echo 1)" table_update "$@"; }

for slip in nothing barrier last-barrier; do check fill batch page together $slip; done
for slip in nothing barrier flush wait last-barrier last-flush last-wait last-core; do
  check split batch page "$cores" $slip
  for order in batch flush wait; do
    check unmap $order page "$cores" $slip
    check protect $order leaves "$cores" $slip
  done

  for order in flush wait; do check protect $order all together $slip; done
done

for slip in nothing barrier; do check unmap batch page apart $slip; done

# With no slip there's no conflict, and with any there's one that nothing else would have shown.
check_conflicts() {
  check "$@" 'remap resize'
  [ "$5" = nothing ] || expect_text "$*" 'holds conflicting'
}

for slip in nothing barrier flush wait last-barrier last-flush last-wait last-core; do
  for order in batch flush wait; do check_conflicts move $order leaves "$cores" $slip; done
  for order in batch wait; do check_conflicts collapse $order page "$cores" $slip; done
  check_conflicts move wait page "$cores" $slip
  check_conflicts move wait all together $slip

  # Without its barrier, the new table shows junk before it can show a conflict.
  case $slip in
    *barrier) check split batch page "$cores" $slip 'remap resize' ;;
    *) check_conflicts split batch page "$cores" $slip ;;
  esac
done

check_conflicts collapse batch page apart barrier

# Only the last page is freed here, and the end is far off, so the walker has to wait at the root for
# the last flush.
table_update unmap flush page together barrier | sed '/^free/d' > in
printf 'free p511\nbarrier\n' >> in
expect_unsafe 'freeing the last page' '33799. core 1 accesses p511 at 0.0.0.511'

# Every address leads to one frame, which is freed while it's mapped. Each has a shortest trace, and
# none can begin before the last flush.
table_update protect flush all together nothing | sed 's/p[0-9]*:ro/big/' > in
echo 'free big' >> in
expect_unsafe 'freeing a frame with many addresses' '34823. core 1 accesses big at 0.0.0.0'

# --needless takes a search for each barrier, flush and wait, and makes none of their traces.
list_needless() {
  table_update "$@" > in
  run --needless in
  expect_equal "$*" "$code" 0
  tail -n +3 out > listed
}

list_needless unmap batch page together nothing
echo 'Every barrier, flush and wait is needed.' | cmp - listed

# Only the shootdown that follows the move can go.
list_needless move batch leaves together nothing 'remap resize'
grep -n '' in | tail -4 | head -3 | sed 's/^\([0-9]*\):/needless: line \1: /' | cmp - listed

# The last wait would do for all the pages, and the update is safe without any one of the others.
entries=128
list_needless unmap wait page together nothing
grep -n '^wait' in | sed '$d; s/^\([0-9]*\):/needless: line \1: /' | cmp - listed
mv in whole
for line in $(tr -cd '0-9\n' < listed); do
  sed "${line}d" whole > in
  expect_safe "without line $line"
done

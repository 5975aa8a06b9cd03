#!/bin/sh
# Runs each kind of update of a whole table on 64 cores, as it should be and with each slip, at the
# default limit. With the argument "apart", each flush is sent to one core at a time.
. "$(dirname "$0")/helpers.sh"
. "$(dirname "$0")/makers.sh"
cores=${1:-together}

# Takes the arguments of table_update. The update has to be safe just if it has no slip.
check() { expect_in_proportion "$*" "$([ "$5" = nothing ] && echo 0 || echo 1)" table_update "$@"; }

for slip in nothing barrier last-barrier; do check fill batch page together $slip; done
for slip in nothing barrier flush wait last-barrier last-flush last-wait last-core; do
  check split batch page "$cores" $slip
  for order in batch flush wait; do
    check unmap $order page "$cores" $slip
    check protect $order leaves "$cores" $slip
  done

  for order in flush wait; do check protect $order all together $slip; done
done

for slip in nothing barrier; do check unmap batch page apart $slip; done

# With no slip there's no conflict, and with any there's one that nothing else would have shown.
check_conflicts() {
  check "$@" 'remap resize'
  [ "$5" = nothing ] || expect_text "$*" 'holds conflicting'
}

for slip in nothing barrier flush wait last-barrier last-flush last-wait last-core; do
  for order in batch flush wait; do check_conflicts move $order leaves "$cores" $slip; done
  for order in batch wait; do check_conflicts collapse $order page "$cores" $slip; done
  check_conflicts move wait page "$cores" $slip
  check_conflicts move wait all together $slip

  # Without its barrier, the new table shows junk before it can show a conflict.
  case $slip in
    *barrier) check split batch page "$cores" $slip 'remap resize' ;;
    *) check_conflicts split batch page "$cores" $slip ;;
  esac
done

check_conflicts collapse batch page apart barrier

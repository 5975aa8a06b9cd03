# Runs the built $PROGRAM and checks what it does, for the scripts beside this one. Each of those
# starts in an empty folder, and writes its inputs to the file in.
set -eu

cpu_limit=10  # This is in seconds, for each run of the program.

# Runs the program with these arguments, saves all that it prints in the file out, and sets `code` to
# its exit code.
run() {
  code=0
  (ulimit -t "$cpu_limit"; exec "$PROGRAM" "$@") > out 2>&1 || code=$?
}

# Each check takes a description as $1, which is printed if it fails.
fail() {
  echo "$1: $2. The output began: $(head -1 out)" >&2
  exit 1
}

expect_equal() { [ "$2" = "$3" ] || fail "$1" "expected '$3', but got '$2'"; }

expect_text() { grep -qF -- "$2" out || fail "$1" "expected '$2'"; }

# Checks that the last run exited with $2, and printed $3 among its output.
expect_result() {
  expect_equal "$1" "$code" "$2"
  expect_text "$1" "$3"
}

safe_report='safe: no interleaving reaches forbidden memory
The search finished.'

expect_safe() {
  run in
  expect_equal "$1" "$code" 0
  echo "$safe_report" | cmp -s - out || fail "$1" 'expected the safe report'
}

# Checks that the file in is unsafe, and that its report has the text $2.
expect_unsafe() {
  run in
  expect_result "$1" 1 "$2"
}

# Checks that the update which the command after $2 prints has the exit code $2 with 512 entries to a
# table. A trace's length is linear in that number. So two small updates, of a size at which the tests
# compare the program with their references, say how long its report has to be.
expect_in_proportion() {
  description=$1 expected_code=$2
  shift 2
  lengths=
  for entries in 4 8 512; do
    "$@" > in
    run in
    lengths="$lengths $(wc -l < out)"
  done

  set -- $lengths
  expect_equal "$description" "$code $3" "$expected_code $(($1 + ($2 - $1) * 127))"
}

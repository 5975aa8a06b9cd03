#!/bin/sh
# Runs test/table_slips.sh with each flush sent to one core at a time, which makes files of 33,000
# lines. Run it in an empty folder, with the built program's path in PROGRAM.
exec sh "$(dirname "$0")/../test/table_slips.sh" apart

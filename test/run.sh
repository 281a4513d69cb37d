#!/bin/sh
# Tests the output and exit codes of the built program.
set -eu
. "$(dirname "$0")/helpers.sh"

expect_exit 0 "$PROGRAM" "$examples/pattern.txt" "$examples/lattices.txt"
diff "$(dirname "$0")/example.out" out

expect_exit 1 "$PROGRAM" "$examples/thick.txt" "$examples/lattices.txt"
expect_exit 0 "$PROGRAM" --double "$examples/thick.txt" "$examples/lattices.txt"
expect_text out 'SETTLED: only Silicon fits, along zone axis [0 1 1], with 2 double spots.'

expect_exit 2 "$PROGRAM" missing "$examples/lattices.txt"
expect_text err 'no such file or folder'

# A report that was lost mustn't end with a verdict's exit code.
if [ -c /dev/full ]; then
  expect_exit 2 sh -c '"$@" > /dev/full' sh "$PROGRAM" "$examples/pattern.txt" "$examples/lattices.txt"
  expect_text err 'the report is incomplete'
fi

expect_exit 0 "$PROGRAM" --help
expect_text out usage

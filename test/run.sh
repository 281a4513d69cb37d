#!/bin/sh
# Tests the output and exit codes of the built program, $PROGRAM. It runs in an empty folder.
set -eu

# Runs a command, saves what it prints in the files out and err, and checks its exit code.
expect_exit() {
  expected_code=$1
  shift
  code=0
  "$@" > out 2> err || code=$?
  if [ "$code" != "$expected_code" ]; then
    echo "$*: expected exit code $expected_code, but got $code: $(cat err)"
    exit 1
  fi
}

expect_text() {
  grep -qF -- "$2" "$1" || { echo "expected '$2' in $1, but got: $(cat "$1")"; exit 1; }
}

here=$(dirname "$0")
examples=$here/../examples

expect_exit 0 "$PROGRAM" "$examples/pattern.txt" "$examples/lattices.txt"
diff "$here/example.out" out

expect_exit 1 "$PROGRAM" "$examples/thick.txt" "$examples/lattices.txt"
expect_exit 0 "$PROGRAM" --double "$examples/thick.txt" "$examples/lattices.txt"
expect_text out 'SETTLED: only Silicon fits, along zone axis [0 1 1], with 2 double spots.'

expect_exit 2 "$PROGRAM" missing "$examples/lattices.txt"
expect_text err 'no such file or folder'

# A report that was lost mustn't end with a verdict's exit code.
if [ -c /dev/full ]; then
  expect_exit 2 sh -c '"$@" > /dev/full' sh "$PROGRAM" "$examples/pattern.txt" "$examples/lattices.txt"
  expect_text err 'the report is incomplete'
fi

expect_exit 0 "$PROGRAM" --help
expect_text out usage

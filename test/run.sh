#!/bin/sh
# Tests the output and exit codes of the built program, $PROGRAM. It runs in an empty folder.
set -eu

# Runs a command, saves what it prints in the files out and err, and checks its exit code.
expect_exit() {
  expected_code=$1
  shift
  code=0
  "$@" > out 2> err || code=$?
  if [ "$code" != "$expected_code" ]; then
    echo "$*: expected exit code $expected_code, but got $code: $(cat err)"
    exit 1
  fi
}

expect_text() {
  grep -qF -- "$2" "$1" || { echo "expected '$2' in $1, but got: $(cat "$1")"; exit 1; }
}

examples=$(dirname "$0")/../examples

expect_exit 1 "$PROGRAM" "$examples/broken.graph" "$examples/common.table"
expect_text out 'broken.graph:9: color converted twice at again (Colorspace)'
expect_text out 'Checked 2 delivered outputs: 4 problems.'

expect_exit 0 "$PROGRAM" "$examples/fixed.graph" "$examples/common.table"
expect_text out 'Checked 2 delivered outputs: 0 problems.'

expect_exit 2 "$PROGRAM" missing "$examples/common.table"
expect_text err 'no such file or folder'

# A clean shot doesn't pass if its report was lost.
code=0
"$PROGRAM" "$examples/fixed.graph" "$examples/common.table" >&- 2> err || code=$?
[ "$code" = 3 ] || { echo "expected exit code 3 with no standard output, but got $code"; exit 1; }
expect_text err 'the report is incomplete'

expect_exit 0 "$PROGRAM" --help
expect_text out usage

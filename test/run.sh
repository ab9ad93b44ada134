#!/bin/sh
# Tests the output and exit codes of the built program, $PROGRAM. It runs in an empty folder.
set -eu

# Runs a command, saves what it prints in the files out and err, and checks its exit code.
expect_exit() {
  expected_code=$1
  shift
  code=0
  "$@" > out 2> err || code=$?
  if [ "$code" != "$expected_code" ]; then
    echo "$*: expected exit code $expected_code, but got $code: $(cat err)"
    exit 1
  fi
}

expect_text() {
  grep -qF -- "$2" "$1" || { echo "expected '$2' in $1, but got: $(cat "$1")"; exit 1; }
}

# Prints one line of an index.
row() { printf '%-12s %3s %-8s %-4s %-18s %-12s %-30s %-9s %-30s %-9s\n' "$@"; }

row D1 1 19900105 WD P1 '' ANN '' BOB '' > index
expect_exit 0 "$PROGRAM" index P1
expect_text out '1  BOB'

row D2 1 19910105 WD P1 '' ANN '' CY '' >> index
expect_exit 1 "$PROGRAM" - P1 < index
expect_text out 'BREAK: ANN holds no share'

expect_exit 2 "$PROGRAM" missing P1
expect_text err 'no such file or folder'

expect_exit 0 "$PROGRAM" --help
expect_text out usage
expect_text out '--since YYYYMMDD'

# A report that can't be written mustn't look like a finished one.
if [ -w /dev/full ]; then
  expect_exit 3 sh -c '"$PROGRAM" index P1 > /dev/full'
  expect_text err 'the report is incomplete'
fi

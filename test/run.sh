#!/bin/sh
# Tests the output and exit codes of the built program, $PROGRAM. It runs in an empty folder.
set -eu
catalog=$(dirname "$0")/sample.catalog

# Runs the program, saves what it prints in the files out and err, and checks its exit code.
expect_exit() {
  expected_code=$1
  shift
  code=0
  "$PROGRAM" "$@" > out 2> err || code=$?
  if [ "$code" != "$expected_code" ]; then
    echo "$*: expected exit code $expected_code, but got $code: $(cat err)"
    exit 1
  fi
}

echo 'The danger eases today.' | expect_exit 0 "$catalog" --to de
echo 'Die Gefahr nimmt heute ab.' | diff - out

echo 'The danger eases today. Snow.' | expect_exit 1 "$catalog"
test ! -s out

expect_exit 2 missing
expect_exit 0 --help
grep -q usage out

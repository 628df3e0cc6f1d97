#!/bin/sh
# A long run of any mark is reported in a moment, whatever comes between the marks.
set -eu

for mark in . , ';' : ! '?' … '(' ')' ']' '"' "'" » - x; do
  for between in '' ' ' '\n' ')'; do
    printf '%s\n' "$mark$between"
    awk -v unit="$mark$between" 'BEGIN { printf "x."; for (n = 0; n < 150000; n++) printf "%s", unit }' > bulletin
    timeout 20 "$PROGRAM" "$(dirname "$0")/sample.catalog" bulletin 2>&1 | tail -n 1 > last
    grep -q ' unmatched, 0 ambiguous$' last
  done
done

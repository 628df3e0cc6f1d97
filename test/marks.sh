#!/bin/sh
# A long run of dots is reported in a moment.
set -eu

awk 'BEGIN { for (n = 0; n < 300000; n++) printf "." }' > bulletin
timeout 10 "$PROGRAM" "$(dirname "$0")/sample.catalog" bulletin 2>&1 | tail -n 1 > last
grep -q ' 1 unmatched, 0 ambiguous$' last

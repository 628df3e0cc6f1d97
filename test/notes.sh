#!/bin/sh
# Runs a bulletin with a million notes inside one sentence, and a note of 10 MB after a long indent.
set -eu
catalog=$(dirname "$0")/sample.catalog

awk 'BEGIN {
  print "The danger"
  for (n = 0; n < 1000000; n++) print "# rises, said observer " n
  for (n = 0; n < 1000000; n++) printf " "
  for (n = 0; n < 1000000; n++) printf "# and more"
  print "\neases today."
}' > bulletin

timeout 20 "$PROGRAM" "$catalog" bulletin --to de > out
echo 'Die Gefahr nimmt heute ab.' | diff - out

echo 'Snow.' >> bulletin
timeout 20 "$PROGRAM" "$catalog" < bulletin 2>&1 | grep -q '^standard input:1000004: unmatched'

#!/bin/sh
# Runs a bulletin with a million notes inside one sentence, and a note of 10 MB after a long indent.
set -eu
catalog=$(dirname "$0")/sample.catalog

awk 'BEGIN {
  print "The danger"
  for (n = 0; n < 1000000; n++) print "# rises, said observer " n
  for (n = 0; n < 1000000; n++) printf " "
  for (n = 0; n < 1000000; n++) printf "# and more"
  print "\neases today."
}' > bulletin

timeout 20 "$PROGRAM" "$catalog" bulletin --to de > out
echo 'Die Gefahr nimmt heute ab.' | diff - out

echo 'Snow.' >> bulletin
timeout 20 "$PROGRAM" "$catalog" < bulletin 2>&1 | grep -q '^standard input:1000004: unmatched'

# A note of 10 MB is searched to its end for text after a line break.
awk 'BEGIN { printf "#\r"; for (n = 0; n < 1000000; n++) printf "          "; print "x" }' > hiding
timeout 20 "$PROGRAM" "$catalog" hiding 2>&1 | grep -q '^bulletin: hiding:1: this note goes on'

# Each of 100,000 unmatched sentences on one line finds that the line begins like "#3".
awk 'BEGIN { printf "#3"; for (n = 0; n < 100000; n++) printf " x." }' > numbered
timeout 20 "$PROGRAM" "$catalog" numbered 2>&1 | grep -c 'a note needs a space' > count
test "$(cat count)" = 100000

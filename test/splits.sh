#!/bin/sh
# Five split choices are open at once, each with fifty options that begin alike. It takes a moment,
# unless every combination of options is tried.
set -eu

awk 'BEGIN {
  for (k = 0; k < 5; k++) { first = first " {c#" k ".1}"; second = second " {c#" k ".2}" }
  print "languages: en de\nsentence s\nen:" first second "\nde:" first "\nchoice c"
  for (o = 0; o < 50; o++) print "- en: the | w" o "\nde: v" o
}' > catalog

echo 'the the the the the w7 w49 w0 w7 w1' | timeout 10 "$PROGRAM" catalog --to de > out
echo 'V7 v49 v0 v7 v1' | cmp - out

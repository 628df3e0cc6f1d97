#!/bin/sh
# Opens many split choices at once, whose options differ only in their last part. Each run takes a
# moment, unless every combination of options is tried.
set -eu

# Takes the number of slots, options and parts, what the early parts say, and whether the slots are
# in the sentence or inside another split option.
check() {
  awk -v slots="$1" -v options="$2" -v parts="$3" -v early="$4" -v place="$5" 'BEGIN {
    for (p = 1; p <= parts; p++) {
      for (k = 0; k < slots; k++) {
        inner = inner " {c#" k "." p "}"
        typed = typed " " (p < parts ? early : "w" (k * 7 + 1) % options)
      }
      outer = outer " {all." p "}"
      if (p < parts) { start = start early "{} | "; if (place == "option") inner = inner " |" }
    }
    for (k = 0; k < slots; k++) { de = de " {c#" k "}"; edition = edition " v" (k * 7 + 1) % options }

    print "languages: en de\nsentence s"
    if (place == "option") print "en: a" outer "\nde: b {all}\nchoice all\n- en:" inner "\nde:" de
    else print "en: a" inner "\nde: b" de
    print "choice c"
    for (o = 0; o < options; o++) print "- en: " start "w" o "\nde: v" o
    print "a" typed > "en"
    print "B" edition > "de"
  }' > catalog

  echo "$*"
  timeout 10 "$PROGRAM" catalog en --to de | cmp - de

  # With a fault in the last word, each option's last part is offered.
  sed 's/w[0-9]*$/x/' en | timeout 10 "$PROGRAM" catalog --limit "$2" 2>&1 | grep -c '^    w' > count
  test "$(cat count)" = "$2"

  # After a full stop, every way to go on is followed to its end, and found to be a heading.
  sed 's/^/x. /; s/ [^ ]*/ x/2' en | timeout 10 "$PROGRAM" catalog 2>&1 | grep -q 'nothing on this line'
}

for place in sentence option; do
  for early in the ''; do
    for parts in 2 3; do
      check 5 50 $parts "$early" $place
      check 3 1000 $parts "$early" $place
      check 40 2 $parts "$early" $place
    done
  done
done

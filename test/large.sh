#!/bin/sh
# Runs a catalog of 200 sentences with 10 slots each and 20,000 options, all of them split in German,
# on a bulletin of 2,000 sentences in one paragraph.
set -eu

awk 'BEGIN {
  print "languages: en de"
  for (s = 0; s < 200; s++) {
    en = ""; first = ""; second = ""
    for (k = 0; k < 10; k++) {
      c = (s + 37 * k) % 400
      en = en " {c" c "}"; first = first " {c" c ".1}"; second = " {c" c ".2}" second
    }
    print "sentence s" s "\nen:" en ".\nde:" first second "."
  }
  for (c = 0; c < 400; c++) {
    print "choice c" c
    for (o = 0; o < 50; o++) print "- en: Slope " c " kind " o "\nde: Hang " c " Art " o " | ab" o
  }
  for (n = 0; n < 2000; n++) {
    en = ""; first = ""; second = ""
    for (k = 0; k < 10; k++) {
      c = (n % 200 + 37 * k) % 400; o = (n * 7 + k * 3) % 50
      en = en " Slope " c " kind " o; first = first " Hang " c " Art " o; second = " ab" o second
    }
    print substr(en, 2) "." > "en"
    print substr(first, 2) second "." > "de"
  }
}' > catalog

"$PROGRAM" catalog en --to de | cmp - de
"$PROGRAM" catalog de --from de --to en | cmp - en

# With a fault in the last word of every sentence, each is reported.
sed 's/\.$/x./' en > faulty
code=0
"$PROGRAM" catalog faulty > out 2> err || code=$?
test $code = 1
test ! -s out
tail -n 1 err | grep -q ' 2000 unmatched, 0 ambiguous$'

# The same on one line, with full stops that come from an option, so that any sentence could be a
# heading. That's the most work for a report.
sed 's/}\.$/}{end}/' catalog > open
printf 'choice end\n- en: .\nde: .\n- en: {}\nde: {}\n' >> open
head -n 200 en | tr '\n' ' ' | "$PROGRAM" open --to de > out
head -n 200 de | paste -s -d ' ' | cmp - out
head -n 50 faulty | tr '\n' ' ' | timeout 60 "$PROGRAM" open 2>&1 | tail -n 1 > last
grep -q ' 50 unmatched, 0 ambiguous$' last

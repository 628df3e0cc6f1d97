#!/bin/sh
# Uses a number with 200 million values. Each run takes a moment, unless they're ever listed.
set -eu

cat > catalog <<'END'
languages: en de
number n from -999999.99 to 999999.99 by 0.01
en: 1,234.5
de: 1 234,5
sentence s
en: From {n#a} to {n#b}.
de: Bis {n#b} von {n#a}.
where n#a < n#b
END

awk 'BEGIN {
  for (n = 0; n < 20000; n++) printf "From -%d,%03d.01 to %d.5.\n", n % 999 + 1, n % 1000, n % 997
}' > en
timeout 20 "$PROGRAM" catalog en --to de > de
timeout 20 "$PROGRAM" catalog de --from de --to en | cmp - en

# Without the signs, every pair is the wrong way around.
tr -d - < en | timeout 20 "$PROGRAM" catalog 2>&1 | tail -n 1 > last
grep -q ' 20000 unmatched, 0 ambiguous$' last

# Forty slots in a row can divide a run of digits in countless ways.
slots=$(awk 'BEGIN { for (k = 0; k < 40; k++) printf "{n#%d}", k }')
printf 'sentence run\nen: x%s.\nde: x%s.\nwhere n#0 < n#39\n' "$slots" "$slots" >> catalog
awk 'BEGIN { printf "x"; for (k = 0; k < 60; k++) printf "1"; print "." }' > digits
timeout 20 "$PROGRAM" catalog digits 2>&1 | tail -n 1 > last
grep -q ' 0 unmatched, 1 ambiguous$' last

# A typed number can be any length, and a sentence could begin on each of its lines.
printf 'sentence bare\nen: {n} m.\nde: {n} m.\n' >> catalog
for unit in 1 .1 ' 111' '\n111'; do
  awk -v unit="$unit" 'BEGIN { printf "1"; for (n = 0; n < 150000; n++) printf "%s", unit }' > long
  timeout 20 "$PROGRAM" catalog long --from de 2>&1 | tail -n 1 > last
  grep -q ' 1 unmatched, 0 ambiguous$' last
done

#!/bin/sh
# Translates the example bulletin into each language and back again.
set -eu
example=$(dirname "$0")/../example

for language in de fr it; do
  "$PROGRAM" "$example/alpine.catalog" "$example/bulletin.txt" --to $language > edition
  "$PROGRAM" "$example/alpine.catalog" edition --from $language --to en > back

  # Editions don't wrap their lines, and have no notes.
  test "$(tr '\n' ' ' < back)" = "$(grep -v '^#' "$example/bulletin.txt" | tr '\n' ' ')"
done

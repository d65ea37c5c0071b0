#!/bin/sh
# Runs README.md's examples on the built program, $PROGRAM, and checks the summaries and the key rows
# that it shows.
set -eu

readme="$(dirname "$0")/../README.md"
sed -n 's|^    \$ tmp/main ||p' "$readme" > examples
while read -r arguments; do "$PROGRAM" $arguments; done < examples > summaries
sed -n '\|^    \$ tmp/main |{n;s/^    //p;}' "$readme" | diff - summaries

sed -n '/^    log,serial,/,/^$/s/^    //p' "$readme" > shown.csv
head -n 4 faulty/key.csv | diff shown.csv -

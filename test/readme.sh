#!/bin/sh
# Runs README.md's example on the built program, $PROGRAM, and checks the key rows that it shows.
set -eu

readme="$(dirname "$0")/../README.md"
"$PROGRAM" faulty $(sed -n 's|^    tmp/main faulty ||p' "$readme")

sed -n '/^      log,serial,/,/^$/s/^      //p' "$readme" > shown.csv
head -n 4 faulty/key.csv | diff shown.csv -

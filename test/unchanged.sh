#!/bin/sh
# Runs the built program, $PROGRAM, and checks what the options for incomplete logs must not change.
set -eu
export LC_ALL=C

# These are the checksums of the logs and the key from before those options and the last column.
"$PROGRAM" faulty --seed 7 --stations 200 --dupes 40 --misheard 100 --wrong-serials 60
[ "$(cat faulty/logs/*.log | cksum)" = "2949829528 4661728" ]
[ "$(sed 's/,[a-z]*$//' faulty/key.csv | cksum)" = "2973129375 14731" ]

# --no-log only takes files away, and takes the same ones whatever else is asked for.
"$PROGRAM" whole
"$PROGRAM" fewer --no-log 20
"$PROGRAM" mixed --no-log 20 --uniques 30 --not-in-log 50 --dupes 40 --misheard 100
for log in fewer/logs/*; do cmp "$log" "whole/${log#fewer/}"; done
cmp whole/rates.svg fewer/rates.svg
[ "$(ls fewer/logs | wc -l)" -eq 80 ]
[ "$(ls fewer/logs)" = "$(ls mixed/logs)" ]

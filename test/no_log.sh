#!/bin/sh
# Runs the built program, $PROGRAM, and checks that --no-log only takes files away, and takes the
# same ones whatever else is asked for.
set -eu
export LC_ALL=C

"$PROGRAM" whole
"$PROGRAM" fewer --no-log 20
"$PROGRAM" mixed --no-log 20 --uniques 30 --not-in-log 50 --dupes 40 --misheard 100
for log in fewer/logs/*; do cmp "$log" "whole/${log#fewer/}"; done
cmp whole/rates.svg fewer/rates.svg
[ "$(ls fewer/logs | wc -l)" -eq 80 ]
[ "$(ls fewer/logs)" = "$(ls mixed/logs)" ]

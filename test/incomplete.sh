#!/bin/sh
# Runs the built program, $PROGRAM, on a large contest with incomplete logs, and cross-checks the
# files that it saves. Any arguments are more options for it.
set -eu

"$PROGRAM" whole --stations 1500
"$PROGRAM" big --stations 1500 --no-log 400 --uniques 5000 --not-in-log 6000 \
  --dupes 2000 --misheard 4000 --wrong-serials 3000 "$@"
ls whole/logs > entrants
ls big/logs > senders
[ "$(wc -l < senders)" -eq 1100 ]

cat big/logs/*.log | awk -v key=big/key.csv -v entrants=entrants -v senders=senders \
  -f "$(dirname "$0")/cross_check.awk" > counted
cat counted
grep -qx '2000 dupes, 4000 misheard calls, 3000 wrong serials, 6000 not in log, 5000 uniques' counted
grep -q '6,500 stations, 232,000 contacts' big/rates.svg

#!/bin/sh
# Runs the built program, $PROGRAM, at the size of a major contest, and cross-checks the files that
# it saves. Every log is sent, so every line has to agree with the other station's.
set -eu

"$PROGRAM" big --stations 3000 --dupes 5000 --misheard 9000 --wrong-serials 7000
ls big/logs > senders

cat big/logs/*.log | awk -v key=big/key.csv -v entrants=senders -v senders=senders \
  -f "$(dirname "$0")/cross_check.awk" > counted
cat counted
grep -qx '5000 dupes, 9000 misheard calls, 7000 wrong serials, 0 not in log, 0 uniques' counted
grep -qx '455000 contacts in both logs' counted
[ "$(wc -l < big/key.csv)" -eq 26001 ]
grep -q '3,000 stations, 455,000 contacts' big/rates.svg

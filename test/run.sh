#!/bin/sh
# Runs the built program, $PROGRAM, in an empty folder.
set -eu

# The same seed gives the same files, in a new folder or an empty one. Another seed doesn't.
faults="--dupes 10 --misheard 20 --wrong-serials 30"
mkdir again
"$PROGRAM" first --seed 7 $faults
"$PROGRAM" again --seed 7 $faults
"$PROGRAM" other --seed 8 $faults
diff -r first again
if diff -r first other > /dev/null; then
  echo "two seeds gave the same contest"
  exit 1
fi

[ "$(ls first/logs | wc -l)" -eq 100 ]
[ "$(cat first/logs/*.log | grep -c '^QSO:')" -eq 19820 ]

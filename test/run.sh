#!/bin/sh
# Runs the built program, $PROGRAM, in an empty folder.
set -eu

# The same seed gives the same files, in a new folder or an empty one. Another seed doesn't.
mkdir again
"$PROGRAM" first --seed 7
"$PROGRAM" again --seed 7
"$PROGRAM" other --seed 8
diff -r first again
if diff -r first other > /dev/null; then
  echo "two seeds gave the same contest"
  exit 1
fi

[ "$(ls first/logs | wc -l)" -eq 100 ]
[ "$(cat first/logs/*.log | grep -c '^QSO:')" -eq 19800 ]

#!/bin/sh
# Runs the built program, $PROGRAM, and checks that a seed still gives the same files, since people
# keep them as test data. mixed.sh has more.
set -eu
export LC_ALL=C

# The checksum covers the summary, the logs' names, and every file.
check() {
  expected=$1
  shift
  mkdir -m 2770 empty
  for folder in new empty; do
    "$PROGRAM" $folder "$@" > summary
    actual=$(cd $folder && ls logs | cat ../summary - logs/*.log key.csv rates.svg | cksum)
    echo "$folder $*: $actual"
    [ "$actual" = "$expected" ]
    rm -r $folder
  done
}

faults="--no-log 20 --uniques 30 --not-in-log 50 --dupes 40 --misheard 100 --wrong-serials 60"
check "566298596 740549" --mode cw $faults
check "1146827452 740641" --mode ssb $faults

# In these, some uniques work a station that has just worked another unique on a different band.
check "3815866368 28216" --stations 3 --contacts 2 --uniques 8
check "1807382488 80826" --stations 10 --uniques 300

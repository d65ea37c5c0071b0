#!/bin/sh
# Runs the built program, $PROGRAM, and checks that a seed still gives the same files, since people
# keep them as test data (rule 7 in NOTES.md). Every pinned checksum is here, and none may change.
set -eu
export LC_ALL=C

# Takes the checksum and the options. It covers the summary, the logs' names, and every file.
check() {
  expected=$1
  shift
  mkdir -m 2770 empty
  for folder in new empty; do
    "$PROGRAM" $folder "$@" > summary
    actual=$(cd $folder && ls logs | cat ../summary - logs/*.log key.csv rates.svg | cksum)
    echo "$folder $*: $actual"
    [ "$actual" = "$expected" ]
    rm -r $folder
  done
}

for mode in "" "--mode mixed"; do
  check "3791874176 1589839" $mode
  check "2368822863 7856572" $mode --seed 7 --stations 400 --no-log 100 --uniques 200 \
    --not-in-log 50 --dupes 40 --misheard 100 --wrong-serials 60

  # In the first of these a band fills up on one mode, and in the second a unique finds a band empty.
  check "171651002 30860" $mode --stations 3 --contacts 18
  check "1838986713 57211" $mode --stations 10 --no-log 9 --uniques 200
done

faults="--no-log 20 --uniques 30 --not-in-log 50 --dupes 40 --misheard 100 --wrong-serials 60"
check "566298596 740549" --mode cw $faults
check "1146827452 740641" --mode ssb $faults

# In these, some uniques work a station that has just worked another unique on a different band.
check "3815866368 28216" --stations 3 --contacts 2 --uniques 8
check "1807382488 80826" --stations 10 --uniques 300

# These two cover just the logs, and the key without its last column.
"$PROGRAM" faulty --seed 7 --stations 200 --dupes 40 --misheard 100 --wrong-serials 60
[ "$(cat faulty/logs/*.log | cksum)" = "2949829528 4661728" ]
[ "$(sed 's/,[a-z]*$//' faulty/key.csv | cksum)" = "2973129375 14731" ]

#!/bin/sh
# Runs the built program, $PROGRAM, and checks that a mixed contest is byte for byte as it was before
# there was any other kind.
set -eu
export LC_ALL=C

# The checksum covers the summary, the logs' names, and every file.
check() {
  expected=$1
  shift
  for mode in "" "--mode mixed"; do
    "$PROGRAM" out $mode "$@" > summary
    actual=$(ls out/logs | cat summary - out/logs/*.log out/key.csv out/rates.svg | cksum)
    echo "$mode $*: $actual"
    [ "$actual" = "$expected" ]
    rm -r out
  done
}

check "3791874176 1589839"
check "2368822863 7856572" --seed 7 --stations 400 --no-log 100 --uniques 200 --not-in-log 50 \
  --dupes 40 --misheard 100 --wrong-serials 60

# In the first of these a band fills up on one mode, and in the second a unique finds a band empty.
check "171651002 30860" --stations 3 --contacts 18
check "1838986713 57211" --stations 10 --no-log 9 --uniques 200

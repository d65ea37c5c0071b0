#!/bin/sh
# Runs the built program, $PROGRAM, on the same number of contacts in short logs and in logs that
# are ten times as long. The work for a line mustn't grow with the length of its log.
set -eu

contacts=500000

# Prints the processor time of one run, which other work on the machine hardly changes.
seconds() {
  ("$PROGRAM" out --contacts $contacts "$@" > /dev/null && times > spent) || exit 1
  rm -r out
  awk 'NR == 2 { split($1, part, "[ms]"); print part[1] * 60 + part[2] }' spent
}

# A busy moment can spoil one measurement, but not three.
check() {
  for try in 1 2 3; do
    short=$(seconds --stations 4500 "$@")
    long=$(seconds --stations 450 "$@")
    echo "$*: $short s in short logs, $long s in long ones"
    if awk "BEGIN { exit !($long < 1.5 * $short) }"; then return; fi
  done

  exit 1
}

# Every contact has a fault, so these runs do all that's done for a line or for a row of the key.
for fault in --dupes --misheard --wrong-serials --not-in-log; do check $fault $contacts; done

#!/bin/sh
# Runs the built program, $PROGRAM, at the size of a major contest, and checks the files that it
# saves: once the key's corrections are made, every line has to agree with the other station's.
set -eu

"$PROGRAM" big --stations 3000 --dupes 5000 --misheard 9000 --wrong-serials 7000

cat big/logs/*.log | awk -v key=big/key.csv '
  function fail(why) { print why ": " $0; failed = 1; exit 1 }

  BEGIN {
    while ((getline row < key) > 0) {
      split(row, cell, ",")
      listed[cell[8]]++
      fault[cell[1], cell[2] + 0] = cell[8]
      correct[cell[1], cell[2] + 0] = cell[10]
    }
  }

  $1 == "CALLSIGN:" { serial = 0; split("", worked) }

  $1 == "QSO:" {
    own = $6; call = $9; received = $11 + 0
    channel = int($2 / 1000) $3
    minute = substr($4, 9) * 1440 + substr($5, 1, 2) * 60 + substr($5, 3)
    if ($8 + 0 != ++serial) fail("a serial is out of sequence")

    kind = ((own, serial) in fault) ? fault[own, serial] : "none"
    found[kind]++
    if (((call, channel) in worked) != (kind == "dupe")) fail("the key is wrong about a dupe")
    worked[call, channel] = 1
    if (kind == "misheard_call") call = correct[own, serial]
    if (kind == "wrong_serial") received = correct[own, serial] + 0
    if (kind ~ /_/ && call == $9 && received == $11 + 0) fail("the key lists a correct line")

    other = call " " received " " own " " serial " " channel
    if (other in waiting) {
      gap = minute - waiting[other]
      if (gap < -1 || gap > 1) fail("the times are too far apart")
      delete waiting[other]
      matched++
    } else {
      waiting[own " " serial " " call " " received " " channel] = minute
    }
  }

  END {
    if (failed) exit 1
    for (contact in waiting) fail("only one log has " contact)
    if (matched != 455000) fail(matched " contacts")
    if (found["dupe"] != 10000 || listed["dupe"] != 10000) fail("dupes")
    if (found["misheard_call"] != 9000 || listed["misheard_call"] != 9000) fail("misheard calls")
    if (found["wrong_serial"] != 7000 || listed["wrong_serial"] != 7000) fail("wrong serials")
  }
'

[ "$(wc -l < big/key.csv)" -eq 26001 ]
grep -q '3,000 stations, 455,000 contacts' big/rates.svg

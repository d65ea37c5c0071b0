# Cross-checks the logs on standard input. Once the key's corrections are made, a line whose station
# sent a log has to have its match there, unless the key lists it as not in log. If all is well, it
# prints what it counted, for the script to compare with what was asked for.
#
# It takes three paths by -v. `key` is the contest's key.csv, `senders` lists its logs' file names,
# and `entrants` lists those that there would be without --no-log. Any other call is a unique's.

function fail(why) { print why ": " $0 > "/dev/stderr"; failed = 1; exit 1 }

BEGIN {
  while ((getline name < entrants) > 0) entrant[substr(name, 1, length(name) - 4)] = 1
  close(entrants)  # It may be the same file as `senders`.
  while ((getline name < senders) > 0) sender[substr(name, 1, length(name) - 4)] = 1
  while ((getline row < key) > 0) {
    split(row, cell, ",")
    fault[cell[1], cell[2] + 0] = cell[8]
    correct[cell[1], cell[2] + 0] = cell[10]
    checkable[cell[1], cell[2] + 0] = cell[12]
    rows++
  }
}

$1 == "CALLSIGN:" { serial = 0; split("", worked) }

$1 == "QSO:" {
  own = $6; call = $9; received = $11 + 0
  channel = int($2 / 1000) $3
  minute = substr($4, 9) * 1440 + substr($5, 1, 2) * 60 + substr($5, 3)
  if ($8 + 0 != ++serial) fail("a serial is out of sequence")

  kind = ((own, serial) in fault) ? fault[own, serial] : "none"
  if (((call, channel) in worked) != (kind == "dupe")) fail("the key is wrong about a dupe")
  worked[call, channel] = 1
  if (kind == "misheard_call") { misheard[call] = 1; call = correct[own, serial] }
  if (kind == "wrong_serial") received = correct[own, serial] + 0
  is_mistake = kind == "misheard_call" || kind == "wrong_serial"
  if (is_mistake && call == $9 && received == $11 + 0) fail("the key lists a correct line")

  if (kind != "none") {
    rows_found++
    found[kind] += (kind == "dupe" && call in sender) ? 0.5 : 1
    if (checkable[own, serial] != ((is_mistake && !(call in sender)) ? "no" : "yes")) fail("checkable")
  }

  if (!(call in entrant)) {
    if (call in unique || received != 1 || kind != "none") fail("a unique is wrong")
    unique[call] = 1
    uniques++
  }

  if (!(call in sender)) {
    if (kind == "not_in_log") fail("not in a log that was never sent")
    next
  }

  other = call " " received " " own " " serial " " channel
  if (other in waiting) {
    gap = minute - waiting[other]
    if (gap < -1 || gap > 1) fail("the times are too far apart")
    if (kind == "not_in_log" || other in alone) fail("the key lists a line that has a match")
    delete waiting[other]
    matched++
  } else {
    contact = own " " serial " " call " " received " " channel
    waiting[contact] = minute
    if (kind == "not_in_log") alone[contact] = 1
  }
}

END {
  if (failed) exit 1
  for (contact in waiting) if (!(contact in alone)) fail("only one log has " contact)
  for (call in misheard) if (call in entrant || call in unique) fail(call " is a real station")
  if (rows_found != rows - 1) fail("the key has a row for no line")

  print found["dupe"] + 0, "dupes,", found["misheard_call"] + 0, "misheard calls,",
    found["wrong_serial"] + 0, "wrong serials,", found["not_in_log"] + 0, "not in log,",
    uniques + 0, "uniques"
  print matched + 0, "contacts in both logs"
}

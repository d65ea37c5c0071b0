# contestgen

Generates the logs of an amateur radio contest in which the right answer is known, for testing
log-checking software. European stations work each other for 48 hours on 160 to 10 meters, on CW,
phone or both. Each band opens and fades with the sun and with Perlin noise, and the rates follow.

Build it with `stet build`, which writes tmp/main. Then:

    tmp/main clean
    tmp/main faulty --seed 7 --stations 200 --dupes 40 --misheard 100 --wrong-serials 60
    tmp/main incomplete --no-log 20 --uniques 30 --not-in-log 50 --misheard 100
    tmp/main morse --mode cw --stations 400

| Option | What it sets | Default |
|-|-|-|
| `--seed N` | The same seed and options give the same files | 1 |
| `--mode MODE` | `cw`, `ssb` for phone, or `mixed` for both, in upper or lower case | `mixed` |
| `--stations N` | How many stations take part | 100 |
| `--no-log N` | How many of them send no log, mostly the less active. At least one has to send one | 0 |
| `--uniques N` | How many more stations make just one contact, and send no log | 0 |
| `--contacts N` | How many contacts there are in all, not counting dupes or uniques | 150 × stations, or what one band can hold if that's fewer: stations × (stations − 1), and half of that with one mode |
| `--dupes N` | How many contacts are made a second time | 0 |
| `--misheard N` | How many calls are logged wrongly | 0 |
| `--wrong-serials N` | How many received serials are logged wrongly | 0 |
| `--not-in-log N` | How many contacts between two stations that send logs are left out by one | 0 |
| `--date DATE` | The Saturday on which it starts, at 0000 UTC | 2027-01-09 |

It exits with 2 if the options ask for something impossible, and with 1 if it can't save. A contest
of 10,000 stations and 1.5 million contacts takes about 4 seconds and 530 MB of memory.

## What it writes
The folder has to be new or empty, and the contest appears in it whole or not at all. An empty folder
has to be your own, whatever its mode, and even if you're root. Its name can't be a link.

- **logs/CALL.log** is each log that's sent, in Cabrillo 3.0. Its `CATEGORY-MODE` is `CW`, `SSB` or
  `MIXED`.
- **rates.svg** shows the contacts in each hour on each band, logged or not, beside its opening.
- **key.csv** has a row for each faulty line, in order of log and serial. In `faulty`, it begins:

      log,serial,date,time,band,mode,call,fault,logged,correct,repeats,checkable
      9A1UTL,057,2027-01-09,1344,20m,CW,UA6GAX,wrong_serial,162,163,,yes
      9A1UTL,273,2027-01-10,2253,160m,PH,G4NB,dupe,,,178,yes
      9A2FZN,230,2027-01-09,1925,80m,PH,ES1RTT,misheard_call,ES1RTT,ES1RTP,,yes

  `log` and `serial` name the line, by its station and the serial that it sent. A dupe is a call
  that's already in that log on the same band and mode, and `repeats` is the earlier line's serial.
  Both stations log a dupe, so it has a row for each of their logs that's sent. `checkable` is `no`
  for a misheard call or a wrong serial when the station really worked sent no log, since a checker
  can't confirm those. For `not_in_log`, the row names the line that remains. The other station
  sends that serial again in its next contact, so its log has no gap.

## Saving in a shared folder
An empty folder keeps its group and its whole mode. If it has the setgid bit, everything that's saved
in it gets its group too. The files' own modes come from your umask, so with 077 they're still private.

If you aren't in the folder's group, the run exits with 1 and leaves the folder as it was, unless
you're root or the folder above passes that group on. Otherwise the contest is put in the folder's
place, and is then given the group and the mode. If that fails, the run names them and exits with 1.
The whole contest is then there, but it may have your own group, and the folder a different mode,
until you run `chgrp` and `chmod`. A run that's killed just then leaves the same.

Access lists and other extended attributes aren't kept, so set them again afterwards, or name a new
folder inside the one that has them. Where there was an access list, the mode's group bits were the
most that it allowed anyone, and the folder's group now gets all of that.

## How far to trust it
A *true contact* is one that two stations really made, however it was logged, and that isn't a dupe.

**Proved,** of every contest that the command goes on to save, before it's turned into text:
- It has as many stations, stations with no log, uniques, contacts and dupes as were asked for.
- No two stations share a call. Apart from dupes, no two work each other twice on one band and mode.
- When both stations send logs, their contact is in both, unless the key lists it as `not_in_log`,
  and then it's in exactly one. When only one sends a log, the contact is in that one.
- Every line of a log is a true contact, or a dupe of one.
- The two lines of a contact have the same band, mode and frequency, and times within one minute.
- A unique makes one contact, with a station that sends a log. It sends serial 1, and the contact
  has no fault.
- Each line's frequency is inside its band, so a checker gets the same band from it.
- In a CW or a phone contest, every line is on that mode, and so every fault in the key is too.
- Each log is in order of time, and its serials start at 1 and rise by one.
- A logged call is either the true one, or differs from it by exactly one character and is no
  station's call. It never makes a line look like a dupe.
- A contact has one fault at most. One that's repeated is repeated once, with no mistake either time.
- A misheard call or a wrong serial is in a log that's sent, and a dupe is in at least one.
- A dupe comes later than the first contact, provided that the station that was called takes calls
  on that band and mode again. It may be only a second later, so the logs can show the same minute.
- The key names each faulty line of the logs that are sent once, with its kind of fault, and names
  no other line.
- Each line's band is open in the minute that's logged, or in the one before.
- Changing the numbers of faults leaves a seed's stations, openings and true contacts as they were.
  So does changing `--no-log` or `--uniques`, apart from the uniques and their contacts. Neither
  faults nor uniques change who sends no log.
- Changing the mode leaves a seed's stations and openings as they were, and who sends no log.

It's also proved that the default number of contacts is never refused for want of room, in any
mode, and that faults are refused only if too few contacts could take them. The claims are on
`Contest` and `generate` in src/contest.stet, and on `Logbook`, and their terms are in src/rules.stet.

**Where the proofs stop:** at the data. They don't cover reading the options, or writing the files'
text. That's the step that drops the logs that aren't sent and the lines that aren't logged, and that
fills in the key's `logged`, `correct`, `repeats` and `checkable`. Nor do the proofs show that a run
ends, or that it can't panic or run out of memory.

**Checked on every run:** the key has exactly as many faults of each kind as were asked for. If it
hadn't, the run would stop with a panic and save nothing. An empty folder's group and mode are read
back once they've been set, and the run exits with 1 if they aren't as they were.

**Only tested:**
- The text of the logs and the key, which separate checkers read back and cross-check.
- That a line's report and frequency suit its mode, and that a log's header has the contest's mode.
- That a mixed contest's files and summary are byte for byte as they were before `--mode`, and that
  a CW or a phone contest's haven't changed since.
- That openings are smooth, and that rates are in proportion to them, in contests without dupes.
- That the less active are likelier to send no log, and that a unique takes its station's frequency.
- Whom a unique works, against a slow model in which contacts with other uniques don't count.
- That `--no-log` alone leaves the sent logs byte for byte as they were.
- That a serial that's sent again is logged correctly, with the one exception in NOTES.md.
- The chart, whose bars and lines are read back and compared with the logs and the openings.
- That a wrong serial has one wrong digit, and that a mistake suits its mode.
- The options, the summary, the refusals' words, the key rows above, and that a seed gives the same files.
- Saving through crashes, disk faults and two runs at once.
- Refusing the current folder, a link or another user's folder, and naming what's in a save's way.
- What a shared folder passes on to its contents. A user who's outside its group is only simulated.
- That a fault takes no more time in a long log than in a short one.

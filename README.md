# contestgen

contestgen is for people who write software that checks the logs of amateur radio contests. Real
logs have errors that nobody knows about, so they can't tell you whether a checker is right. This
program makes up a whole contest from a seed. The logs have only the faults that you ask for, and an
answer key lists them all.

In the contest, European stations work each other for 48 hours on 160 to 10 meters, on CW, phone or
both. Each band opens and fades with the sun and with Perlin noise, and the contact rates follow.

## Making a contest
Build the program with `stet build`, which writes tmp/main. Then give it the name of a new folder.
It saves the contest there, and prints a summary:

    $ tmp/main faulty --seed 7 --stations 200 --dupes 40 --misheard 100 --wrong-serials 60
    200 logs, 30,000 contacts, 40 dupes, 100 misheard calls, 60 wrong serials

The folder now holds three things:
- **logs/** has a file named CALL.log for each log that's sent, in Cabrillo 3.0. Its `CATEGORY-MODE`
  is `CW`, `SSB` or `MIXED`.
- **key.csv** is the answer key.
- **rates.svg** shows the contacts in each hour on each band, logged or not, beside its opening.

These make a contest with no faults, one with incomplete logs, and one on CW alone:

    $ tmp/main clean
    100 logs, 9,900 contacts, 0 dupes, 0 misheard calls, 0 wrong serials
    $ tmp/main incomplete --no-log 20 --uniques 30 --not-in-log 50 --misheard 100
    80 logs, 9,900 contacts, 0 dupes, 100 misheard calls, 0 wrong serials, 50 not in log, 20 stations with no log, 30 uniques
    $ tmp/main morse --mode cw --stations 400
    400 logs, 60,000 contacts, 0 dupes, 0 misheard calls, 0 wrong serials

| Option | What it sets | Default |
|-|-|-|
| `--seed N` | The same seed and options give the same files | 1 |
| `--mode MODE` | `cw`, `ssb` for phone, or `mixed` for both, in upper or lower case | `mixed` |
| `--stations N` | How many stations take part | 100 |
| `--no-log N` | How many of them send no log, mostly the less active. At least one has to send one | 0 |
| `--uniques N` | How many more stations make just one contact, and send no log | 0 |
| `--contacts N` | How many contacts there are in all, not counting dupes or uniques | 150 × stations, or what one band can hold if that's fewer: stations × (stations − 1), and half of that with one mode |
| `--dupes N` | How many contacts are made a second time | 0 |
| `--misheard N` | How many calls are logged wrongly | 0 |
| `--wrong-serials N` | How many received serials are logged wrongly | 0 |
| `--not-in-log N` | How many contacts between two stations that send logs are left out by one | 0 |
| `--date DATE` | The Saturday on which it starts, at 0000 UTC | 2027-01-09 |

The program exits with 2 if the options ask for something impossible, and with 1 if it can't save.
A contest of 10,000 stations and 1.5 million contacts takes about 4 seconds and 530 MB of memory.

## Judging a checker by the key
The key has a row for each faulty line, in order of log and serial. In `faulty`, it begins:

    log,serial,date,time,band,mode,call,fault,logged,correct,repeats,checkable
    9A1UTL,057,2027-01-09,1344,20m,CW,UA6GAX,wrong_serial,162,163,,yes
    9A1UTL,273,2027-01-10,2253,160m,PH,G4NB,dupe,,,178,yes
    9A2FZN,230,2027-01-09,1925,80m,PH,ES1RTT,misheard_call,ES1RTT,ES1RTP,,yes

`log` and `serial` name the line, by its station and the serial that it sent. So the first row says
that in its 57th contact, 9A1UTL logged the serial 162 when UA6GAX had sent 163.

Give your checker the files in logs/, and compare the lines that it reports with the key's rows.
- It should report every row whose `checkable` is `yes`, with the same kind of fault.
- It can't be blamed for missing a row whose `checkable` is `no`. That's a misheard call or a wrong
  serial where the station really worked sent no log, so there's nothing to confirm it by.
- Any line that it calls faulty and that has no row is a false alarm. It's no fault to have worked a
  unique, or a station that sent no log.

There are four kinds of fault:
- A `misheard_call` or a `wrong_serial` has what the station wrote in `logged`, and what the other
  station sent in `correct`.
- A `dupe` is a call that's already in that log on the same band and mode, and `repeats` is the
  earlier line's serial. Both stations log a dupe, so it has a row for each of their logs that's sent.
- A `not_in_log` is a contact that one station left out, and the row names the line that remains.
  The station that left it out sends that serial again in its next contact, so its log has no gap.

## The folder
The folder has to be new or empty, and the contest appears in it whole or not at all. An empty folder
has to be your own, whatever its mode, and even if you're root. Its name can't be a link.

An empty folder keeps its group and its whole mode, so a shared one stays shared. If it has the setgid
bit, everything that's saved in it gets its group too. The files' own modes come from your umask, so
with 077 they're still private. If you aren't in the folder's group, the run exits with 1 and leaves
the folder as it was, unless you're root or the folder above passes that group on.

Saving has three limits:
- **There's a moment before the folder is shared.** The contest is put in the folder's place, and is
  then given the group and the mode. If that fails, the run names them and exits with 1. The whole
  contest is then there, but it may have your own group, and the folder a different mode, until you
  run `chgrp` and `chmod`. A run that's killed just then leaves the same.
- **Access lists and other extended attributes aren't kept.** Set them again afterwards, or name a
  new folder inside the one that has them. Where there was an access list, the mode's group bits were
  the most that it allowed anyone, and the folder's group now gets all of that.
- **Another user's leftovers refuse a run with only "it's busy".** A save keeps its unfinished files
  in `.partial-tree-of-FOLDER`, beside the folder. If that's another user's private folder, as their
  killed run would leave, the message doesn't name it. It's the same as for a save in progress.

## How far to trust it
A *true contact* is one that two stations really made, however it was logged, and that isn't a dupe.

### What's proved
These are proved of every contest that the command goes on to save, before it's turned into text.

**Stations and contacts**
- The contest has as many stations, stations with no log, uniques, contacts and dupes as were asked
  for.
- No two stations share a call. Apart from dupes, no two work each other twice on one band and mode.
- A unique makes one contact, with a station that sends a log. It sends serial 1, and the contact
  has no fault.

**Logs**
- When both stations send logs, their contact is in both, unless the key lists it as `not_in_log`,
  and then it's in exactly one. When only one sends a log, the contact is in that one.
- Every line of a log is a true contact, or a dupe of one.
- The two lines of a contact have the same band, mode and frequency, and times within one minute.
- Each log is in order of time, and its serials start at 1 and rise by one.

**Bands and modes**
- Each line's frequency is inside its band, so a checker gets the same band from it.
- Each line's band is open in the minute that's logged, or in the one before.
- In a CW or a phone contest, every line is on that mode, and so every fault in the key is too.

**Faults and the key**
- The key names each faulty line of the logs that are sent once, with its kind of fault, and names
  no other line.
- A contact has one fault at most. One that's repeated is repeated once, with no mistake either time.
- A misheard call or a wrong serial is in a log that's sent, and a dupe is in at least one.
- A logged call is either the true one, or differs from it by exactly one character and is no
  station's call. It never makes a line look like a dupe.
- A dupe comes later than the first contact, provided that the station that was called takes calls
  on that band and mode again. It may be only a second later, so the logs can show the same minute.

**Changing an option**
- Changing the numbers of faults leaves a seed's stations, openings and true contacts as they were.
  So does changing `--no-log` or `--uniques`, apart from the uniques and their contacts. Neither
  faults nor uniques change who sends no log.
- Changing the mode leaves a seed's stations and openings as they were, and who sends no log.

It's also proved that the default number of contacts is never refused for want of room, in any
mode, and that faults are refused only if too few contacts could take them. The claims are in
src/contest.stet and on `Logbook` in src/logbook.stet, and their terms are in src/rules.stet.

The proofs stop at the data. They don't cover reading the options, or writing the files' text.
That's the step that drops the logs that aren't sent and the lines that aren't logged, and that
fills in the key's `logged`, `correct`, `repeats` and `checkable`. Nor do the proofs show that a run
ends, or that it can't panic or run out of memory.

### What's checked on every run
- The key has exactly as many faults of each kind as were asked for. If it hadn't, the run would
  stop with a panic and save nothing.
- An empty folder's group and mode are read back once they've been set, and the run exits with 1 if
  they aren't as they were.

### What's only tested
**The files**
- Separate checkers read back the text of the logs and the key, and cross-check them.
- A line's report and frequency suit its mode, and a log's header has the contest's mode.
- The chart's bars and lines are read back, and compared with the logs and the openings.
- A seed gives the same files and summary, byte for byte. Checksums pin some contests in each mode.
- `--no-log` alone leaves the sent logs byte for byte as they were.

**Realism**
- Openings are smooth, and in contests without dupes the rates are in proportion to them.
- The less active stations are likelier to send no log.
- A unique takes its station's frequency. Whom it works is compared with a slow model, in which
  contacts with other uniques don't count.

**Faults**
- A wrong serial has one wrong digit, and a mistake suits its mode.
- A serial that's sent again is logged correctly, with the one exception in NOTES.md.
- A fault takes no more time in a long log than in a short one.

**The command**
- Tests cover the options, the summary, the refusals' words, and this page's examples and key rows.

**Saving**
- The contest is whole or missing after a crash, a disk fault or two runs at once.
- The current folder, a link and another user's folder are refused, and a file or a link that's in
  a save's way is named.
- A shared folder passes its group on to its contents. A user outside that group is only simulated.

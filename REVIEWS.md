# Reviews

## 2027-01-07, at a42a30c: no bug found

### What I tried
- 3,000 random sets of options, in all three modes, with 2 to 60 stations, from no contacts to
  overfull bands, and up to a fault on every contact. A checker of my own read the logs, the key and
  the chart's total back. The 2,436 contests that were saved were right, and the other 564 runs were
  refused with exit code 2 and saved nothing.
- Eight extreme contests, such as 1.5 million contacts, 50,000 logs, a million uniques in one log,
  and every contact misheard or repeated. None took over about 5 seconds, and the seven that I read
  back were right. The one with 400,000 not-in-logs was only timed.
- 60 seeds with every kind of fault, against the build from before `--mode`: mixed is byte for byte
  the same. The mode changed no log's call or power, and `--no-log` alone changed no sent log.
- The chart in a browser, and its bars against its lines in each mode.
- The ends of the calendar and of each number's range, and badly written values.
- Saving to odd names, through links and to the current folder; four runs at once; a folder that's
  filled or swapped for a link during the save; a killed run; and a limit on file size. No run lost
  a file or left half a contest under the folder's name.

### For the owner to decide
1. **An empty shared folder loses its sharing, with no warning.** NOTES.md names the group, but the
   group's right to write goes too. After `mkdir out; chgrp staff out; chmod 2770 out` and
   `tmp/main out`, with a umask of 022, the folder has mode 750 and the user's own group. So the
   people it was made for can't read the logs, and the run exits with 0.
2. **An empty folder that belongs to someone else is refused, for a reason that doesn't help.** Even
   with mode 777, `tmp/main out` exits with 1 and says "it has to be a new or empty folder". Nothing
   is lost, but neither the message, README.md nor NOTES.md says that the folder has to be your own.
3. **`--mode cw` or `--mode ssb` alone halves the default contest,** from 9,900 contacts to 4,950.
   That's the open question in NOTES.md. With `--mode cw` and the default 100 stations,
   `--contacts 9900` fitted for all 30 seeds that I tried, and `--contacts 15000` for 23 of them.

## 2027-01-07, at 677518d: one minor bug

### The bug
**A unique can work a station that has left the band, while another is still there.** It's a flaw
in realism only: the serials, the times and the key are still right.

- **Input:** `tmp/main out --stations 3 --contacts 2 --uniques 8`. G4NR's log has these lines, and
  OH2HLX makes no contact between the first and the third:

      QSO: 28525 PH 2027-01-09 1353 G4NR          59  002    OH2HLX        59  002
      QSO: 21196 PH 2027-01-09 1602 G4NR          59  003    DL1PS         59  001
      QSO: 28525 PH 2027-01-10 1157 G4NR          59  004    DK6ORN        59  001

- **The right answer:** the unique DK6ORN works OH2HLX. NOTES.md says that a unique works a station
  on its band among those that "have made no true contact elsewhere since", and failing one that
  held a frequency, one that answered a call there. G4NR has since worked the unique DL1PS on 15m,
  which is a true contact as README.md defines it.
- **What it did:** DK6ORN works G4NR, which goes back to 10m for it.
- **How often:** over seeds 1 to 40, I saw a unique pass over a station that was still on its band
  58 times in 1,200 with `--stations 10 --uniques 30`, once in 40,000 with `--uniques 1000`, and
  never with `--uniques 30`.
- **The note may be what's wrong.** It also says that "a station that works a unique holds a
  frequency", yet a test in src/uniques.tests expects the uniques on an empty band to spread over
  all of the senders. The owner may prefer that.

### What else I tried
I found nothing wrong in these.
- A checker that sees only the sent logs, and matches lines by time, frequency, call and serials.
  In 600 contests in all three modes, it found just the key's 534,723 `checkable` rows.
- 1,000 sets of options, each run again with one thing changed. A higher `--no-log` kept the
  stations that a lower one drew, and faults moved no unique. Each of the 544 that were refused for
  too many faults was accepted once I followed the message's "at most".
- The openings of 5,000 seeds, read from the chart. No two were the same, every band opened on both
  days, and none moved by more than 9% of the chart's highest line in ten minutes.
- Other large contests: 300,000 logs took 15 seconds, 5 million uniques 19, and 3.4 million CW
  contacts among 1,500 stations 11. Two million stations with one log took 54. I only timed these.
- The same seed in another time zone and locale, on one core, with no environment, with 12 file
  descriptors, and with standard output closed or full. The files were the same each time.
- Options that are repeated, joined by `=`, misspelled or left empty, and four huge counts at once.
- Saving inside another contest, from a deleted folder, to a private folder, and to three 255-byte
  names at once; INT, TERM and HUP during a save; and a link or my own files under the name
  `.partial-tree-of-FOLDER`. Nothing was lost.

### For the owner to decide
1. **One refusal names the wrong thing to remove.** If `.partial-tree-of-out` is a link,
   `tmp/main out` says `can't save "out": this is blocking a save, … remove it and try again`. It
   never names the hidden link, which is what's in the way. A user is unlikely to meet this.
2. The three points of the review above still stand, since the code hasn't changed.

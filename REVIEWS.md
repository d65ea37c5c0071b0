# Reviews

## 2027-01-07, at a42a30c: no bug found

### What I tried
- 3,000 random sets of options, in all three modes, with 2 to 60 stations, from no contacts to
  overfull bands, and up to a fault on every contact. A checker of my own read the logs, the key and
  the chart's total back. The 2,436 contests that were saved were right, and the other 564 runs were
  refused with exit code 2 and saved nothing.
- Eight extreme contests, such as 1.5 million contacts, 50,000 logs, a million uniques in one log,
  and every contact misheard or repeated. None took over about 5 seconds, and the seven that I read
  back were right. The one with 400,000 not-in-logs was only timed.
- 60 seeds with every kind of fault, against the build from before `--mode`: mixed is byte for byte
  the same. The mode changed no log's call or power, and `--no-log` alone changed no sent log.
- The chart in a browser, and its bars against its lines in each mode.
- The ends of the calendar and of each number's range, and badly written values.
- Saving to odd names, through links and to the current folder; four runs at once; a folder that's
  filled or swapped for a link during the save; a killed run; and a limit on file size. No run lost
  a file or left half a contest under the folder's name.

### For the owner to decide
1. **An empty shared folder loses its sharing, with no warning.** NOTES.md names the group, but the
   group's right to write goes too. After `mkdir out; chgrp staff out; chmod 2770 out` and
   `tmp/main out`, with a umask of 022, the folder has mode 750 and the user's own group. So the
   people it was made for can't read the logs, and the run exits with 0.
2. **An empty folder that belongs to someone else is refused, for a reason that doesn't help.** Even
   with mode 777, `tmp/main out` exits with 1 and says "it has to be a new or empty folder". Nothing
   is lost, but neither the message, README.md nor NOTES.md says that the folder has to be your own.
3. **`--mode cw` or `--mode ssb` alone halves the default contest,** from 9,900 contacts to 4,950.
   That's the open question in NOTES.md. With `--mode cw` and the default 100 stations,
   `--contacts 9900` fitted for all 30 seeds that I tried, and `--contacts 15000` for 23 of them.

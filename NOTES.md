# Notes

## Open questions about the spec
None.

## Rules that must always hold
1. When both stations send logs, their contact is in both, with the same band and mode, at times within one minute of each other, unless the key lists it as `not_in_log`, and then it's in exactly one.
2. Every log's serials start at 1 and rise by one.
3. The logs that are sent have the faults that were asked for and no accidental ones, and the key lists all of those and nothing else.
4. A misheard call differs from the true call by exactly one character, which is replaced, and never dropped or added.
5. No two stations share a call, and at least one sends a log.
6. Bands open and fade smoothly, and contact rates follow them, apart from dupes.
7. The same seed and options give the same logs, key, chart and summary, byte for byte, and a new version of the program doesn't change them.
8. A unique makes exactly one contact, which is with a station that sends a log and has no fault.
9. Apart from adding uniques, the faults, `--no-log`, `--uniques` and `--mode` leave a seed's stations and openings as they were. All but `--mode` leave its true contacts too, though dupes, uniques and contacts that are left out shift the later serials. Only the seed, `--stations` and `--no-log` decide who sends no log.
10. In a CW or a phone contest, every line of every log and every row of the key is on that mode.
11. A run that exits with 0 leaves an existing folder with the group and the mode that it had.
12. The contest appears whole or not at all, and a refusal never names the wrong thing to remove.

## Other rules that a user would notice
### Stations and their logs
- Two real stations' calls may be one character apart.
- Each station's clock is fast by a fixed amount under a minute, and every logged time is inside the contest.
- A station's rate, hours and band changes aren't limited.
- A station with no contacts still sends a log, unless `--no-log` draws it.
- `--no-log` goes by how active a station tends to be, which also sets its power category, and not by its number of contacts. A higher `--no-log` keeps the stations that a lower one drew.
- `--mode` takes any mix of upper and lower case. A log's `CATEGORY-MODE` is the contest's, even if it has no contacts, or only has them on one mode.
- If a band draws more contacts than its stations can make without a dupe, the run is refused, so near the limit that depends on the seed. With one mode, a band holds half as many as with two.
- There's no largest contest, so an absurd size runs until memory is gone.

### Faults
- Faults are refused if there are more `--not-in-log` than contacts between two stations that send logs, or more in all than contacts that are in a sent log and aren't with a unique. The message gives the first limit if that's passed, and the second if meeting the first wouldn't be enough.
- In a dupe the two stations really work each other again, with new serials. It comes at any later time when the station that held the frequency holds one on that band and mode again, even to work a unique, so dupes lean toward the end. If there's no such time, it's in the same minute as the first contact.
- A misheard call or a wrong serial is in just one log, and the other station copied correctly.
- A letter is misheard as a letter and a digit as a digit: on CW one that's close in Morse code, and on phone one that sounds alike, unless all of those are taken.
- A wrong serial is never 0.
- If a station leaves a contact out and its next contact has a fault too, other than a dupe, it's the one that errs again. So a serial may be sent more than twice. If both stations have just left one out, either may err, so one of their repeated serials may be logged wrongly or not at all, and the key lists that as usual.

### Uniques
- A unique's time and band come from the openings. Of the stations that send a log and are on that band, it works the latest to be holding a frequency, on that frequency and mode. Failing that, it works the latest to have answered a call. Failing that too, it works any station that sends a log, on that station's last frequency on the band, even if that was with a unique, or else a new one.
- In that choice, contacts with other uniques neither bring a station to a band nor take it off one. A station is where its latest true contact with a station other than a unique left it: on that band, and either holding the frequency or having answered a call.
- Uniques never crowd a band. Faults don't move them, but `--no-log` may change whom they work.

### The chart
- It counts each contact once, including dupes and uniques. It goes by the clock of the station whose call sorts first, but never by a unique's. Its number of stations includes the uniques and those with no log.

### Saving
- The folder can't be the current one, by any name, since it's replaced as a whole. Its parent has to exist.
- A link is refused as a link, whatever it leads to, unless that's the current folder. Another user's folder is refused as theirs, unless it can be seen to have something in it.
- In an empty folder with the setgid bit, `logs` gets that bit too, as any new folder there would.
- A run that's killed as it saves leaves `.partial-tree-of-FOLDER` beside the folder, until the next run to that folder removes it. A file or a link with that name refuses the run, and the message gives its path. That comes before any refusal for what the folder is or holds, unless it's the current one.
- To learn whether a folder's group can be kept, a run makes an empty file beside it for a moment. If it's killed just then, that hidden file stays until the next run that has to ask.
- If the summary can't be printed, the exit code isn't 0, though the folder has been saved.

# Notes

## Open questions about the spec
- **Do dupes have to follow the openings too?** Here only the true contacts do. A dupe comes at any later run, so dupes lean toward the end. With 1,000 stations, the last hour is 1% above its share at 1% dupes, 13% at 10%, and 72% if every contact is repeated. Repeating a contact within minutes would keep the rates, but then no dupe would be hours from its first contact.
- **Is a dupe in the same minute as its first contact realistic enough?** That's about 9% of dupes at the default size, and half of them with 10 stations. They could be put some minutes later, when the runner may be on another band.
- **Should a crowded band refuse the run?** Here it does, so near the limit it depends on the seed: 100 stations with 31,000 contacts are refused for about one seed in four. Moving the excess to other bands would accept them, but the rates would then leave the openings.
- **Should a station's rate, hours or band changes be limited?** Here they aren't, so a log may have seven contacts in a minute, or two bands in one. A checker that enforces such rules would find faults that the key doesn't list.
- **Is there a largest contest?** Here there's none, so an absurd `--stations` runs until memory is gone.
- **Is a duplicate in one log or in both?** Here the two stations really work each other again, so it's in both logs with new serials, and the key has a row for each log.
- **Is a wrong serial sent or received?** Received, since sent serials have to rise by one.
- **Does "differs by exactly one character" cover a dropped or added one?** Here one character is always replaced, so a misheard call is as long as the true one.
- **What makes a contact a duplicate?** The same call on the same band and mode as an earlier line of the log.

## Rules that must always hold
1. Every contact is in both stations' logs, with the same band and mode, at times within one minute of each other.
2. Each station's serial numbers start at 1 and rise by one per contact.
3. Every duplicate, misheard call and wrong serial is in the key, and the key lists nothing else.
4. The logs have the faults that I asked for, and no accidental ones.
5. A misheard call differs from the true call by exactly one character.
6. Bands open and fade smoothly, and contact rates follow them.
7. The same seed and options give the same files.

## Other rules that a user would notice
- Each fault is on a different contact, and a contact that's repeated has no other fault. So asking for more faults than contacts is refused.
- A misheard call or a wrong serial is in one of the two logs, and the other log is right.
- A misheard call is never another station's call, and is never logged twice by one station on one band and mode. Two real stations' calls may be one character apart.
- A letter is misheard as a letter and a digit as a digit: on CW one that's close in Morse code, and on phone one that sounds alike, unless all of those are taken.
- A wrong serial has one wrong digit, and is never 0.
- A dupe comes at a later time when the station that held the frequency holds one on that band and mode again, or else in the same minute as the first contact. Later is by the second, so logs can show the same minute then too.
- Asking for faults leaves the seed's stations and true contacts as they were, though dupes shift the later serials.
- If a band draws more contacts than its stations can make without a dupe, the run is refused. The default number always fits.
- Each station's clock is fast by a fixed amount under a minute. Logs are in order of time, and inside the contest.
- A station with no contacts still has a log.
- The chart counts each contact once, including dupes, by the clock of the station whose call sorts first.
- The folder can't be the current one, by any name, since it's replaced as a whole. Nor can it be a link, and its parent has to exist.
- An empty folder that's replaced doesn't keep its group.
- A run that's killed as it saves leaves `.partial-tree-of-FOLDER` beside the folder, until the next run to that folder removes it.
- If the summary can't be printed, the exit code isn't 0, though the folder has been saved.

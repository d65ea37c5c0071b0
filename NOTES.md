# Notes

## Open questions about the spec
- **Is a duplicate in one log or in both?** Here the two stations really work each other again, so it's in both logs with new serials, and the key has a row for each log.
- **Is a wrong serial sent or received?** Received, since sent serials have to rise by one.
- **Does "differs by exactly one character" cover a dropped or added one?** Here one character is always replaced, so a misheard call is as long as the true one.
- **What makes a contact a duplicate?** The same call on the same band and mode as an earlier line of the log.

## Rules that must always hold
1. Every contact is in both stations' logs, with the same band and mode, at times within one minute of each other.
2. Each station's serial numbers start at 1 and rise by one per contact.
3. Every duplicate, misheard call and wrong serial is in the key, and the key lists nothing else.
4. The logs have the faults that I asked for, and no accidental ones.
5. A misheard call differs from the true call by exactly one character.
6. Bands open and fade smoothly, and contact rates follow them.
7. The same seed and options give the same files.

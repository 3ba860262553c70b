# Notes

## Open questions
- **What are "raw samples"?** The spec names no format. They're taken to be signed 16-bit little-endian numbers with no header. Such a file doesn't say its rate, so the user has to.
- **How many matches are "enough", and how common is "too common"?** The spec gives no numbers. Ours were chosen on synthetic music and speech, and should be tried on a day of the station's real output.
- **What if two titles sound at once?** Stretches can't overlap, so the shorter one gets the time. An announcement over a song is then logged, with the song on each side of it.

## Rules that must always hold
1. A title is logged only when enough matches in its stretch agree on one time offset. Anything else is marked unknown.
2. Logged stretches never overlap, and no second of the broadcast is left out.
3. Peak pairs that are too common to tell recordings apart never vote.
4. A library recording that was clearly played is in the log, at the time that it was played.
5. A damaged index is refused, and never gives a wrong log.
6. Making an index never destroys a recording, and if it fails, the old index is still there.

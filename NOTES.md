# Notes

## Open questions
- **Are 16 matches enough for a title?** In slow/cd_day.stet, a song that isn't in the library gets exactly 16 with another in the same key and tempo, so five seconds are logged wrongly. A higher default would lose short jingles. It's unchanged, since tuning has to keep every answer.
- **What if a song is held twice, and as an edit too?** A play that goes beyond the edit rules the edit out, but doesn't tell the two copies apart. So steps 2 to 4 of the rule in README.md decide between those, and a short play is unknown.
- **Is a song that's drowned out for over ten seconds still "that play"?** Rules 7 and 8 need it to be. So if it comes back at the same offset, its parts qualify together, and the break doesn't count as heard. If several recordings qualify, each part goes to the one with the most matches there.
- **What if a song parts from its edit just before 30 seconds, and is faded just after?** With too few matches of its own and under 30 seconds shared, it's unknown by step 4, unless step 2 applies. We don't take that for "clearly" over 30 seconds in rule 8.
- **What if a song and its edit both qualify at step 1?** That happens if the song is a poorer copy, which misses some of the sound. The edit may then have the most matches, but rule 7 comes first, so the song is logged. An edit here is a recording that's over a second shorter, lines up inside the song and shares a quarter of its matches with it.

## Rules that must always hold
1. A title is logged only when enough matches in its stretch agree on one time offset. Anything else is marked unknown.
2. Logged stretches never overlap, and no second of the broadcast is left out.
3. Peak pairs that are too common to tell recordings apart never vote.
4. A library recording that was clearly played is in the log, at the time that it was played.
5. A damaged index is refused, and never gives a wrong log.
6. Making an index never destroys a recording, and if it fails, the old index is still there.
7. A song that clearly plays on past the end of its shorter edit is never logged as that edit.
8. A song that's clearly played for over 30 seconds is in the log, even when the library also has a copy or an edit of it. Rule 3 comes first, if there are so many copies that its pairs are too common.

## Other rules
- A pair is too common if it's in more than 3 recordings plus one in 20 of the library, or occurs more than 1,024 times. `index` warns of a recording that has fewer than 50 pairs left.
- Each peak of the broadcast counts as one match for a play, however many of its pairs match.
- At least once in a play, enough matches have to come at about three a second. So a recording of under three seconds or so is seldom found.
- A play ends after ten seconds with no match. It's logged up to its recording's start or end if a match comes within two seconds of that.
- A play is followed if the clocks differ by 0.1%, but not if a song is deliberately sped up or changed in pitch.
- Where two titles sound at once, the shorter gets the time. An announcement over a song is logged, with the song on each side of it.
- A recording's matches before and after a shared sound are added together. The shared sound reaches only as far as a quarter of the matches are shared, so a stray match doesn't lengthen it.
- "First by name" compares titles byte by byte, so `Reef` comes before `Reef short`, and capitals before small letters.
- A recording that's an exact loop, and is played twice with no gap, may have its plays divided at the wrong place.
- Times are whole seconds. Hours go on past 23 and don't wrap at midnight.
- Rates run from 8,000 to 192,000 Hz, with 1 to 8 channels, which are averaged. All of a library's files have the same format.
- An incomplete last sample is left out, with a warning.
- A file that grows while it's read is used up to the size that it had at first. One that shrinks is refused.
- A library file that can't be read, or is a link that leads out of the library, stops `index`. Links to folders aren't followed.
- `--out` only replaces an index or an empty file.
- An index holds up to 2^32 frames, which is two years of sound, and as many pairs.
- Control characters in a title are printed as U+FFFD.

# Notes

## Rules that must always hold

### The log
1. A title is logged only when enough matches in its stretch agree on one time offset. Anything else is marked unknown.
2. Logged stretches never overlap, and no second of the broadcast is left out.
3. Peak pairs that are too common to tell recordings apart never vote.
4. A library recording that was clearly played is in the log, at the time that it was played. A copy or an edit in the library never keeps out a song that's played for over 30 seconds. Being slow never keeps out a recording that has four times `--min-matches` at one offset, with no break of over ten seconds. Rule 3 comes first, if there are so many copies that its pairs are too common, and so does rule 8, if it was only played over a shorter recording.
5. A recording of over a minute is never logged on fewer than twice `--min-matches` in the whole play. A play with fewer wasn't "clearly" played, in rule 4. This never costs a jingle or an announcement of a minute or less its place in the log.
6. The made-up days name nothing that wasn't played.
7. A song that clearly plays on past the end of its shorter edit is never logged as that edit. Rule 9 comes first, if it's only played through edits that meet end to end, and is under three quarters heard.
8. An announcement that's played through never loses a second to a longer song behind it.
9. An advert that's played whole on its own never loses its play to a longer recording that wasn't playing then, and is under three quarters heard.
10. A song that's paused, or skips, is judged among its copies and edits as one play.
11. A song that's played once without a break, and whose tune shows its place, counts once, even if it's started partway through a looped opening.

### The index
12. A damaged index is refused, and never gives a wrong log.
13. Making an index never destroys a recording, and if it fails, the old index is still there.

### The report
14. A report counts every second of the logs exactly once: the titles' airtimes and the unknown time add up to the total, and a title's plays add up to its airtime. With `--hours`, that's every second within them.
15. Cutting a log into two logs, between any lines, never changes a title's figures.
16. `--hours` never changes which lines make a play, or whether that play is whole.
17. A report never counts one file twice.

## Other rules

### Sound and files
- Rates run from 8,000 to 192,000 Hz, with 1 to 8 channels, which are averaged. All of a library's files have the same format. An incomplete last sample is left out, with a warning.
- A file that grows while it's read is used up to the size that it had at first. One that shrinks is refused.
- Control characters in a title, or in a saved log's name, are printed as U+FFFD.
- Times are whole seconds, and hours go on past 23. The log's end is the broadcast's length, rounded up to a second. But a broadcast that's 8 ms or less past an odd second ends at that second.

### Making an index
- A pair is too common if it's in more than 3 recordings plus one in 20 of the library, or occurs more than 1,024 times. `index` warns of a recording that has fewer than 50 pairs left, or fewer than one for every two seconds.
- A library file that can't be read, or is a link that leads out of the library, stops `index`.
- `--out` only replaces an index or an empty file. An index is known by its first eight bytes, so one that's damaged there has to be removed by hand. The path is checked before the library is read, and again just before the index is saved.
- An index holds up to 2^32 frames, which is two years of sound, and as many pairs.

### Counting matches
- Each peak of the broadcast counts as one match for a play, however many of its pairs match. Where a paused play is compared as a whole, a peak that matches on both sides of a skip counts once too.
- Pairs only give matches if five of them agree on an offset within one window of about eight seconds. So a piece that's sparser than that has no matches, however long it is.
- A few seconds of matches are taken for chance if as many others for the same recording gather around them, too slowly and too few to make a play.
- A play counts the matches that it shares with another title, even where the other gets those seconds. So a long recording's lines in the log can add up to less than twice `--min-matches`.
- A play that's quick in one place and slow in another comes under the rule on slow music, if it has four times `--min-matches` in all. So if a stronger play takes the quick part, as a shared sound, the slow rest is logged from `--min-matches`.

### Breaks in a play
- A part of a play ends after ten seconds with no match. It's logged up to its recording's start or end if a match comes within two seconds of that.
- A song that's drowned out for over ten seconds, and comes back at the same offset, is still one play. A part only counts toward it if it would make a play alone: `--min-matches` at about three a second, or four times that at any pace. The parts qualify together, and the break doesn't count as heard. If several recordings qualify, each part goes to the one with the most matches there, unless the play also has a pause or a skip.
- Where a recording stopped and took up again is judged from its matches, which fall a little short of both. So a skip forward may be two seconds, plus a third of a second and five times the usual gap between its matches. A part that gets no further than the one before it stopped isn't joined to it.
- If the title that wins has too few matches on one side of a pause or a skip for so long a recording, that side is unknown.
- Where a song repeats itself, a part of a play is put at the offset that the play's other parts have, or at the place that joins it to another across a pause, if it gets over half as many matches there as at the repeat. A part that's alone goes where it has the most.

### Copies and edits
The steps are those in README.md.
- A shared opening or bed names a recording if the library has only one with it. So a notice that isn't in the library gets another's title for the seconds of their chime.
- At step 1, a recording's matches before and after a shared sound are added together. The shared sound reaches only as far as a quarter of the matches are shared, so a stray match doesn't lengthen it.
- If a song and its edit both qualify at step 1, as when the song is a poorer copy, the song is logged. If the song is held twice too, the edit is ruled out, and steps 2 to 4 decide between the copies. An edit here is a recording that's over a second shorter, lines up inside the song and shares a quarter of its matches with it.
- A song that parts from its edit just before 30 seconds, and is faded with too few matches of its own, is unknown unless step 2 applies.
- A slow song that's drowned out at its edit's end for over ten seconds only "clearly" plays on, in rule 7, if the rest makes a play alone, with four times `--min-matches`. With fewer, the first part may be logged as the edit.
- "Three quarters heard" leaves out up to two seconds at each end of a recording, where it has no pairs, as in silence. More silence than that counts against it, and so does a silence of over ten seconds within it, so a notice with much of either is unknown if it's held twice.
- A recording that lost at step 1 or 2 doesn't get the sound if the winner falls short. One that qualified at the same step does.
- "First by name" compares titles byte by byte, so `Reef` comes before `Reef short`, and capitals before small letters.

### Adverts, shows and albums
- A shorter recording explains a longer one's sound, at step 1, where it shares a quarter of that one's matches and has at least half as many. Against a shorter recording that's three quarters heard, matches that a stronger play explains aren't a recording's own either, and their time isn't heard.
- A song that's only played through two of its edits is logged as those edits if they meet end to end and it's under three quarters heard, like songs from an album. If they overlap, it's the song.
- If all that's heard of a show on one side of a break is a whole advert that's under half as long, and the show is under three quarters heard, the advert is logged. But a part that opens the recording stays with it, for rule 7.
- The music behind a whole advert isn't a part of its song's play, even if it takes up where the song stopped, so long as the advert is under half as long and has a third more matches there.

### Two titles at once
- An announcement's or a jingle's seconds run from its first match to its last. So a song that's sounding then keeps a second at either end in which the announcement has no match.
- If three titles sound at once, and the briefest has to give way to one that's played through, that one gets the second, even if the third is heard for less long.
- If doing without a play that falls short would cost a jingle some of its seconds, the jingle keeps the line that it would have had with that play, even if that leaves it in two parts.

### Loops
- A recording is followed as a loop where each peak of the broadcast matches it over 72 times, which takes 25 to 40 exact repeats. A tune shows its place with 12 matches for sounds that the recording has about five times or fewer. A click doesn't count. A part that would get a line of its own anyway needs none of those to take the loop before it.
- The loop that leads into a part belongs to its play through anything that drowns it out. But if the recording was already sounding before that play would have begun, the play begins after the first break of over a second.
- A false start that has only the loop, and fits the play after it, counts with that play, as rule 11 would have it. It fits if it's in step with that play, as if the play had dropped out. It also fits if the song is cued in where the false start's line stops, which `report` takes for a pause.

### Saved logs and the report
- Standard input is called `-`, in messages too. It's the same log as the file that it's redirected from, but a pipe can't be traced to a file, so `cat mon.tsv |` counts as a copy.
- A line that's typed by hand has to be one that `log` could print, apart from extra leading zeros and a count of 0 matches. So `6:00:00`, a blank line, and a title that has a control character or isn't UTF-8 are refused. So is an empty title, unless the index has one, from a file called `.raw`.
- A saved log may begin with a byte-order mark, as some spreadsheets write.
- If two recordings print as one title, as `Reef.raw` and `Reef.RAW` do, the report has one line for them, with the longer length.
- Unknown time isn't a line of a recording that's called `unknown`, so that recording's play can go on after it.
- `report` refuses a time, or a total, of over 2^56 seconds, which is two billion years.
- `--hours 22:00-00:00` is the same as `22:00-24:00`, but `00:00-00:00` is the same time twice.
- A play that leaves the hours and comes back into them, as on the next day, is still counted and listed once.

# Reviews

## 2027-01-07, at 2fa3594

I ran the built program on some 6,000 made-up broadcasts: edits cut at the start, the middle or the end; promos that quote a song; shared chimes and beds; exact repeats and loops; pauses; slow music; and clocks that differ. I also tried odd names, links, pipes, damaged and cut files, the edges of `--start`, `--min-matches` and `--hours`, and the same log twice. I found no panic, no lost file, and no report that's wrong for the lines that it was given. All four bugs are in `log`.

Below, `song`, `speech` and `solo` are test/studio.stet's, at 8,000 Hz mono, with no hiss and the usual `--min-matches`. `x[a..b]` is those seconds of x, and `+` joins sounds. "y over x at t" turns x down to a quarter for y's length, and mixes y in at t seconds.

### Bugs

**1. An advert that uses a library song can vanish when it's played beside or over that song.**
- Input: the library has `S` = `song(2, 200)` and `promo` = `speech(2, 30)[0..17]` over `S[40..70]` at 8. The broadcast is `S + promo`.
- Right: `S` for 200 seconds, and then `promo` for 30, by rule 4. It's played whole with nothing over it, and gets 441 matches when it's played alone. With 0.1 s of silence between the two, the log is right.
- Got: `00:03:20 00:03:50 0:40 230 S`, and no `promo`. The report has no play of the advert, and two of the song.
- With seed 16 for both, `promo` + 0.6 s of silence + `S` loses it too. With seed 27, `promo` over `S` at 95 is logged as `S` throughout, against rule 13.
- Of 30 seeds, `S + promo` lost it in 5. With a random gap of up to two seconds, in either order, 3 of 600 did.

**2. A long recording that's an exact loop takes minutes and gigabytes to log.**
- Input: the library has only `bed` = `song(1, 200)[0..2]` 900 times, which is half an hour of overnight filler. The broadcast is `bed` + 1.5 s of silence, several times.
- Right: seconds, and memory that an old computer has (SPEC.md). README.md gives 0.9 s and 100 MB for a whole day with 2,000 songs.
- Got, on four cores: 1.3 GB for one play, 72 s and 3.9 GB for six hours, and 147 s and 4.2 GB for twelve. The reports were right, and `index` gave no warning. Six hours of a ten-minute file with a one-second loop took 61 s and 1.4 GB.

**3. A song that repeats a passage exactly is split into two plays by an announcement over it.**
- Input: with `x` = `song(1, 200)[0..45]`, the library has `T` = `x + x + song(2, 200)[0..20] + x` and `ad` = `speech(1, 30)`. The broadcast is 1 s of silence + (`ad` over `T` at 20).
- Right: `T` from 0:00, `ad`, and `T` from 0:50, which is one play. README.md warns that a wrong `from` splits a play. But NOTES.md puts a part at the offset of the play's other parts if it has over half as many matches there as at the repeat, and it has 339 against 433.
- Got: `00:00:01 00:00:21 0:45 433 T`, so the report has two plays of `T`. If the song is silenced under the announcement, and not just turned down, the log is right.
- Over other seeds, lengths and places, 31 of 480 were split.

**4. A song that's paused and then played to its end is logged as its shorter edit.**
- Input: the library has `S` = `song(1, 200)`, `S edit` = `S[0..100]` and `ad` = `speech(1, 30)[0..20]`. The broadcast is `S[0..90] + ad + S[90..200]`.
- Right: `S`, `ad`, and `S` from 1:30, which is one whole play. By rule 7, a song that clearly plays on past its edit is never logged as that edit. README.md excepts a song that's faded, but calls a paused one a single play.
- Got: `00:00:00 00:01:30 0:00 1945 S edit`. The report has a whole play of the edit, and a play of `S` that isn't whole. `S[0..90] + S[90.1..200]`, as when the recorder drops a tenth of a second, gives the same.
- This is the least certain of the four. If the owner takes each side of a pause as its own play in rule 7, then the rule should say so.

### For the owner to decide

Each of these follows a rule or a limit that's written down, but could put a wrong figure on a bill or a royalty return, with no warning.

- **Two versions of a notice that differ by a few words are taken for each other.** Two 30-second notices differed in two seconds in the middle, and by under 16 ms of silence at the start. One was played cleanly, and the other was logged in 30 of 150 tries. The most matches wins, and that varies more with timing than with the words.
- **A notice loses to a bed of a minute or less.** A whole 20-second notice had 18 seconds of a 60-second library bed behind it, at 0.7 of its level. The notice wasn't logged at all in 15 of 30 tries. Rule 13 reads as if it covers this, but README.md protects it only from recordings of over a minute.
- **A notice's bed is logged as the notice.** If the bed isn't in the library, playing it alone counts as a whole play of the notice.
- **A notice in the middle of slow music loses all of the music.** `solo(1, 70)` is logged with 139 matches. With 12 seconds of a notice over it at 29, the other 58 seconds are unknown.
- **An edit that's played whole can be logged as its song,** if it's over three quarters of that song. A 170-second edit of a 200-second song was, for 1 song in 60.
- **Silence at a recording's end counts against "whole".** A 30-second advert with four more seconds of silence in its file isn't whole when all of it is played.
- **A long programme can be split by the clocks.** With clocks that differ by 0.1%, a two-hour recording with one notice over it became two plays. At 0.03% it was one.
- **A log is counted twice if its name is spelled two ways,** as `mon.tsv ./mon.tsv`.
- **Names that aren't UTF-8 can share a title.** In Latin-1, `Café.raw` and `Cafè.raw` get one line in the report.
- **`--hours` lists and gives airtime to a play that began before the hours,** where the ticket leaves it out. That's the open question in NOTES.md. Also, if `--hours` is given twice, only the last counts.

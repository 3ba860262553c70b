# Reviews

## 2027-01-07, at 2fa3594

I ran the built program on some 6,000 made-up broadcasts: edits cut at the start, the middle or the end; promos that quote a song; shared chimes and beds; exact repeats and loops; pauses; slow music; and clocks that differ. I also tried odd names, links, pipes, damaged and cut files, the edges of `--start`, `--min-matches` and `--hours`, and the same log twice. I found no panic, no lost file, and no report that's wrong for the lines that it was given. All four bugs are in `log`.

Below, `song`, `speech` and `solo` are test/studio.stet's, at 8,000 Hz mono, with no hiss and the usual `--min-matches`. `x[a..b]` is those seconds of x, and `+` joins sounds. "y over x at t" turns x down to a quarter for y's length, and mixes y in at t seconds.

### Bugs

**1. An advert that uses a library song can vanish when it's played beside or over that song.**
- Input: the library has `S` = `song(2, 200)` and `promo` = `speech(2, 30)[0..17]` over `S[40..70]` at 8. The broadcast is `S + promo`.
- Right: `S` for 200 seconds, and then `promo` for 30, by rule 4. It's played whole with nothing over it, and gets 441 matches when it's played alone. With 0.1 s of silence between the two, the log is right.
- Got: `00:03:20 00:03:50 0:40 230 S`, and no `promo`. The report has no play of the advert, and two of the song.
- With seed 16 for both, `promo` + 0.6 s of silence + `S` loses it too. With seed 27, `promo` over `S` at 95 is logged as `S` throughout, against rule 13.
- Of 30 seeds, `S + promo` lost it in 5. With a random gap of up to two seconds, in either order, 3 of 600 did.

**2. A long recording that's an exact loop takes minutes and gigabytes to log.**
- Input: the library has only `bed` = `song(1, 200)[0..2]` 900 times, which is half an hour of overnight filler. The broadcast is `bed` + 1.5 s of silence, several times.
- Right: seconds, and memory that an old computer has (SPEC.md). README.md gives 0.9 s and 100 MB for a whole day with 2,000 songs.
- Got, on four cores: 1.3 GB for one play, 72 s and 3.9 GB for six hours, and 147 s and 4.2 GB for twelve. The reports were right, and `index` gave no warning. Six hours of a ten-minute file with a one-second loop took 61 s and 1.4 GB.

**3. A song that repeats a passage exactly is split into two plays by an announcement over it.**
- Input: with `x` = `song(1, 200)[0..45]`, the library has `T` = `x + x + song(2, 200)[0..20] + x` and `ad` = `speech(1, 30)`. The broadcast is 1 s of silence + (`ad` over `T` at 20).
- Right: `T` from 0:00, `ad`, and `T` from 0:50, which is one play. README.md warns that a wrong `from` splits a play. But NOTES.md puts a part at the offset of the play's other parts if it has over half as many matches there as at the repeat, and it has 339 against 433.
- Got: `00:00:01 00:00:21 0:45 433 T`, so the report has two plays of `T`. If the song is silenced under the announcement, and not just turned down, the log is right.
- Over other seeds, lengths and places, 31 of 480 were split.

**4. A song that's paused and then played to its end is logged as its shorter edit.**
- Input: the library has `S` = `song(1, 200)`, `S edit` = `S[0..100]` and `ad` = `speech(1, 30)[0..20]`. The broadcast is `S[0..90] + ad + S[90..200]`.
- Right: `S`, `ad`, and `S` from 1:30, which is one whole play. By rule 7, a song that clearly plays on past its edit is never logged as that edit. README.md excepts a song that's faded, but calls a paused one a single play.
- Got: `00:00:00 00:01:30 0:00 1945 S edit`. The report has a whole play of the edit, and a play of `S` that isn't whole. `S[0..90] + S[90.1..200]`, as when the recorder drops a tenth of a second, gives the same.
- This is the least certain of the four. If the owner takes each side of a pause as its own play in rule 7, then the rule should say so.

### For the owner to decide

Each of these follows a rule or a limit that's written down, but could put a wrong figure on a bill or a royalty return, with no warning.

- **Two versions of a notice that differ by a few words are taken for each other.** Two 30-second notices differed in two seconds in the middle, and by under 16 ms of silence at the start. One was played cleanly, and the other was logged in 30 of 150 tries. The most matches wins, and that varies more with timing than with the words.
- **A notice loses to a bed of a minute or less.** A whole 20-second notice had 18 seconds of a 60-second library bed behind it, at 0.7 of its level. The notice wasn't logged at all in 15 of 30 tries. Rule 13 reads as if it covers this, but README.md protects it only from recordings of over a minute.
- **A notice's bed is logged as the notice.** If the bed isn't in the library, playing it alone counts as a whole play of the notice.
- **A notice in the middle of slow music loses all of the music.** `solo(1, 70)` is logged with 139 matches. With 12 seconds of a notice over it at 29, the other 58 seconds are unknown.
- **An edit that's played whole can be logged as its song,** if it's over three quarters of that song. A 170-second edit of a 200-second song was, for 1 song in 60.
- **Silence at a recording's end counts against "whole".** A 30-second advert with four more seconds of silence in its file isn't whole when all of it is played.
- **A long programme can be split by the clocks.** With clocks that differ by 0.1%, a two-hour recording with one notice over it became two plays. At 0.03% it was one.
- **A log is counted twice if its name is spelled two ways,** as `mon.tsv ./mon.tsv`.
- **Names that aren't UTF-8 can share a title.** In Latin-1, `Café.raw` and `Cafè.raw` get one line in the report.
- **`--hours` lists and gives airtime to a play that began before the hours,** where the ticket leaves it out. That's the open question in NOTES.md. Also, if `--hours` is given twice, only the last counts.

## 2027-01-07, at d4e2770

The code is the same as in the review above, so I looked where that didn't. I ran some 4,500 more broadcasts: recorded shows, albums, medleys and trailers that contain other recordings; cut-down adverts, and ones that share their ends; instrumentals; hum, tones and echo; dropouts; and plays that cross from one log to the next. I also tried 11 rates from 8,001 to 192,000 Hz with up to 8 channels, by file and by pipe, a library of 30,000 files, whole days at a low `--min-matches`, a full disk, and closed or part-read standard input. I found no panic and no lost file. All three bugs are in `log`, and the inputs are written as above.

### Bugs

**5. An advert's plays go to a recorded show that was never played, if the show has that advert in it more than once.**
- Input: the library has `ad` = `speech(1, 30)[0..10]` and `show` = `speech(2, 200) + ad + speech(3, 200) + ad`. The broadcast is `ad + song(1, 200)[0..199.9] + ad`.
- Right: `ad`, unknown and `ad`, by rule 4. Both plays are whole and clean, and nothing else of the show is heard. With `[0..199.5]`, the log is right.
- Got: `00:00:00 00:00:10 3:20 105 show` and `00:03:29 00:03:40 6:49 94 show`. The report has a play of the show, and none of the advert.
- That spacing needn't be arranged, since an ordinary day has it by chance. Let `show` be `speech(i + 1, 200)[0..200 - 1.37 * i] + ad` for each i from 1 to n. Let the day be `song(1 + i % 100, 200)[0..120 + (0.731 * i * i) % 80] + ad` for each i from 0 to 499, which is 23 hours. The report should have 500 plays of `ad` and none of `show`. Neither `index` nor `log` gives a warning. Random spacings gave much the same.

| n | The show's length | Plays of `ad` | Plays of `show` | Time to log, on four cores |
|-|-|-|-|-|
| 1 | 3 min | 500 | 0 | 1 s |
| 2 | 7 min | 492 | 4 | 1 s |
| 12 | 40 min | 115 | 367 | 2 s |
| 24 | 77 min | 1 | 490 | 12 s |
| 36 | 111 min | 0 | 494 | 37 s |
| 60 | 168 min | 0 | 497 | 139 s |

**6. A day takes minutes to log if a long show in the library has the station's jingle in it many times.**
- Input: the table's last line, where the library has just two recordings.
- Right: a second or so, as in its first line. README.md gives 0.9 s for a day with 2,000 songs.
- Got: 139 s. It used only 32 MB, unlike bug 2, and the show isn't a loop.

**7. A song that's held twice vanishes if it's briefly interrupted.**
- Input: the library has `A` and `B`, which are both `song(1, 200)[0..50]`. The broadcast is `A[0..25] + A[25.1..50]`, as when the recorder drops a tenth of a second.
- Right: one whole play of `A` or `B`, by rule 8, since 49.9 of its 50 seconds are played. Without `B` in the library, that's what the report has.
- Got: `00:00:00 00:00:50 - - unknown`, for all 60 seeds. Pausing it at 25 for ten seconds of talk loses it too, though README.md calls a paused song one play.
- If `A` is all of `song(1, 200)`, and `B` is a copy or its first 100 seconds, the same dropout loses the first 25 seconds, so the play isn't whole. A 30-second advert that's held twice, with 60 ms dropped at 15, was lost in 47 of 60 tries.
- Like bug 4, this turns on whether each side of a pause is a play of its own. If the owner wants that, rule 8 should say so.

### For the owner to decide

Each of these follows a rule or a limit that's written down, but could give a wrong figure.

- **Songs that are played as an album or a show has them are logged as that recording.** The library had three songs, and one file with those and a fourth. The first two were played whole with no gap, and the report had one play of the album and none of either song, in all 60 tries. That's step 1.
- **A notice that isn't in the library is billed as one that is, if they share a chime at both ends.** Two notices had the same 3 seconds at each end, around 8 of speech. A third with other words was logged as one of them for all 14 seconds, in all 60 tries. The 8 seconds with no match count as heard, at step 2. Likewise, a new episode's opening and closing theme is logged as an old episode, even if the theme is in the library.
- **A recording that's built on an exact loop can count twice when it's played once, whole and clean.** `song(1, 200)[0..7.5]` 20 times, after a second of silence, is logged from 0:15 and then from 1:59, which is two plays and neither whole. A looped 30-second advert counted twice in 8 of 60 tries, and a looped song with an intro and an ending of its own was split in 10 of 60. README.md warns of a wrong `from`.
- **A play that crosses from one day's sound to the next is judged in halves.** A 30-second advert that's held twice, and is cut at 15, is in neither log. A song that's cut at 90 becomes a whole play of its 100-second edit, and a part of the song.
- **A song that's held twice can count once under each title,** if an announcement drowns it out and the copies begin with different amounts of silence. It did in 3 of 60 tries.
- **A saved log that's cut short may be accepted.** One that lost its last two bytes gave `ad`'s play to a title called `a`, since the last line needs no ending.
- **A linked folder's songs are left out of the index,** and the only warning is "skipped 1 file without .raw".
- **Stereo with one channel wired backward is all unknown,** with no warning, if both carry the same sound. The channels are averaged.

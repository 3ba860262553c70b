# airplay

This command writes a radio station's log from a recording of its output, so that nobody has to write one by hand. It listens for the songs and announcements in the station's library, says when each was played, and marks the rest as unknown. From saved logs, it then reports each title's plays and airtime.

It works by finding the prominent pitches in the sound, and looking up pairs of them in an index of the library. A title is logged where enough of those matches agree on one time offset.

## Using it

Run these commands from the top of a checkout. The first builds the program. The second makes up some sound in the folder `demo`: a library of two songs and an advert, and three minutes of a station that plays them.

    stet build -o airplay
    stet run tools/demo.stet

Your own sound has to be raw samples too: signed, 16-bit and little-endian, with no header. Give their `--rate`, and `--channels` if there's more than one. The library and the broadcast needn't have the same format.

### Index the library

Do this once, and again whenever the library changes. Each `.raw` file in the folder or below it is a recording, and its path there is its title.

    ./airplay index demo/library --out demo/library.index --rate 8000

### Log a day

Give `--start` the time at which the recording begins. To read standard input, write `-` in place of the file.

    ./airplay log demo/day.raw --index demo/library.index --rate 8000 --start 06:00:00 > demo/mon.tsv

The log has tabs between its columns, so a spreadsheet can open it. demo/mon.tsv now has these lines:

    start     end       from  matches  title
    06:00:00  06:00:50  0:00  887      Reef
    06:00:50  06:01:00  0:00  97       ads/Store
    06:01:00  06:01:50  -     -        unknown
    06:01:50  06:02:20  0:00  640      Lagoon
    06:02:20  06:02:30  0:00  88       ads/Store
    06:02:30  06:03:00  0:40  639      Lagoon

`from` is how far into the recording the stretch begins, so the last three lines are one play of Lagoon with an advert over it. `matches` is how many matches agree. Each stretch needs 16, unless you give another `--min-matches`. A lower number finds shorter jingles, and risks wrong titles.

### Report on it

Give `report` one or more saved logs, or `-` for standard input.

    ./airplay report demo/mon.tsv --index demo/library.index

It prints a line for each title. Lagoon's play isn't whole, because the advert took ten of its seconds.

    plays  whole  airtime   length    title
    1      0      00:01:00  00:01:10  Lagoon
    1      1      00:00:50  00:00:50  Reef
    2      2      00:00:20  00:00:10  ads/Store
    -      -      00:00:50  -         unknown
    -      -      00:03:00  -         total

`--each` lists the plays instead, and `--hours` keeps either report to some hours of every day.

    ./airplay report demo/mon.tsv --index demo/library.index --each --hours 06:00-06:02

Only ten seconds of Lagoon are within those hours.

    log           start     end       airtime   whole  title
    demo/mon.tsv  06:00:00  06:00:50  00:00:50  yes    Reef
    demo/mon.tsv  06:00:50  06:01:00  00:00:10  yes    ads/Store
    demo/mon.tsv  06:01:50  06:03:00  00:00:10  no     Lagoon

Every command exits with 1 if a file can't be used, and with 2 if the command line is wrong.

## What's proved

In short, every second is logged once, every title is backed by real matches, and the report's counting loses no second. That the right title is found is only tested.

The rules below hold for every run that finishes. That no run crashes is only tested.

### In the log
- Its stretches never overlap, and they cover every second of the input, by its size in bytes, `--rate` and `--channels`. A last 8 ms or less may be rounded away.
- A stretch has a title only if it holds at least `--min-matches` matches with that recording, all within 16 ms of one offset. Each match is real: two of the broadcast's peaks make a pair that the index has in that recording, at that offset. No peak counts twice in a stretch or a play.
- A recording of over a minute is logged only from a play with twice `--min-matches` real matches. The play's parts are all of that recording, and each begins after the last one ends and picks up its offset. Which matches are joined into one part is only tested.
- Leaving out a long recording's play, for too few matches, never costs a recording of a minute or less a second. Working out what the log would have been with that play is only tested.
- A play that's three quarters heard without a break gives no second, from its first match to its last, to a longer recording of over a minute. That's proved only for what's left of the play after the choice among recordings that share a sound. These are only tested: that an advert which uses a library song wins that choice, measuring the three quarters, and that the play gets a line of its own.
- `log` prints the header, a line for each stretch, and nothing else. A line has its stretch's times from `--start`, its matches and the index's title, and no title has a tab or a line break in it. A spreadsheet may still misread one that begins with `"` or `=`. That each title in the index is the right file's is only tested.

### In the report
- Every second of the lines that were read is counted exactly once. The total is their length, the unknown time is that of the lines with no title, and the titles' airtimes make up the rest.
- A title's airtime is the sum of its lines' seconds, and also of its plays' airtimes. Each play is counted once, under its title. No title in the lines or the index is left out.
- With `--hours`, those figures have just the seconds within the hours, and just the plays that begin there are counted. Some hours and the rest of the day share no second, and miss none.
- Lines are joined into plays by the rule in "How the report counts plays". The hours never change a play's lines, or whether it's whole.
- `report` changes no file.
- The work around the counting is only tested: reading the logs, `--hours` and the index's titles and lengths, handing them to the counting, judging a play whole, and printing the figures and `--each`'s list.

### In the index
- A lookup finds a pair just when the library has it there, and it isn't too common by the rule in NOTES.md. So a pair that's too common never gives a match. That each recording's peaks come in order, and lie inside it, is checked on every run.
- The table that's loaded is the one that was saved, if the file still has the same bytes. An index only loads if its CRC-32 is right for every byte before it. Damage that leaves the CRC-32 right isn't ruled out.
- `log` changes no file. `index` saves only to a path that it has just found to be missing, empty or a file that begins as an index does, which plain text never does. Another program could still write there while it saves.

### In the tuned code
- The search for peaks finds just the cells of a spectrogram that meet the definition of a peak, so long as no power is NaN. A peak's time within its frame is only tested.
- Hashing gives each peak the hashes of its earliest partners, and the sieve, which drops chance matches, keeps any that has four more within two frames of its offset. Both need the peaks to be in order, which for a broadcast is only tested. Whatever the order, neither makes up a match, and nor does following a loop, forward or back. Which of a loop's offsets are followed is only tested.

**None of this proves that a title is found.** It shows that what's logged is backed by the sound's peaks. Finding what was played, and choosing the right title and `from` where the same sound is in the library twice, are only tested. "Limits" has cases where they go wrong.

## What's only tested

- What was played is logged, and nothing else is. test/hour.stet checks that for an hour with hiss, crossfades, announcements over songs and songs that are held twice, and the two programs in slow/ for whole days. With hiss louder than the quieter songs, many plays were partly or wholly unknown, but no title was wrong.
- These agree with plain models: the whole path from samples to peaks, turning hits into votes, how many matches make a play at any pace, the four steps that choose among copies, and the report's plays, whole plays and order.
- A pause, a skip or a short silence at a recording's ends doesn't change the choice among its copies. What a song repeats doesn't change the log of a play in two parts.
- Adverts and songs that are played on their own get the same lines as if the library had no show or album with them in it.
- Of two titles that sound at once, the one that's heard for less long gets the time, unless it has to give way to one that's played through.
- Each play of a loop is logged. A song that's started anywhere in a looped opening of up to 90 seconds is one play, at its own place, and a false start that doesn't fit it stays a play of its own.
- An index with a changed byte, or that's cut short, is refused. A failed save leaves the old index.
- What `log` prints is read back as it was, and cutting a log in two changes no figure. `report` refuses one file under any two names, and never two files.
- The answers don't depend on the number of cores, or on whether the sound comes from a file or a pipe. The work grows in step with the broadcast's length. The scripts in test/ run a day of CD-quality stereo, six hours of a loop, a year's report and the example above.

**All of the test sound is synthetic.** The program hasn't heard a real broadcast, so compare its first logs with what was played.

## How the log is decided

### How many matches it takes

Other music in the same key and tempo gathers matches too, but slowly. So a play usually needs `--min-matches` to come at about three a second, somewhere in it. Slow music is still logged if it has four times `--min-matches` at one offset, with no break of over ten seconds. Exactly four times is enough, for a recording of any length, and the play is then like any other.

Other music can also match a few seconds of a song by chance. So a play of a recording that's longer than 60 seconds needs twice `--min-matches`, and exactly twice is enough. The whole play counts: its parts on each side of an announcement, and those that come back at the same offset after it's drowned out. Each stretch still needs only `--min-matches`.

A play that falls short isn't logged. Its seconds go to another title that's sounding then, as if uninterrupted, or else are unknown. The four steps below come first, and a shared sound that they leave unknown stays unknown.

### Songs that are held twice

Where several recordings explain the same sound, the first of these that applies decides:

1. A recording that also has `--min-matches` matches in that play, before or after the sound that they share, is logged for the whole play, however little of it was heard. But matches aren't its own where a shorter recording that's three quarters heard explains the same sound.
2. One of which three quarters was heard is logged.
3. If the shared sound lasts 30 seconds or more, from first match to last, one of them is logged all the same.
4. Otherwise the stretch is unknown, so a shared opening chime names neither.

Where several qualify at one step, the most matches wins, and then the first by name. But a song that goes beyond its shorter edit always beats that edit.

So adverts aren't logged as a recorded show that has them, and songs that are played back to back aren't logged as their album, unless three quarters of that is heard. A show that has matches of its own is logged for the whole play, adverts included.

A song that's paused, or skips, is judged as one play. A part belongs to it if it takes up within two seconds of where the recording stopped, over two seconds into it, and within 600 seconds. The parts qualify together and get one title, and the pause counts neither as heard nor as shared sound. Each part keeps its own line, and needs the matches that it would need alone.

### Two titles at once

The one that's heard for less long gets the time. So an announcement over a song is logged, with any of the song that's on each side of it.

But a recording that's three quarters heard without a break never gives a second, from its first match to its last, to a longer recording of over a minute. Longer means the length in the library. So an announcement of any length is logged over a longer song that's only played behind it, and a crossfade's seconds may go to the shorter song. The four steps above come first, and a play that falls short gets nothing by this rule.

An advert that uses one of the library's songs keeps its line when it's played whole just before, just after or over that song.

### Loops

Filler that's one short loop is logged like any other recording. A loop of more than 25 or so turns is taken to start from its beginning, if nothing shows its place.

Where a later part of a song shows its place, the loop that leads into it belongs to the same line, with the `from` that this gives, however long the loop is. So a song on a looped beat counts once if it's cued in late, crossfaded or has an ident over its start. One that's stopped and started over is two plays.

## How the report counts plays

The logs are laid end to end in the order that they're given, whatever their clocks say, so a play can cross from one to the next.

A line stops at its `from` plus its seconds. The title's next line continues that play if its own `from` is over 0:02, and is within two seconds of either:

- where that line stopped plus the seconds between them, as when it ran on under talk
- where that line stopped, with 600 seconds or less between them, as when it was paused

A play's airtime is the sum of its lines' seconds. It's whole if that's at least nine tenths of the recording's length, or at least the length less two seconds. The length is the index's, to the nearest second.

Every title in the logs or the index has a line, with the most airtime first, and then by name. One that isn't in the index has `-` for `whole` and `length`. The last two lines are always the unknown time and the length of all the logs, even if a recording is called `unknown` or `total`.

`--each` lists the plays in the order they began. `log` is the one that a play begins in, `start` is its first line's and `end` is its last line's.

### Saved logs

To fill in a line by hand, give it a title, and `-` for `from` and `matches`. It's then a play of its own, unless the title is `unknown`. A log is refused if it lacks the header, or has a line that isn't in the log's form, doesn't end after it starts, or doesn't start where the line above ended. There's then no report, and the message names the first such place, as `tue.tsv:3`. Lines may end in CR LF. Giving one file twice, by any spelling or link, is a mistake in the command line. Two files with the same contents both count.

### Some hours of the day

The hours run from the first time up to, but not including, the second. If the second is the earlier, they run through midnight, as in `22:00-02:00`. Each time is from `00:00` to `23:59`, and the second may also be `24:00`. Any other form, or the same time twice, is a mistake in the command line.

`--hours` is only of use if each log was made with the right `--start`, since the hours go by each log's own clock. A log's 30:15:00 is 06:15 here, but times are still printed as the log has them.

A play is counted if it begins within the hours. Each airtime, `unknown` and `total` has only the seconds that are within them, so they still add up. Every title keeps its line, and a bad line is refused even if it's outside the hours.

The hours never change which lines make a play, or whether it's whole. So a song of 40 seconds that's played from 08:59:50 is a whole play with 10 seconds of airtime in `06:00-09:00`. In `09:00-12:00` it isn't counted again, but its title gets the other 30 seconds, and `--each` lists it with those. That's the only kind of play that's listed and not counted, and its `start` is outside the hours.

## Limits

Sound can't show all that happened, and nor can a log. These are the known ways in which they go wrong. None of them gives a warning, unless it says so.

### A title may be wrong
- Copies can't be told apart, so the log may say `album/Lagoon` when `hits/Lagoon` was played. The report counts whichever title was logged.
- A song that's faded before the end of its shorter edit, or just after, may be logged as that edit, and an edit that's faded early as the song. So may an edit that's played whole, if it's over three quarters of that song. Heavy hiss can hide one recording's matches and not another's, and a song and its edit may then be taken for each other.
- A long chance likeness may be named. Against 2,000 made-up songs, sets of 4,000 outside songs got one to three wrong titles, with 40 to 90 or so matches each. At `--min-matches 12` they got over 50 wrong lines.
- Two versions of a notice that differ by only a few words may be taken for each other.
- A notice that isn't in the library is logged as one that is, if they have the same chime at both ends and under ten seconds between. A notice's bed that's played alone may be logged as that notice, and a new episode's theme as an old episode, unless the bed or the theme is in the library too.
- An advert that's too faint to get `--min-matches` may be logged as a show that has it, and so may that show's other adverts if they come in step.
- Two plays that fit together sound like one with a pause. So three quarters of an album's songs, played in order with talk between them, may be logged as that album. An ident and an advert that are played minutes apart may be logged as a recording of the two together. An advert that's cut just before its closing ident may take the next play of that ident.
- Where a song really plays on through an advert that uses it, in step with the advert's own music, the log may have either title.

### A play may be lost
- A few seconds of a song may go unlogged, and a recording of under three seconds or so is seldom found.
- A short or very sparse piece of slow music may be unknown. At two matches a second, it takes 32 seconds to get the usual 64. A notice of over ten seconds in the middle may leave too few matches on each side, and then all of the music is unknown.
- If the library holds a song twice, a play of under 30 seconds and under three quarters of it is unknown. Each copy also counts toward making a pair too common, so a library of under 20 recordings can hold a song three times at most.
- A longer recording that's only played over a shorter, whole one goes unlogged. A whole notice may lose its seconds to a bed of a minute or less that's played behind it.
- A loop that turns more than 1,024 times in the library, such as an hour of a two-second one, may have only pairs that are too common. `index` then warns of it by name, and `log` leaves it unknown. Cut such a file shorter.
- A false start of a few seconds that has only a song's loop counts with the play after it, if that's cued in just where the false start seems to have got to.
- A play is followed if the clocks differ by 0.1%, but not if a song is deliberately sped up or changed in pitch.
- Each day's sound is judged alone. So a play that crosses from one to the next is judged in halves, and may be unknown, or be logged as its edit.
- Stereo with the same sound in both channels, and one wired backward, is all unknown, since the channels are averaged.
- `index` doesn't follow links to folders, and only counts one as a skipped file.

### A play may get the wrong `from`, and count twice
- An announcement over a passage that a song repeats exactly may give the part before it a wrong `from`.
- A recording that's built on an exact loop may be split, even when it's played once and whole, and even if it has an opening and an ending of its own.
- One turn of a loop sounds like the next. So filler that skips or is paused counts as a new play, and a song that's stopped before its tune is logged from 0:00. A tune may not show its place if it's very faint or brief, or is itself a few bars that repeat exactly.
- An exact loop that's played twice with no gap may have its plays divided at the wrong place. So may a song on a looped beat, if its second play is cued in late and in step with the first.
- A song that's held twice may count once under each title, if it's drowned out for over ten seconds.
- A programme of hours with a notice over it may be split, if the clocks differ by as much as 0.1%.

### The report may mislead
- Time that's lost under talk counts against being whole, and so does silence at the end of a recording's file. So a song that ran to its end may not be whole.
- A saved log that's cut short may still be accepted, even in the middle of its last title.
- Two files whose names aren't UTF-8 may print as one title, and then share a line.
- If `--hours` is given twice, only the last counts.

### Some jobs take time and memory

These figures are for made-up libraries, with 200 announcements and a copy or an edit of one song in five. The larger has an index of 77 MB. The files were already in the system's cache, and the processor has AVX-512. With only AVX2, it takes up to about twice as long. Set `STET_CORES` to use fewer cores.

| Job | Four cores | One core |
|-|-|-|
| Index 2,000 songs at 8,000 Hz mono | 2.4 s, 114 MB | 9.1 s, 110 MB |
| Log a day of them | 0.9 s, 100 MB | 3.0 s, 95 MB |
| Index 300 songs at 44,100 Hz stereo | 1.4 s, 29 MB | 4.9 s, 23 MB |
| Log a day of them | 1.8 s, 52 MB | 6.8 s, 47 MB |

- Six hours of a half-hour file with a two-second loop take 7 s and 90 MB on four cores. The densest loop that was tried took 14 s.
- A day with many plays of a jingle is slow if a long show in the library has it 20 to 35 times. With 30, and 500 plays, it took 19 s.
- A report on a year of the made-up days takes 0.3 s and 80 MB. The logs are held in memory, so a year with a line every four seconds takes 3 or 4 s and up to 1.5 GB.

## The code

The code has one word for each thing that it builds on the way to a log.

- A **vote** is a peak of the broadcast that matches a recording at some offset. The log calls it a match.
- A **run** is votes at one offset, with no break of over ten seconds.
- A **play** is the runs of a recording that come back at the same offset.
- A **contender** is a play, or the plays on each side of a pause, as it competes for a shared sound.
- A **stretch** is a line of the log, and a **logged play** is the lines that the report counts as one.
- An **echo** is a run or a play at a place that its song repeats, and that wasn't played.

Sound passes through the modules in src/ in this order.

| Job | Modules |
|-|-|
| Find the peaks | `listen` runs `samples`, `spectrum` and `peaks` on every core, in `tiles` of 16 frames. |
| Make the index | `pairs` hashes them, `packing` makes the `table`, and `index` saves it. |
| Find the votes | `surveys` searches `windows`, by their `clips` of peaks, with `sieve` and `votes`. It notes any `loops` and their `landmarks`. |
| Make plays | `finder` gives the windows to the `tracker`, which joins `plays` across `breaks`, drops `echoes` and adds `lead_ins`. |
| Choose among them | `findings` has `copies` run the four steps, in a `contest` of `contenders`, and then settles `ties`. |
| Write the log | `logbook` gives each second to one run. |
| Report | `saved` reads the logs, `tally` counts what's within the `hours`, and `report` writes the tables. |

`spans`, `timeline` and `clocks` do the arithmetic on time. src/plain.tests has the plain version of the steps up to `pairs`, and is the easier one to read first. The claims are beside the code, and their lemmas are in src/proofs/. `stet doc FILE --code` prints a module without either.

Each subject's tests have a file of their own, and share the helpers in tunes.tests, trials.tests, verses.tests and commands.tests. `stet prove --thorough` checks the claims, and `stet test --thorough --scripts` runs the tests. NOTES.md has the rules that must always hold, and the smaller ones.

// These tests run the real main on made-up sound, with a few cases of each rule on what's logged.
import server/scenarios { run_command, write_file }
import /test/studio
import ./commands { make, rows }
import ./main

// Returns the log's rows for a broadcast of `played`, with a second of silence on each side.
fn logged(library: [(Str, studio.Tape)], played: studio.Tape, options: Str = "") -> List<Text> {
  for (title, recording) in library { write_file("library/{title}.raw", recording.raw()) }
  expect run_command(make).exit_code == 0

  var tape = studio.silence(played.seconds() + 2.0)
  tape.mix_in(1.0, played)
  copy rows(run_command("log - --index index --rate 8000 {options}", input: tape.raw()))[1..]
}

// Leaves out the unknown time.
fn titled(library: [(Str, studio.Tape)], played: [studio.Tape]) -> List<Text> {
  logged(library, spliced(played)).filter(row => not row.ends_with("unknown"))
}

fn spliced(parts: [studio.Tape]) -> studio.Tape {
  studio.Tape { rate: 8000, samples: parts.flat_map(part => part.samples) }
}

// A tune over one bar that repeats exactly, and that's alone for the first 14 seconds.
fn riddim() -> studio.Tape {
  var song = spliced(List.filled(120, studio.song(4, 0.4)))
  song.mix_in(14.0, studio.song(24, 34.0))
  song
}

// Copies and edits

test "a song that plays past the end of its edit is the song, and the edit is the edit"
    with scenarios {
  reef = studio.song(5, 14.0)
  library: List<(Str, studio.Tape)> = [("Reef", reef), ("Reef short", reef.part(0.0, 6.0))]
  scenarios.run(main.main, autostart: false, () => {
    expect logged(library, reef.part(0.0, 10.0)) == [
      "00:00:00 00:00:01 - unknown",
      "00:00:01 00:00:11 0:00 Reef",
      "00:00:11 00:00:12 - unknown",
    ]
    expect logged(library, reef.part(0.0, 6.0)) == [
      "00:00:00 00:00:01 - unknown",
      "00:00:01 00:00:07 0:00 Reef short",
      "00:00:07 00:00:08 - unknown",
    ]
  })
}

test "a song that's held twice is logged from 32 seconds, but not from 5" with scenarios {
  lagoon = studio.song(6, 44.0)
  library: List<(Str, studio.Tape)> = [("album/Lagoon", lagoon), ("hits/Lagoon", lagoon)]
  scenarios.run(main.main, autostart: false, () => {
    expect logged(library, lagoon.part(0.0, 5.0)) == ["00:00:00 00:00:07 - unknown"]
    expect logged(library, lagoon.part(0.0, 32.0)) == [
      "00:00:00 00:00:01 - unknown",
      "00:00:01 00:00:33 0:00 album/Lagoon",
      "00:00:33 00:00:34 - unknown",
    ]
  })
}

test "a jingle that's held twice is logged, though its file has silence at each end"
    with scenarios {
  var jingle = studio.silence(6.0)
  jingle.mix_in(0.5, studio.speech(2, 4.0))
  scenarios.run(main.main, autostart: false, () => {
    once = logged([("a", jingle)], jingle)
    expect once[1] == "00:00:01 00:00:07 0:00 a"
    expect logged([("b", jingle)], jingle) == once
  })
}

test "a song that's held four times is too common to vote, and three times isn't" with scenarios {
  reef = studio.song(5, 6.0)
  scenarios.run(main.main, autostart: false, () => {
    expect logged([("a", reef), ("b", reef), ("c", reef)], reef)[1] == "00:00:01 00:00:07 0:00 a"
    expect logged([("d", reef)], reef, "--min-matches 1") == ["00:00:00 00:00:08 - unknown"]
  })
}

test "a tie goes to the first title, though its file comes later" with scenarios {
  reef = studio.song(5, 6.0)
  scenarios.run(main.main, autostart: false, () => {
    expect logged([("Reef", reef), ("Reef again", reef)], reef)[1] == "00:00:01 00:00:07 0:00 Reef"
  })
}

test "a shared opening names neither notice, until one of them goes on" with scenarios {
  library = [("ferry", 7), ("tide", 8)].map(((title, seed)) => {
    var notice = studio.song(9, 3.0)
    notice.samples.append(studio.speech(seed, 3.0).samples)
    (title, notice)
  })

  scenarios.run(main.main, autostart: false, () => {
    expect logged(library, studio.song(9, 3.0)) == ["00:00:00 00:00:05 - unknown"]
    expect logged(library, library[1].1) == [
      "00:00:00 00:00:01 - unknown",
      "00:00:01 00:00:07 0:00 tide",
      "00:00:07 00:00:08 - unknown",
    ]
  })
}

// Chance likenesses and slow music

test "a song that isn't in the library doesn't get the title of one that's like it" with scenarios {
  // These two have the same key and tempo, and a few notes in common by chance.
  scenarios.run(main.main, autostart: false, () => {
    expect logged([("Like", studio.song(414, 61.0))], studio.song(3806, 30.0))
      == ["00:00:00 00:00:32 - unknown"]
  })
}

test "two seconds in common name a recording of a minute, but not a longer one" with scenarios {
  harbour = studio.song(11, 61.0)
  var played = studio.song(12, 4.0)
  played.samples.append(harbour.part(34.5, 36.5).samples + studio.song(13, 4.0).samples)
  scenarios.run(main.main, autostart: false, () => {
    named: List<Text> = [
      "00:00:00 00:00:05 - unknown",
      "00:00:05 00:00:07 0:34 Harbour",
      "00:00:07 00:00:12 - unknown",
    ]
    expect logged([("Harbour", harbour.part(0.0, 60.0))], played) == named

    // It's one sample longer.
    expect logged([("Harbour", harbour.part(0.0, 60.000125))], played)
      == ["00:00:00 00:00:12 - unknown"]
    expect logged([("Harbour", harbour)], played, "--min-matches 10") == named
  })
}

test "slow music is logged, but not from a short part of it" with scenarios {
  hymn = studio.solo(1, 70.0)
  scenarios.run(main.main, autostart: false, () => {
    expect logged([("Hymn", hymn)], hymn) == [
      "00:00:00 00:00:01 - unknown",
      "00:00:01 00:01:11 0:00 Hymn",
      "00:01:11 00:01:12 - unknown",
    ]
    expect logged([("Hymn", hymn)], hymn.part(0.0, 25.0)) == ["00:00:00 00:00:27 - unknown"]
  })
}

// Announcements and adverts

test "an announcement is logged over a song that's only played behind it" with scenarios {
  (song, notice) = (studio.song(1, 61.0), studio.speech(2, 20.0))
  var played = copy notice
  played.mix_in(0.5, song.part(0.0, 19.0))
  scenarios.run(main.main, autostart: false, () => {
    expect logged([("Song", song), ("Notice", notice)], played) == [
      "00:00:00 00:00:01 - unknown",
      "00:00:01 00:00:21 0:00 Notice",
      "00:00:21 00:00:22 - unknown",
    ]
  })
}

test "an announcement of over a minute is logged over a longer song behind it" with scenarios {
  (lagoon, warning) = (studio.song(1, 72.0), studio.speech(2, 62.0))
  var played = copy warning
  played.mix_in(1.0, lagoon.part(0.0, 60.0), 0.5)
  scenarios.run(main.main, autostart: false, () => {
    expect logged([("Lagoon", lagoon), ("Warning", warning)], played) == [
      "00:00:00 00:00:01 - unknown",
      "00:00:01 00:01:03 0:00 Warning",
      "00:01:03 00:01:04 - unknown",
    ]
  })
}

test "a song that's logged on each side of an announcement is reported as one play" with scenarios {
  (song, notice) = (studio.song(1, 20.0), studio.speech(2, 4.0))
  var played = copy song
  played.turn_down(8.0, 4.0, 0.25)
  played.mix_in(8.0, notice)
  scenarios.run(main.main, autostart: false, () => {
    write_file("library/Song.raw", song.raw())
    write_file("library/Notice.raw", notice.raw())
    expect run_command(make).exit_code == 0
    log = run_command("log - --index index --rate 8000", input: played.raw())
    expect run_command("report - --index index --each", input: log.stdout).stdout.lines()[1..] == [
      "-\t00:00:00\t00:00:20\t00:00:16\tno\tSong",
      "-\t00:00:08\t00:00:12\t00:00:04\tyes\tNotice",
    ]
  })
}

test "an advert keeps its plays from a show that has it twice, unless the show is played"
    with scenarios {
  store = studio.speech(2, 6.0)
  show =
    spliced([studio.speech(3, 12.0), store, studio.speech(4, 14.0), store, studio.speech(5, 24.0)])
  library: List<(Str, studio.Tape)> = [("Store", store), ("Show", show)]
  scenarios.run(main.main, autostart: false, () => {
    expect titled(library, [store, studio.silence(14.0), store])
      == ["00:00:01 00:00:07 0:00 Store", "00:00:21 00:00:27 0:00 Store"]
    expect titled(library, [show.part(4.1, 42.0)]) == ["00:00:01 00:00:39 0:04 Show"]
  })
}

test "an advert that uses a song keeps its line just after that song" with scenarios {
  // The song ends as it begins, so the advert's music seems to go on from there.
  tune = studio.song(5, 32.0)
  reef = spliced([tune, tune.part(0.0, 8.0)])
  var promo = reef.part(10.0, 20.0)
  promo.turn_down(1.0, 7.0, 0.5)
  promo.mix_in(1.0, studio.speech(2, 7.0))
  scenarios.run(main.main, autostart: false, () => {
    expect titled([("Reef", reef), ("Promo", promo)], [reef, studio.silence(2.0), promo])
      == ["00:00:01 00:00:41 0:00 Reef", "00:00:43 00:00:53 0:00 Promo"]
  })
}

// Pauses

test "a song that's held twice is logged through a dropout and a pause" with scenarios {
  lagoon = studio.song(6, 40.0)
  library: List<(Str, studio.Tape)> = [("album/Lagoon", lagoon), ("hits/Lagoon", lagoon)]
  (opening, pause) = (lagoon.part(0.0, 12.0), studio.silence(12.0))
  scenarios.run(main.main, autostart: false, () => {
    expect titled(library, [opening, lagoon.part(12.4, 26.4), pause, lagoon.part(26.4, 40.0)]) == [
      "00:00:01 00:00:13 0:00 album/Lagoon",
      "00:00:13 00:00:27 0:12 album/Lagoon",
      "00:00:39 00:00:53 0:26 album/Lagoon",
    ]

    // Four seconds later is too far on to be the same play.
    expect titled(library, [lagoon.part(0.0, 20.0), pause, lagoon.part(24.0, 40.0)]).is_empty()
  })
}

test "a song that's paused isn't its edit, but an edit before the song is" with scenarios {
  (harbour, store) = (studio.song(7, 40.0), studio.speech(2, 6.0))
  library: List<(Str, studio.Tape)> = [
    ("Harbour", harbour),
    ("Harbour edit", harbour.part(0.0, 20.0)),
    ("Store", store),
  ]
  scenarios.run(main.main, autostart: false, () => {
    expect titled(library, [harbour.part(0.0, 16.0), store, harbour.part(16.1, 40.0)]) == [
      "00:00:01 00:00:17 0:00 Harbour",
      "00:00:17 00:00:23 0:00 Store",
      "00:00:23 00:00:47 0:16 Harbour",
    ]
    expect titled(library, [harbour.part(0.0, 20.0), store, harbour]) == [
      "00:00:01 00:00:21 0:00 Harbour edit",
      "00:00:21 00:00:27 0:00 Store",
      "00:00:27 00:01:07 0:00 Harbour",
    ]
  })
}

// Loops

test "a loop that repeats too often to vote is named, though it has an opening of its own"
    with scenarios {
  bar = studio.song(1, 0.256)
  filler = spliced([studio.song(2, 2.0)] + List.filled(1100, bar))
  scenarios.run(main.main, autostart: false, files: [("library/Filler.raw", filler.raw())], () => {
    expect run_command(make).stderr.lines()[0]
      == "airplay: most of Filler.raw may never be recognized: it's too quiet, or repeats too often"
  })
}

test "a song on a looped beat is one line, wherever in its opening it's started" with scenarios {
  song = riddim()
  library: List<(Str, studio.Tape)> = [("Riddim", song)]
  scenarios.run(main.main, autostart: false, () => {
    expect titled(library, [song]) == ["00:00:01 00:00:49 0:00 Riddim"]
    expect titled(library, [song.part(4.0, 48.0)]) == ["00:00:01 00:00:45 0:04 Riddim"]
    expect titled(library, [studio.silence(1.0), song.part(5.0, 48.0)])
      == ["00:00:02 00:00:45 0:05 Riddim"]
  })
}

test "a song on a looped beat is one line after an ident over its start" with scenarios {
  (song, ident) = (riddim(), studio.speech(2, 5.0))
  var played = copy song
  played.turn_down(0.0, 5.0, each(0.0, 0.25))
  played.mix_in(0.0, ident)
  scenarios.run(main.main, autostart: false, () => {
    expect titled([("Riddim", song), ("Ident", ident)], [played])
      == ["00:00:01 00:00:06 0:00 Ident", "00:00:06 00:00:49 0:05 Riddim"]
  })
}

test "a song on a looped beat that's started over is two plays" with scenarios {
  song = riddim()
  library: List<(Str, studio.Tape)> = [("Riddim", song)]
  (late, gap) = (song.part(4.0, 48.0), studio.silence(3.0))
  scenarios.run(main.main, autostart: false, () => {
    expect titled(library, [late, gap, late])
      == ["00:00:01 00:00:45 0:04 Riddim", "00:00:48 00:01:32 0:04 Riddim"]
    expect titled(library, [song.part(0.0, 24.0), gap, late])
      == ["00:00:01 00:00:25 0:00 Riddim", "00:00:28 00:01:12 0:04 Riddim"]

    // The false start is in step with the play, and has nothing but the loop.
    expect titled(library, [song.part(0.0, 9.0), gap, late])
      == ["00:00:01 00:00:10 0:00 Riddim", "00:00:13 00:00:57 0:04 Riddim"]
  })
}

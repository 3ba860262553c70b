// These tests run the real main on a simulated machine.
import server/scenarios {
  CommandResult, check_all_or_nothing, read_file_bytes, run_command, write_file,
}
import /test/studio

const make = "index library --out index --rate 8000"

fn with_station(scene: fn()) {
  song = studio.song(1, 6.0).raw()
  notice = studio.speech(2, 4.0).raw()
  files: List<(Str, [u8])> = [("library/Song.raw", song), ("library/notices/Ferry.RAW", notice)]
  scenarios.run(main, autostart: false, files: files, scene)
}

fn refusal(message: Str) -> CommandResult {
  CommandResult { exit_code: 1, stderr: "airplay: {message}\n" }
}

test "a library is indexed, with a word about what can't be used" with scenarios {
  with_station(() => {
    expect run_command(make) == CommandResult { stderr: "airplay: indexed 2 recordings\n" }

    write_file("library/cover.jpg", "")
    write_file("library/odd.raw", "abc")
    expect run_command(make).stderr.lines() == [
      "airplay: odd.raw ends in the middle of a sample: it's cut short, or in another format",
      "airplay: odd.raw may never be recognized: it's too short, too quiet or too like the others",
      "airplay: skipped 1 file without .raw",
      "airplay: indexed 3 recordings",
    ]
  })
}

test "an index never replaces a recording" with scenarios {
  with_station(() => {
    before = read_file_bytes("library/Song.raw")
    expect run_command("index library --out library/Song.raw --rate 8000")
      == refusal("library/Song.raw isn't an index, so it won't be replaced")
    expect read_file_bytes("library/Song.raw") == before
  })
}

test "a report that begins with the program's name isn't taken for an index" with scenarios {
  report = "AIRPLAY REPORT, January\nLagoon was played 12 times.\n"
  scenarios.run(main, autostart: false, files: [("library/a.raw", ""), ("report", report)], () => {
    expect run_command("index library --out report --rate 8000")
      == refusal("report isn't an index, so it won't be replaced")
    expect run_command("log - --index report --rate 8000") == refusal("report isn't an index")
    expect read_file_bytes("report") == report.bytes
  })
}

test "a library that's missing or has no recordings is refused" with scenarios {
  scenarios.run(main, autostart: false, files: [("music/a.mp3", "")], () => {
    expect run_command(make) == refusal("\"library\": no such file or folder")
    expect run_command("index music --out index --rate 8000") == refusal("music has no .raw files")
    expect read_file_bytes("index") is none
  })
}

test "a format that's missing or out of range is refused" with scenarios {
  scenarios.run(main, autostart: false, () => {
    options = each("", "--rate 7999", "--rate 192001", "--rate 8000 --channels 0")
    expect run_command("index library --out index {options}").exit_code == 2
  })
}

test "whatever fails, the index is the old one or the new one" with scenarios {
  scenarios.run(main, autostart: false, files: [("library/a.raw", "")], () => {
    expect run_command(make).exit_code == 0
    write_file("library/b.raw", "")
    check_all_or_nothing(make)
  })
}

test "two runs may save the same index at once" with scenarios {
  scenarios.run(main, autostart: false, files: [("library/a.raw", ""), ("other/b.raw", "")], () => {
    scenarios.check_concurrent(make, "index other --out index --rate 8000")
  })
}

// Hiss, the song, the notice, a song that isn't in the library, and the end of the first song.
fn broadcast(rate: Int) -> studio.Tape {
  var tape = studio.silence(20.0, rate)
  tape.mix_in(2.005, studio.song(1, 6.0, rate), 0.5)
  tape.mix_in(8.01, studio.speech(2, 4.0, rate))
  tape.mix_in(12.0, studio.song(3, 4.0, rate))
  tape.mix_in(16.0, studio.song(1, 6.0, rate).part(2.5, 6.0))
  tape.add_hiss(200.0, 4)
  tape
}

// Leaves out the count of matches, which any change to the peaks would alter.
fn rows(result: CommandResult) -> List<Text> {
  expect result.exit_code == 0 and result.stderr == ""
  result.stdout.lines().map(line => {
    cells = line.split('\t').list()
    "{cells[0]} {cells[1]} {cells[2]} {cells[4]}"
  })
}

test "a broadcast is logged, from a file or a pipe, and at another rate" with scenarios {
  expected: List<Text> = [
    "start end from title",
    "06:00:00 06:00:02 - unknown",
    "06:00:02 06:00:08 0:00 Song",
    "06:00:08 06:00:12 0:00 notices/Ferry",
    "06:00:12 06:00:16 - unknown",
    "06:00:16 06:00:20 0:02 Song",
  ]
  with_station(() => {
    expect run_command(make).exit_code == 0
    write_file("day.raw", broadcast(8000).raw())
    expect rows(run_command("log day.raw --index index --rate 8000 --start 06:00:00")) == expected

    piped = "log - --index index --rate 11025 --channels 2 --start 06:00:00"
    expect rows(run_command(piped, input: broadcast(11_025).raw(2))) == expected
  })
}

test "--min-matches sets how many are enough" with scenarios {
  with_station(() => {
    expect run_command(make).exit_code == 0
    log = "log library/Song.raw --index index --rate 8000 --min-matches"
    expect rows(run_command("{log} 1"))[1..] == ["00:00:00 00:00:06 0:00 Song"]
    expect rows(run_command("{log} 1000"))[1..] == ["00:00:00 00:00:06 - unknown"]
    expect run_command("{log} 0").exit_code == 2
  })
}

// Returns the log's rows for a broadcast of `played`, with a second of silence on each side.
fn logged(library: [(Str, studio.Tape)], played: studio.Tape, options: Str = "") -> List<Text> {
  for (title, recording) in library { write_file("library/{title}.raw", recording.raw()) }
  expect run_command(make).exit_code == 0

  var tape = studio.silence(played.seconds() + 2.0)
  tape.mix_in(1.0, played)
  copy rows(run_command("log - --index index --rate 8000 {options}", input: tape.raw()))[1..]
}

test "a song that plays past the end of its edit is the song, and the edit is the edit"
    with scenarios {
  reef = studio.song(5, 14.0)
  library: List<(Str, studio.Tape)> = [("Reef", reef), ("Reef short", reef.part(0.0, 6.0))]
  scenarios.run(main, autostart: false, () => {
    expect logged(library, reef.part(0.0, 10.0)) == [
      "00:00:00 00:00:01 - unknown",
      "00:00:01 00:00:11 0:00 Reef",
      "00:00:11 00:00:12 - unknown",
    ]
    expect logged(library, reef.part(0.0, 6.0)) == [
      "00:00:00 00:00:01 - unknown",
      "00:00:01 00:00:07 0:00 Reef short",
      "00:00:07 00:00:08 - unknown",
    ]
  })
}

test "a song that's held twice is logged from 32 seconds, but not from 5" with scenarios {
  lagoon = studio.song(6, 44.0)
  library: List<(Str, studio.Tape)> = [("album/Lagoon", lagoon), ("hits/Lagoon", lagoon)]
  scenarios.run(main, autostart: false, () => {
    expect logged(library, lagoon.part(0.0, 5.0)) == ["00:00:00 00:00:07 - unknown"]
    expect logged(library, lagoon.part(0.0, 32.0)) == [
      "00:00:00 00:00:01 - unknown",
      "00:00:01 00:00:33 0:00 album/Lagoon",
      "00:00:33 00:00:34 - unknown",
    ]
  })
}

test "a jingle that's held twice is logged, though its file has silence at each end"
    with scenarios {
  var jingle = studio.silence(6.0)
  jingle.mix_in(0.5, studio.speech(2, 4.0))
  scenarios.run(main, autostart: false, () => {
    once = logged([("a", jingle)], jingle)
    expect once[1] == "00:00:01 00:00:07 0:00 a"
    expect logged([("b", jingle)], jingle) == once
  })
}

test "a song that's held four times is too common to vote, and three times isn't" with scenarios {
  reef = studio.song(5, 6.0)
  scenarios.run(main, autostart: false, () => {
    expect logged([("a", reef), ("b", reef), ("c", reef)], reef)[1] == "00:00:01 00:00:07 0:00 a"
    expect logged([("d", reef)], reef, "--min-matches 1") == ["00:00:00 00:00:08 - unknown"]
  })
}

test "a tie goes to the first title, though its file comes later" with scenarios {
  reef = studio.song(5, 6.0)
  scenarios.run(main, autostart: false, () => {
    expect logged([("Reef", reef), ("Reef again", reef)], reef)[1] == "00:00:01 00:00:07 0:00 Reef"
  })
}

test "a shared opening names neither notice, until one of them goes on" with scenarios {
  library = [("ferry", 7), ("tide", 8)].map(((title, seed)) => {
    var notice = studio.song(9, 3.0)
    notice.samples.append(studio.speech(seed, 3.0).samples)
    (title, notice)
  })

  scenarios.run(main, autostart: false, () => {
    expect logged(library, studio.song(9, 3.0)) == ["00:00:00 00:00:05 - unknown"]
    expect logged(library, library[1].1) == [
      "00:00:00 00:00:01 - unknown",
      "00:00:01 00:00:07 0:00 tide",
      "00:00:07 00:00:08 - unknown",
    ]
  })
}

test "an announcement is logged over a song that's only played behind it" with scenarios {
  (song, notice) = (studio.song(1, 61.0), studio.speech(2, 20.0))
  var played = copy notice
  played.mix_in(0.5, song.part(0.0, 19.0))
  scenarios.run(main, autostart: false, () => {
    expect logged([("Song", song), ("Notice", notice)], played) == [
      "00:00:00 00:00:01 - unknown",
      "00:00:01 00:00:21 0:00 Notice",
      "00:00:21 00:00:22 - unknown",
    ]
  })
}

test "an announcement of over a minute is logged over a longer song behind it" with scenarios {
  (lagoon, warning) = (studio.song(1, 72.0), studio.speech(2, 62.0))
  var played = copy warning
  played.mix_in(1.0, lagoon.part(0.0, 60.0), 0.5)
  scenarios.run(main, autostart: false, () => {
    expect logged([("Lagoon", lagoon), ("Warning", warning)], played) == [
      "00:00:00 00:00:01 - unknown",
      "00:00:01 00:01:03 0:00 Warning",
      "00:01:03 00:01:04 - unknown",
    ]
  })
}

test "a song that's logged on each side of an announcement is reported as one play" with scenarios {
  (song, notice) = (studio.song(1, 20.0), studio.speech(2, 4.0))
  var played = copy song
  played.turn_down(8.0, 4.0, 0.25)
  played.mix_in(8.0, notice)
  scenarios.run(main, autostart: false, () => {
    write_file("library/Song.raw", song.raw())
    write_file("library/Notice.raw", notice.raw())
    expect run_command(make).exit_code == 0
    log = run_command("log - --index index --rate 8000", input: played.raw())
    expect run_command("report - --index index --each", input: log.stdout).stdout.lines()[1..] == [
      "-\t00:00:00\t00:00:20\t00:00:16\tno\tSong",
      "-\t00:00:08\t00:00:12\t00:00:04\tyes\tNotice",
    ]
  })
}

test "slow music is logged, but not from a short part of it" with scenarios {
  hymn = studio.solo(1, 70.0)
  scenarios.run(main, autostart: false, () => {
    expect logged([("Hymn", hymn)], hymn) == [
      "00:00:00 00:00:01 - unknown",
      "00:00:01 00:01:11 0:00 Hymn",
      "00:01:11 00:01:12 - unknown",
    ]
    expect logged([("Hymn", hymn)], hymn.part(0.0, 25.0)) == ["00:00:00 00:00:27 - unknown"]
  })
}

test "a song that isn't in the library doesn't get the title of one that's like it" with scenarios {
  // These two have the same key and tempo, and a few notes in common by chance.
  scenarios.run(main, autostart: false, () => {
    expect logged([("Like", studio.song(414, 61.0))], studio.song(3806, 30.0))
      == ["00:00:00 00:00:32 - unknown"]
  })
}

test "two seconds in common name a recording of a minute, but not a longer one" with scenarios {
  harbour = studio.song(11, 61.0)
  var played = studio.song(12, 4.0)
  played.samples.append(harbour.part(34.5, 36.5).samples + studio.song(13, 4.0).samples)
  scenarios.run(main, autostart: false, () => {
    named: List<Text> = [
      "00:00:00 00:00:05 - unknown",
      "00:00:05 00:00:07 0:34 Harbour",
      "00:00:07 00:00:12 - unknown",
    ]
    expect logged([("Harbour", harbour.part(0.0, 60.0))], played) == named

    // It's one sample longer.
    expect logged([("Harbour", harbour.part(0.0, 60.000125))], played)
      == ["00:00:00 00:00:12 - unknown"]
    expect logged([("Harbour", harbour)], played, "--min-matches 10") == named
  })
}

test "no log is printed from a bad index or a missing broadcast" with scenarios {
  scenarios.run(main, autostart: false, files: [("library/a.raw", "")], () => {
    expect run_command(make).exit_code == 0
    log = "log - --rate 8000 --index"
    expect run_command("{log} index")
      == CommandResult { stdout: "start\tend\tfrom\tmatches\ttitle\n" }
    expect run_command("log x --rate 8000 --index index")
      == refusal("\"x\": no such file or folder")
    expect run_command("{log} library/a.raw") == refusal("library/a.raw isn't an index")

    saved = read_file_bytes("index") else panic("the index was just made")
    write_file("index", saved[..saved.size - 1])
    expect run_command("{log} index") == refusal("index is damaged, so index the library again")
  })
}

// An index that was made another way would match nothing, and wouldn't say why. So when this
// changes, raise the version in index.stet.
test "the same library still gives the same index" with scenarios {
  with_station(() => {
    expect run_command(make).exit_code == 0
    saved = read_file_bytes("index") else panic("the index was just made")
    expect (saved[7], saved.load_le32(saved.size - 4)) == (1, 1_318_255_512)
  })
}

test "the log ends with the broadcast, rounded up to a second from over 8 ms" with scenarios {
  scenarios.run(main, autostart: false, files: [("library/a.raw", "")], () => {
    expect run_command(make).exit_code == 0
    for (samples, end) in [(1, 1), (8064, 1), (8065, 2), (16_000, 2), (16_001, 3)] {
      result =
        run_command("log - --index index --rate 8000", input: List.filled(2 * samples, u8(0)))
      expect rows(result)[1..] == ["00:00:00 00:00:0{end} - unknown"]
    }
  })
}

fn spliced(parts: [studio.Tape]) -> studio.Tape {
  studio.Tape { rate: 8000, samples: parts.flat_map(part => part.samples) }
}

// Leaves out the unknown time.
fn titled(library: [(Str, studio.Tape)], played: [studio.Tape]) -> List<Text> {
  logged(library, spliced(played)).filter(row => not row.ends_with("unknown"))
}

test "an advert keeps its plays from a show that has it twice, unless the show is played"
    with scenarios {
  store = studio.speech(2, 6.0)
  show =
    spliced([studio.speech(3, 12.0), store, studio.speech(4, 14.0), store, studio.speech(5, 24.0)])
  library: List<(Str, studio.Tape)> = [("Store", store), ("Show", show)]
  scenarios.run(main, autostart: false, () => {
    expect titled(library, [store, studio.silence(14.0), store])
      == ["00:00:01 00:00:07 0:00 Store", "00:00:21 00:00:27 0:00 Store"]
    expect titled(library, [show.part(4.1, 42.0)]) == ["00:00:01 00:00:39 0:04 Show"]
  })
}

test "an advert that uses a song keeps its line just after that song" with scenarios {
  // The song ends as it begins, so the advert's music seems to go on from there.
  tune = studio.song(5, 32.0)
  reef = spliced([tune, tune.part(0.0, 8.0)])
  var promo = reef.part(10.0, 20.0)
  promo.turn_down(1.0, 7.0, 0.5)
  promo.mix_in(1.0, studio.speech(2, 7.0))
  scenarios.run(main, autostart: false, () => {
    expect titled([("Reef", reef), ("Promo", promo)], [reef, studio.silence(2.0), promo])
      == ["00:00:01 00:00:41 0:00 Reef", "00:00:43 00:00:53 0:00 Promo"]
  })
}

test "a song that's held twice is logged through a dropout and a pause" with scenarios {
  lagoon = studio.song(6, 40.0)
  library: List<(Str, studio.Tape)> = [("album/Lagoon", lagoon), ("hits/Lagoon", lagoon)]
  (opening, pause) = (lagoon.part(0.0, 12.0), studio.silence(12.0))
  scenarios.run(main, autostart: false, () => {
    expect titled(library, [opening, lagoon.part(12.4, 26.4), pause, lagoon.part(26.4, 40.0)]) == [
      "00:00:01 00:00:13 0:00 album/Lagoon",
      "00:00:13 00:00:27 0:12 album/Lagoon",
      "00:00:39 00:00:53 0:26 album/Lagoon",
    ]

    // Four seconds later is too far on to be the same play.
    expect titled(library, [lagoon.part(0.0, 20.0), pause, lagoon.part(24.0, 40.0)]).is_empty()
  })
}

test "a song that's paused isn't its edit, but an edit before the song is" with scenarios {
  (harbour, store) = (studio.song(7, 40.0), studio.speech(2, 6.0))
  library: List<(Str, studio.Tape)> = [
    ("Harbour", harbour),
    ("Harbour edit", harbour.part(0.0, 20.0)),
    ("Store", store),
  ]
  scenarios.run(main, autostart: false, () => {
    expect titled(library, [harbour.part(0.0, 16.0), store, harbour.part(16.1, 40.0)]) == [
      "00:00:01 00:00:17 0:00 Harbour",
      "00:00:17 00:00:23 0:00 Store",
      "00:00:23 00:00:47 0:16 Harbour",
    ]
    expect titled(library, [harbour.part(0.0, 20.0), store, harbour]) == [
      "00:00:01 00:00:21 0:00 Harbour edit",
      "00:00:21 00:00:27 0:00 Store",
      "00:00:27 00:01:07 0:00 Harbour",
    ]
  })
}

test "a loop that repeats too often to vote is named, though it has an opening of its own"
    with scenarios {
  bar = studio.song(1, 0.256)
  filler = spliced([studio.song(2, 2.0)] + List.filled(1100, bar))
  scenarios.run(main, autostart: false, files: [("library/Filler.raw", filler.raw())], () => {
    expect run_command(make).stderr.lines()[0]
      == "airplay: most of Filler.raw may never be recognized: it's too quiet, or repeats too often"
  })
}

// A tune over one bar that repeats exactly, and that's alone for the first 14 seconds.
fn riddim() -> studio.Tape {
  var song = spliced(List.filled(120, studio.song(4, 0.4)))
  song.mix_in(14.0, studio.song(24, 34.0))
  song
}

test "a song on a looped beat is one line, wherever in its opening it's started" with scenarios {
  song = riddim()
  library: List<(Str, studio.Tape)> = [("Riddim", song)]
  scenarios.run(main, autostart: false, () => {
    expect titled(library, [song]) == ["00:00:01 00:00:49 0:00 Riddim"]
    expect titled(library, [song.part(4.0, 48.0)]) == ["00:00:01 00:00:45 0:04 Riddim"]
    expect titled(library, [studio.silence(1.0), song.part(5.0, 48.0)])
      == ["00:00:02 00:00:45 0:05 Riddim"]
  })
}

test "a song on a looped beat is one line after an ident over its start" with scenarios {
  (song, ident) = (riddim(), studio.speech(2, 5.0))
  var played = copy song
  played.turn_down(0.0, 5.0, each(0.0, 0.25))
  played.mix_in(0.0, ident)
  scenarios.run(main, autostart: false, () => {
    expect titled([("Riddim", song), ("Ident", ident)], [played])
      == ["00:00:01 00:00:06 0:00 Ident", "00:00:06 00:00:49 0:05 Riddim"]
  })
}

test "a song on a looped beat that's started over is two plays" with scenarios {
  song = riddim()
  library: List<(Str, studio.Tape)> = [("Riddim", song)]
  (late, gap) = (song.part(4.0, 48.0), studio.silence(3.0))
  scenarios.run(main, autostart: false, () => {
    expect titled(library, [late, gap, late])
      == ["00:00:01 00:00:45 0:04 Riddim", "00:00:48 00:01:32 0:04 Riddim"]
    expect titled(library, [song.part(0.0, 24.0), gap, late])
      == ["00:00:01 00:00:25 0:00 Riddim", "00:00:28 00:01:12 0:04 Riddim"]

    // The false start is in step with the play, and has nothing but the loop.
    expect titled(library, [song.part(0.0, 9.0), gap, late])
      == ["00:00:01 00:00:10 0:00 Riddim", "00:00:13 00:00:57 0:04 Riddim"]
  })
}

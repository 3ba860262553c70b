// These tests run the real main on a simulated machine.
import server/scenarios {
  CommandResult, check_all_or_nothing, read_file_bytes, run_command, write_file,
}
import /test/studio
import ./commands { make, refusal, rows }

fn with_station(scene: fn()) {
  song = studio.song(1, 6.0).raw()
  notice = studio.speech(2, 4.0).raw()
  files: List<(Str, [u8])> = [("library/Song.raw", song), ("library/notices/Ferry.RAW", notice)]
  scenarios.run(main, autostart: false, files: files, scene)
}

// Hiss, the song, the notice, a song that isn't in the library, and the end of the first song.
fn broadcast(rate: Int) -> studio.Tape {
  var tape = studio.silence(20.0, rate)
  tape.mix_in(2.005, studio.song(1, 6.0, rate), 0.5)
  tape.mix_in(8.01, studio.speech(2, 4.0, rate))
  tape.mix_in(12.0, studio.song(3, 4.0, rate))
  tape.mix_in(16.0, studio.song(1, 6.0, rate).part(2.5, 6.0))
  tape.add_hiss(200.0, 4)
  tape
}

test "a library is indexed, with a word about what can't be used" with scenarios {
  with_station(() => {
    expect run_command(make) == CommandResult { stderr: "airplay: indexed 2 recordings\n" }

    write_file("library/cover.jpg", "")
    write_file("library/odd.raw", "abc")
    expect run_command(make).stderr.lines() == [
      "airplay: odd.raw ends in the middle of a sample: it's cut short, or in another format",
      "airplay: odd.raw may never be recognized: it's too short, too quiet or too like the others",
      "airplay: skipped 1 file without .raw",
      "airplay: indexed 3 recordings",
    ]
  })
}

// An index that was made another way would match nothing, and wouldn't say why. So when this
// changes, raise the version in index.stet.
test "the same library still gives the same index" with scenarios {
  with_station(() => {
    expect run_command(make).exit_code == 0
    saved = read_file_bytes("index") else panic("the index was just made")
    expect (saved[7], saved.load_le32(saved.size - 4)) == (1, 1_318_255_512)
  })
}

test "an index never replaces a recording" with scenarios {
  with_station(() => {
    before = read_file_bytes("library/Song.raw")
    expect run_command("index library --out library/Song.raw --rate 8000")
      == refusal("library/Song.raw isn't an index, so it won't be replaced")
    expect read_file_bytes("library/Song.raw") == before
  })
}

test "a report that begins with the program's name isn't taken for an index" with scenarios {
  report = "AIRPLAY REPORT, January\nLagoon was played 12 times.\n"
  scenarios.run(main, autostart: false, files: [("library/a.raw", ""), ("report", report)], () => {
    expect run_command("index library --out report --rate 8000")
      == refusal("report isn't an index, so it won't be replaced")
    expect run_command("log - --index report --rate 8000") == refusal("report isn't an index")
    expect read_file_bytes("report") == report.bytes
  })
}

test "a library that's missing or has no recordings is refused" with scenarios {
  scenarios.run(main, autostart: false, files: [("music/a.mp3", "")], () => {
    expect run_command(make) == refusal("\"library\": no such file or folder")
    expect run_command("index music --out index --rate 8000") == refusal("music has no .raw files")
    expect read_file_bytes("index") is none
  })
}

test "a format that's missing or out of range is refused" with scenarios {
  scenarios.run(main, autostart: false, () => {
    options = each("", "--rate 7999", "--rate 192001", "--rate 8000 --channels 0")
    expect run_command("index library --out index {options}").exit_code == 2
  })
}

test "whatever fails, the index is the old one or the new one" with scenarios {
  scenarios.run(main, autostart: false, files: [("library/a.raw", "")], () => {
    expect run_command(make).exit_code == 0
    write_file("library/b.raw", "")
    check_all_or_nothing(make)
  })
}

test "two runs may save the same index at once" with scenarios {
  scenarios.run(main, autostart: false, files: [("library/a.raw", ""), ("other/b.raw", "")], () => {
    scenarios.check_concurrent(make, "index other --out index --rate 8000")
  })
}

test "a broadcast is logged, from a file or a pipe, and at another rate" with scenarios {
  expected: List<Text> = [
    "start end from title",
    "06:00:00 06:00:02 - unknown",
    "06:00:02 06:00:08 0:00 Song",
    "06:00:08 06:00:12 0:00 notices/Ferry",
    "06:00:12 06:00:16 - unknown",
    "06:00:16 06:00:20 0:02 Song",
  ]
  with_station(() => {
    expect run_command(make).exit_code == 0
    write_file("day.raw", broadcast(8000).raw())
    expect rows(run_command("log day.raw --index index --rate 8000 --start 06:00:00")) == expected

    piped = "log - --index index --rate 11025 --channels 2 --start 06:00:00"
    expect rows(run_command(piped, input: broadcast(11_025).raw(2))) == expected
  })
}

test "a log's clock goes on past midnight" with scenarios {
  with_station(() => {
    expect run_command(make).exit_code == 0
    log = run_command("log library/Song.raw --index index --rate 8000 --start 23:59:55")
    expect rows(log)[1..] == ["23:59:55 24:00:01 0:00 Song"]
  })
}

test "half of a stereo sample at the end gets a warning, and changes no line" with scenarios {
  with_station(() => {
    expect run_command(make).exit_code == 0
    (log, sound) = ("log - --index index --rate 8000 --channels 2", broadcast(8000).raw(2))
    whole = run_command(log, input: sound)
    expect rows(whole).size == 6
    expect run_command(log, input: sound + [0, 0]) == CommandResult {
      stdout: whole.stdout,
      stderr: "airplay: standard input ends in the middle of a sample: it's cut short, or in another format\n",
    }
  })
}

test "--min-matches sets how many are enough" with scenarios {
  with_station(() => {
    expect run_command(make).exit_code == 0
    log = "log library/Song.raw --index index --rate 8000 --min-matches"
    expect rows(run_command("{log} 1"))[1..] == ["00:00:00 00:00:06 0:00 Song"]
    expect rows(run_command("{log} 1000"))[1..] == ["00:00:00 00:00:06 - unknown"]
    expect run_command("{log} 0").exit_code == 2
  })
}

test "no log is printed from a bad index or a missing broadcast" with scenarios {
  scenarios.run(main, autostart: false, files: [("library/a.raw", "")], () => {
    expect run_command(make).exit_code == 0
    log = "log - --rate 8000 --index"
    expect run_command("{log} index")
      == CommandResult { stdout: "start\tend\tfrom\tmatches\ttitle\n" }
    expect run_command("log x --rate 8000 --index index")
      == refusal("\"x\": no such file or folder")
    expect run_command("{log} library/a.raw") == refusal("library/a.raw isn't an index")

    saved = read_file_bytes("index") else panic("the index was just made")
    write_file("index", saved[..saved.size - 1])
    expect run_command("{log} index") == refusal("index is damaged, so index the library again")
  })
}

test "the log ends with the broadcast, rounded up to a second from over 8 ms" with scenarios {
  scenarios.run(main, autostart: false, files: [("library/a.raw", "")], () => {
    expect run_command(make).exit_code == 0
    for (samples, end) in [(1, 1), (8064, 1), (8065, 2), (16_000, 2), (16_001, 3)] {
      result =
        run_command("log - --index index --rate 8000", input: List.filled(2 * samples, u8(0)))
      expect rows(result)[1..] == ["00:00:00 00:00:0{end} - unknown"]
    }
  })
}

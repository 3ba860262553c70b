// These tests run the real main on a simulated machine.
import server/scenarios {
  CommandResult, check_all_or_nothing, read_file_bytes, run_command, write_file,
}
import /test/studio

const make = "index library --out index --rate 8000"

fn with_station(scene: fn()) {
  song = studio.song(1, 6.0).raw()
  notice = studio.speech(2, 4.0).raw()
  files: List<(Str, [u8])> = [("library/Song.raw", song), ("library/notices/Ferry.RAW", notice)]
  scenarios.run(main, autostart: false, files: files, scene)
}

fn refusal(message: Str) -> CommandResult {
  CommandResult { exit_code: 1, stderr: "airplay: {message}\n" }
}

test "a library is indexed, with a word about what can't be used" with scenarios {
  with_station(() => {
    expect run_command(make) == CommandResult { stderr: "airplay: indexed 2 recordings\n" }

    write_file("library/cover.jpg", "")
    write_file("library/odd.raw", "abc")
    expect run_command(make).stderr.lines() == [
      "airplay: odd.raw ends in the middle of a sample: it's cut short, or in another format",
      "airplay: odd.raw may never be recognized: it's too short, too quiet or too like the others",
      "airplay: skipped 1 file without .raw",
      "airplay: indexed 3 recordings",
    ]
  })
}

test "an index never replaces a recording" with scenarios {
  with_station(() => {
    before = read_file_bytes("library/Song.raw")
    expect run_command("index library --out library/Song.raw --rate 8000")
      == refusal("library/Song.raw isn't an index, so it won't be replaced")
    expect read_file_bytes("library/Song.raw") == before
  })
}

test "a library that's missing or has no recordings is refused" with scenarios {
  scenarios.run(main, autostart: false, files: [("music/a.mp3", "")], () => {
    expect run_command(make) == refusal("\"library\": no such file or folder")
    expect run_command("index music --out index --rate 8000") == refusal("music has no .raw files")
    expect read_file_bytes("index") is none
  })
}

test "a format that's missing or out of range is refused" with scenarios {
  scenarios.run(main, autostart: false, () => {
    options = each("", "--rate 7999", "--rate 192001", "--rate 8000 --channels 0")
    expect run_command("index library --out index {options}").exit_code == 2
  })
}

test "whatever fails, the index is the old one or the new one" with scenarios {
  scenarios.run(main, autostart: false, files: [("library/a.raw", "")], () => {
    expect run_command(make).exit_code == 0
    write_file("library/b.raw", "")
    check_all_or_nothing(make)
  })
}

test "two runs may save the same index at once" with scenarios {
  scenarios.run(main, autostart: false, files: [("library/a.raw", ""), ("other/b.raw", "")], () => {
    scenarios.check_concurrent(make, "index other --out index --rate 8000")
  })
}

// These tests run the real main on a simulated machine.
import random
import server/scenarios { CommandResult, read_file_bytes, run_command, write_file }
import ./commands { make, refusal }
import ./logbook { clock_text, header }
import ./main

// Each file's name, and its length in milliseconds.
const usual: List<(Text, Size)> = [
  ("Lagoon.raw", 40_000),
  ("Reef.raw", 12_000),
  ("ads/Bank.raw", 10_000),
  ("ads/Store.raw", 10_000),
  ("unknown.raw", 5000),
]

// Only the recordings' lengths matter, so they're silent.
fn with_library(recordings: [(Text, Size)], scene: fn()) {
  scenarios.run(main.main, autostart: false, () => {
    for (name, ms) in recordings { write_file("library/{name}", List.filled(16 * ms, u8(0))) }
    expect run_command(make).exit_code == 0
    scene()
  })
}

// Has the logs of four days, for the tests of `--hours`.
fn with_week(scene: fn()) {
  with_library([("Lagoon.raw", 40_000), ("Reef.raw", 20_000), ("ads/Store.raw", 10_000)], () => {
    save_week()
    scene()
  })
}

fn save_log(name: Str, lines: Str) { write_file("./{name}", "{header}{lines}\n") }

// Leaves off the last line's ending.
fn printed(command: Str, input: Str = "") -> Text {
  result = run_command(command, input: input)
  expect result.exit_code == 0 and result.stderr == ""
  copy result.stdout.strip_suffix("\n") else panic("the last line has no ending")
}

fn save_week() {
  save_log(
    "mon.tsv",
    """
      05:58:00\t05:59:20\t-\t-\tunknown
      05:59:20\t06:00:00\t0:00\t400\tLagoon
      06:00:00\t06:00:10\t0:00\t90\tads/Store
      06:00:10\t07:30:00\t-\t-\tunknown
      07:30:00\t07:30:25\t0:00\t250\tLagoon
      07:30:25\t08:59:50\t-\t-\tunknown
      08:59:50\t09:00:00\t0:00\t88\tads/Store
      09:00:00\t09:00:10\t0:00\t91\tads/Store
      09:00:10\t09:00:30\t0:00\t200\tReef
      09:00:30\t09:02:00\t-\t-\tGuest choir
      """,
  )
  save_log(
    "tue.tsv",
    """
      06:30:00\t06:30:10\t0:00\t90\tads/Store
      06:30:10\t23:00:00\t-\t-\tunknown
      23:00:00\t23:00:20\t0:00\t200\tReef
      23:00:20\t25:30:00\t-\t-\tunknown
      25:30:00\t25:35:00\t-\t-\tGuest choir
      25:35:00\t30:15:00\t-\t-\tunknown
      30:15:00\t30:15:10\t0:00\t85\tads/Store
      30:15:10\t30:30:00\t-\t-\tunknown
      """,
  )
  save_log(
    "fri.tsv",
    """
      21:00:00\t21:00:20\t0:00\t190\tReef
      21:00:20\t23:59:35\t-\t-\tunknown
      23:59:35\t23:59:50\t0:00\t150\tLagoon
      23:59:50\t24:00:00\t0:00\t90\tads/Store
      """,
  )
  save_log(
    "sat.tsv",
    """
      00:00:00\t00:00:25\t0:15\t250\tLagoon
      00:00:25\t02:00:00\t-\t-\tunknown
      02:00:00\t02:00:20\t0:00\t200\tReef
      """,
  )
}

// Returns the lines of a log of `seconds`, in which many a line continues a play.
fn random_log(seed: Int, seconds: Size) -> List<Text> {
  var rng = random.new(seed), lines = List<Text>(), start = 0
  while start < seconds {
    end = min(start + 1 + rng.below(8), seconds)
    title = ["Reef", "ads/Bank", "unknown", "total"][rng.below(4)]
    heard = if rng.chance(0.2) { "-\t-" } else { "0:0{rng.below(10)}\t16" }
    lines.push("{clock_text(start)}\t{clock_text(end)}\t{heard}\t{title}\n")
    start = end
  }

  lines
}

// Returns the airtime and the title of each row of a table.
fn airtimes(table: Str, column: Size) -> List<(Int, Text)> {
  table.lines()[1..].map(row => {
    cells = row.split('\t').list()
    parts = cells[column].split(':').map(part => part.to_int() else panic("not a time"))
    (3600 * parts[0] + 60 * parts[1] + parts[2], copy cells[cells.size - 1])
  })
}

// Returns each title's `plays` or `whole`, in the order of their names.
fn counts(table: Str, column: Size) -> List<Int> {
  rows = table.lines().map(row => row.split('\t').list())
  rows[1..rows.size - 2].sorted_by(cells => cells[4]).map(cells => {
    if cells[column] == "-" { 0 } else { cells[column].to_int() else panic("not a count") }
  })
}

test "each title has a line, with the most airtime first" with scenarios {
  with_library(usual, () => {
    save_log(
      "mon.tsv",
      """
        06:00:00\t06:00:05\t-\t-\tunknown
        06:00:05\t06:00:17\t0:00\t105\tLagoon
        06:00:17\t06:00:27\t0:00\t89\tads/Bank
        06:00:27\t06:00:45\t0:22\t153\tLagoon
        06:00:45\t06:00:55\t0:00\t89\tads/Bank
        06:00:55\t06:01:05\t0:00\t89\tads/Bank
        06:01:05\t06:01:45\t0:00\t329\tLagoon
        06:01:45\t31:01:45\t-\t-\tunknown
        31:01:45\t31:01:57\t0:00\t105\tReef
        31:01:57\t31:02:02\t0:00\t49\tunknown
        31:02:02\t31:02:14\t0:00\t105\tReef
        31:02:14\t31:02:20\t0:00\t57\tReef
        31:02:20\t31:02:23\t-\t-\tunknown
        """,
    )
    expect printed("report mon.tsv --index index") == """
      plays\twhole\tairtime\tlength\ttitle
      2\t1\t00:01:10\t00:00:40\tLagoon
      3\t2\t00:00:30\t00:00:12\tReef
      3\t3\t00:00:30\t00:00:10\tads/Bank
      1\t1\t00:00:05\t00:00:05\tunknown
      0\t0\t00:00:00\t00:00:10\tads/Store
      -\t-\t25:00:08\t-\tunknown
      -\t-\t25:02:23\t-\ttotal
      """
  })
}

test "lines that are filled in by hand count, and so do titles that aren't in the index"
    with scenarios {
  with_library(usual, () => {
    log = """
      start\tend\tfrom\tmatches\ttitle
      12:00:00\t12:00:10\t0:00\t89\tLagoon
      12:00:10\t12:00:20\t-\t-\tLagoon
      12:00:20\t12:00:40\t0:20\t169\tLagoon
      12:00:40\t12:02:20\t-\t-\tGuest choir
      12:02:20\t12:04:00\t-\t-\tGuest choir
      12:04:00\t12:04:20\t0:00\t169\tads/Old
      12:04:20\t12:04:24\t-\t-\tunknown
      12:04:24\t12:04:30\t0:24\t57\tads/Old
      12:04:30\t12:04:40\t-\t-\tads/Bank
      """
    expect printed("report - --index index", log.replace("\n", "\r\n")) == """
      plays\twhole\tairtime\tlength\ttitle
      2\t-\t00:03:20\t-\tGuest choir
      3\t0\t00:00:40\t00:00:40\tLagoon
      1\t-\t00:00:26\t-\tads/Old
      1\t1\t00:00:10\t00:00:10\tads/Bank
      0\t0\t00:00:00\t00:00:12\tReef
      0\t0\t00:00:00\t00:00:10\tads/Store
      0\t0\t00:00:00\t00:00:05\tunknown
      -\t-\t00:00:04\t-\tunknown
      -\t-\t00:04:40\t-\ttotal
      """
  })
}

test "titles are compared as they're logged, and lengths are rounded" with scenarios {
  with_library(
    [(".raw", 1000), ("a\tb.raw", 3488), ("total.RAW", 9504), ("total.raw", 4000)],
    () => {
      save_log(
        "mon.tsv",
        """
          00:00:00\t00:00:03\t0:00\t16\ta\u{fffd}b
          00:00:03\t00:00:07\t0:00\t16\ttotal
          00:00:07\t00:00:08\t0:00\t16\t
          """,
      )
      expect printed("report mon.tsv --index index") == """
        plays\twhole\tairtime\tlength\ttitle
        1\t0\t00:00:04\t00:00:10\ttotal
        1\t1\t00:00:03\t00:00:03\ta\u{fffd}b
        1\t1\t00:00:01\t00:00:01\t
        -\t-\t00:00:00\t-\tunknown
        -\t-\t00:00:08\t-\ttotal
        """
    },
  )
}

test "no report is printed from a bad log or index" with scenarios {
  with_library(usual, () => {
    save_log("good.tsv", "06:00:00\t06:00:12\t0:00\t105\tReef")
    save_log(
      "overlap.tsv",
      """
        06:00:00\t06:00:40\t0:00\t329\tLagoon
        06:00:39\t06:00:49\t0:00\t89\tads/Bank
        06:00:50\t06:00:55\t-\t-\tunknown
        """,
    )
    expect run_command("report good.tsv overlap.tsv missing.tsv --index index")
      == refusal("overlap.tsv:3: this line doesn't start where the line above ended")
    expect run_command("report good.tsv - --index index")
      == refusal("-:1: this isn't a log's header")
    expect run_command("report good.tsv missing.tsv --index index")
      == refusal("\"missing.tsv\": no such file or folder")
    expect run_command("report good.tsv --index good.tsv") == refusal("good.tsv isn't an index")

    whole = read_file_bytes("index") else panic("the index was just made")
    write_file("index", whole[..whole.size - 1])
    expect run_command("report good.tsv --index index")
      == refusal("index is damaged, so index the library again")
  })
}

test "no log, or the same name twice, is a mistake in the command line" with scenarios {
  scenarios.run(main.main, autostart: false, () => {
    result = run_command("report {each("", "good.tsv mon.tsv good.tsv", "- -")} --index index")
    expect result.exit_code == 2 and result.stdout == ""
  })
}

test "one log under two spellings is a mistake in the command line" with scenarios {
  with_library(usual, () => {
    save_log("mon.tsv", "00:00:00\t00:00:10\t0:00\t55\tads/Store")
    expect run_command("report mon.tsv ./mon.tsv --index index") == CommandResult {
      exit_code: 2,
      stderr: "airplay: ./mon.tsv is the same log as mon.tsv, so it would count twice\n",
    }
  })
}

test "--each lists the plays, which may cross from one log to the next" with scenarios {
  with_library(usual, () => {
    save_log(
      "tue.tsv",
      """
        23:58:00\t23:59:00\t-\t-\tunknown
        23:59:00\t23:59:15\t0:00\t129\tLagoon
        23:59:15\t23:59:25\t0:00\t89\tads/Store
        23:59:25\t23:59:50\t0:15\t209\tLagoon
        23:59:50\t23:59:54\t-\t-\tunknown
        23:59:54\t24:00:00\t0:00\t57\tReef
        """,
    )
    write_file("empty.tsv", header)
    save_log(
      "wed.tsv",
      """
        00:00:00\t00:00:06\t0:06\t57\tReef
        00:00:06\t00:00:13\t0:00\t65\tads/Bank
        00:00:13\t00:00:21\t0:00\t73\tads/Store
        00:00:21\t00:00:57\t0:00\t297\tLagoon
        00:00:57\t00:01:32\t0:00\t289\tLagoon
        """,
    )
    expect printed("report tue.tsv empty.tsv wed.tsv --index index --each") == """
      log\tstart\tend\tairtime\twhole\ttitle
      tue.tsv\t23:59:00\t23:59:50\t00:00:40\tyes\tLagoon
      tue.tsv\t23:59:15\t23:59:25\t00:00:10\tyes\tads/Store
      tue.tsv\t23:59:54\t00:00:06\t00:00:12\tyes\tReef
      wed.tsv\t00:00:06\t00:00:13\t00:00:07\tno\tads/Bank
      wed.tsv\t00:00:13\t00:00:21\t00:00:08\tyes\tads/Store
      wed.tsv\t00:00:21\t00:00:57\t00:00:36\tyes\tLagoon
      wed.tsv\t00:00:57\t00:01:32\t00:00:35\tno\tLagoon
      """
  })
}

test "--each shows where a line just continues a play, and where it just doesn't" with scenarios {
  with_library(usual, () => {
    save_log(
      "edges.tsv",
      """
        00:00:00\t00:00:10\t0:00\t89\tLagoon
        00:00:10\t00:00:20\t-\t-\tunknown
        00:00:20\t00:00:25\t0:22\t49\tLagoon
        00:00:25\t00:00:30\t-\t-\tunknown
        00:00:30\t00:00:35\t0:29\t49\tLagoon
        00:00:35\t00:00:45\t0:00\t89\tLagoon
        00:00:45\t00:00:55\t-\t-\tunknown
        00:00:55\t00:01:00\t0:23\t49\tLagoon
        00:01:00\t00:01:10\t0:00\t89\tLagoon
        00:01:10\t00:11:10\t-\t-\tunknown
        00:11:10\t00:11:20\t0:08\t89\tLagoon
        00:11:20\t00:21:21\t-\t-\tunknown
        00:21:21\t00:21:31\t0:18\t89\tLagoon
        00:21:31\t00:21:34\t0:00\t33\tReef
        00:21:34\t00:21:37\t0:02\t33\tReef
        00:21:37\t00:21:43\t0:03\t57\tReef
        """,
    )
    expect printed("report edges.tsv --index index --each") == """
      log\tstart\tend\tairtime\twhole\ttitle
      edges.tsv\t00:00:00\t00:00:35\t00:00:20\tno\tLagoon
      edges.tsv\t00:00:35\t00:00:45\t00:00:10\tno\tLagoon
      edges.tsv\t00:00:55\t00:01:00\t00:00:05\tno\tLagoon
      edges.tsv\t00:01:00\t00:11:20\t00:00:20\tno\tLagoon
      edges.tsv\t00:21:21\t00:21:31\t00:00:10\tno\tLagoon
      edges.tsv\t00:21:31\t00:21:34\t00:00:03\tno\tReef
      edges.tsv\t00:21:34\t00:21:43\t00:00:09\tno\tReef
      """
  })
}

test "--each names a log as it's given, but not so as to add a column" with scenarios {
  with_library(usual, () => {
    save_log("a\tb", "06:00:00\t06:00:12\t-\t-\tReef")
    choir = "{header}06:00:00\t06:01:00\t-\t-\tGuest choir\n"
    expect printed("report - './a\tb' --index index --each", choir) == """
      log\tstart\tend\tairtime\twhole\ttitle
      -\t06:00:00\t06:01:00\t00:01:00\t-\tGuest choir
      ./a\u{fffd}b\t06:00:00\t06:00:12\t00:00:12\tyes\tReef
      """
  })
}

test "the printed times add up, and a cut between any lines changes no figure" (seed: Int)
    with scenarios {
  lines = random_log(seed, 100)
  with_library([("Reef.raw", 6000)], () => {
    log = header + lines.join("")
    whole = printed("report - --index index", log)
    rows = airtimes(whole, 2)
    expect rows[rows.size - 1] == (100, "total")
    expect rows[..rows.size - 1].sum(row => row.0) == 100

    plays = airtimes(printed("report - --index index --each", log), 3)
    for (airtime, title) in rows[..rows.size - 2] {
      expect plays.filter(play => play.1 == title).sum(play => play.0) == airtime
    }

    for cut in 0..=lines.size {
      write_file("first.tsv", header + lines[..cut].join(""))
      expect printed("report first.tsv - --index index", header + lines[cut..].join("")) == whole
    }
  })
}

test "--hours runs from the first time up to the second, and every title keeps its line"
    with scenarios {
  with_week(() => {
    expect printed("report mon.tsv --index index --hours 06:00-09:00") == """
      plays\twhole\tairtime\tlength\ttitle
      1\t0\t00:00:25\t00:00:40\tLagoon
      2\t2\t00:00:20\t00:00:10\tads/Store
      0\t-\t00:00:00\t-\tGuest choir
      0\t0\t00:00:00\t00:00:20\tReef
      -\t-\t02:59:15\t-\tunknown
      -\t-\t03:00:00\t-\ttotal
      """
    expect printed("report mon.tsv tue.tsv --index index --hours 18:00-24:00") == """
      plays\twhole\tairtime\tlength\ttitle
      1\t1\t00:00:20\t00:00:20\tReef
      0\t-\t00:00:00\t-\tGuest choir
      0\t0\t00:00:00\t00:00:40\tLagoon
      0\t0\t00:00:00\t00:00:10\tads/Store
      -\t-\t05:59:40\t-\tunknown
      -\t-\t06:00:00\t-\ttotal
      """
  })
}

test "--hours goes by each log's own clock, which goes on past 23" with scenarios {
  with_week(() => {
    expect printed("report mon.tsv tue.tsv --index index --hours 06:00-09:00 --each") == """
      log\tstart\tend\tairtime\twhole\ttitle
      mon.tsv\t06:00:00\t06:00:10\t00:00:10\tyes\tads/Store
      mon.tsv\t07:30:00\t07:30:25\t00:00:25\tno\tLagoon
      mon.tsv\t08:59:50\t09:00:00\t00:00:10\tyes\tads/Store
      tue.tsv\t06:30:00\t06:30:10\t00:00:10\tyes\tads/Store
      tue.tsv\t30:15:00\t30:15:10\t00:00:10\tyes\tads/Store
      """
  })
}

test "--hours may run through midnight" with scenarios {
  with_week(() => {
    expect printed("report tue.tsv fri.tsv sat.tsv --index index --hours 22:00-02:00") == """
      plays\twhole\tairtime\tlength\ttitle
      1\t-\t00:05:00\t-\tGuest choir
      1\t1\t00:00:40\t00:00:40\tLagoon
      1\t1\t00:00:20\t00:00:20\tReef
      1\t1\t00:00:10\t00:00:10\tads/Store
      -\t-\t07:53:50\t-\tunknown
      -\t-\t08:00:00\t-\ttotal
      """
  })
}

test "hours that no log reaches aren't an error" with scenarios {
  with_week(() => {
    expect printed("report sat.tsv --index index --hours 12:00-13:30") == """
      plays\twhole\tairtime\tlength\ttitle
      0\t0\t00:00:00\t00:00:40\tLagoon
      0\t0\t00:00:00\t00:00:20\tReef
      0\t0\t00:00:00\t00:00:10\tads/Store
      -\t-\t00:00:00\t-\tunknown
      -\t-\t00:00:00\t-\ttotal
      """
  })
}

test "hours in another form, or the same time twice, are a mistake in the command line"
    with scenarios {
  with_week(() => {
    result =
      run_command("report mon.tsv --index index --hours {each("06:00-06:00", "6-9", "''", "")}")
    expect result.exit_code == 2 and result.stdout == ""
  })
}

test "a bad line is refused even if it's outside the hours" with scenarios {
  with_week(() => {
    save_log(
      "wed.tsv",
      """
        06:00:00\t06:00:10\t0:00\t90\tads/Store
        06:00:10\t12:00:00\t-\t-\tunknown
        12:00:05\t12:00:25\t0:00\t200\tReef
        """,
    )
    expect run_command("report wed.tsv --index index --hours 06:00-09:00")
      == refusal("wed.tsv:4: this line doesn't start where the line above ended")
  })
}

test "a play that crosses an edge of the hours is counted where it begins, and is still whole"
    with scenarios {
  with_week(() => {
    command = "report fri.tsv sat.tsv --index index --hours"
    expect printed("{command} 22:00-24:00") == """
      plays\twhole\tairtime\tlength\ttitle
      1\t1\t00:00:15\t00:00:40\tLagoon
      1\t1\t00:00:10\t00:00:10\tads/Store
      0\t0\t00:00:00\t00:00:20\tReef
      -\t-\t01:59:35\t-\tunknown
      -\t-\t02:00:00\t-\ttotal
      """
    expect printed("{command} 00:00-02:00") == """
      plays\twhole\tairtime\tlength\ttitle
      0\t0\t00:00:25\t00:00:40\tLagoon
      0\t0\t00:00:00\t00:00:20\tReef
      0\t0\t00:00:00\t00:00:10\tads/Store
      -\t-\t01:59:35\t-\tunknown
      -\t-\t02:00:00\t-\ttotal
      """
    expect printed("{command} 00:00-02:00 --each") == """
      log\tstart\tend\tairtime\twhole\ttitle
      fri.tsv\t23:59:35\t00:00:25\t00:00:25\tyes\tLagoon
      """
  })
}

test "a play that runs into the hours from another log is listed under that log" with scenarios {
  with_library([("Reef.raw", 12_000), ("notices/Ferry.RAW", 5000)], () => {
    save_log(
      "fri.tsv",
      """
        23:59:00\t23:59:55\t-\t-\tunknown
        23:59:55\t24:00:00\t0:00\t49\tReef
        """,
    )
    save_log(
      "sat.tsv",
      """
        00:00:00\t00:00:07\t0:05\t65\tReef
        00:00:07\t00:00:12\t0:00\t48\tnotices/Ferry
        00:00:12\t00:01:00\t-\t-\tunknown
        """,
    )
    expect printed("report fri.tsv sat.tsv --index index --each --hours 00:00-06:00") == """
      log\tstart\tend\tairtime\twhole\ttitle
      fri.tsv\t23:59:55\t00:00:07\t00:00:07\tyes\tReef
      sat.tsv\t00:00:07\t00:00:12\t00:00:05\tyes\tnotices/Ferry
      """
  })
}

test "a play that's paused for all of the hours is left out" with scenarios {
  with_week(() => {
    save_log(
      "sun.tsv",
      """
        05:59:40\t06:00:00\t0:00\t200\tLagoon
        06:00:00\t06:05:00\t-\t-\tNews
        06:05:00\t06:05:20\t0:20\t200\tLagoon
        """,
    )
    expect printed("report sun.tsv --index index --each --hours 06:00-06:05") == """
      log\tstart\tend\tairtime\twhole\ttitle
      sun.tsv\t06:00:00\t06:05:00\t00:05:00\t-\tNews
      """
    expect printed("report sun.tsv --index index --each --hours 06:05-06:00") == """
      log\tstart\tend\tairtime\twhole\ttitle
      sun.tsv\t05:59:40\t06:05:20\t00:00:40\tyes\tLagoon
      """
  })
}

test "some hours and the rest of the day each add up, and count each play once" (seed: Int)
    with scenarios {
  lines = random_log(seed, 150)
  log = header + lines.join("")
  with_library([("Reef.raw", 6000)], () => {
    cut = seed.floor_mod(lines.size + 1)
    write_file("first.tsv", header + lines[..cut].join(""))
    var tables = List<Text>()
    for (hours, total) in [("00:01-00:02", 60), ("00:02-00:01", 90), ("00:00-24:00", 150)] {
      options = "--index index --hours {hours}"
      table = printed("report - {options}", log)
      rows = airtimes(table, 2)
      expect rows[rows.size - 1] == (total, "total")
      expect rows[..rows.size - 1].sum(row => row.0) == total

      plays = airtimes(printed("report - {options} --each", log), 3)
      for (airtime, title) in rows[..rows.size - 2] {
        expect plays.filter(play => play.1 == title).sum(play => play.0) == airtime
      }

      expect printed("report first.tsv - {options}", header + lines[cut..].join("")) == table
      tables.push(table)
    }

    expect tables[2] == printed("report - --index index", log)
    for column in [0, 1] {
      (some_hours, rest) = (counts(tables[0], column), counts(tables[1], column))
      for i, count in counts(tables[2], column) { expect some_hours[i] + rest[i] == count }
    }
  })
}

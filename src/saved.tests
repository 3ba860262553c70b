import system { FakeDisk }
import ./logbook { Sighting, Stretch, header }

with Fs, Disk, FileInfo, FileControl = FakeDisk.new()

// The logs are called 0, 1 and so on.
fn logs_of(texts: [Text], has_untitled: Bool = false) -> Logs {
  var logs = Logs(has_untitled)
  for number, text in texts {
    io.save("log", text)
    logs.read("{number}", io.reader("log"))
  }

  logs
}

test "a line is a recording that was heard, unknown time, or filled in by hand" {
  ending = each("\n", "\r\n")
  rows = [
    header.trim_end(),
    "23:59:50\t24:00:00\t61:02\t89\tTālofa ",
    "24:00:00\t100:00:00\t-\t-\tunknown",
    "100:00:00\t100:00:05\t0:00\t49\tunknown",
    "100:00:05\t100:01:00\t-\t-\tGuest choir",
  ]
  logs = logs_of([each("", "\u{feff}") + rows.join(ending) + each("", ending)])
  expect logs.lines == [
    Line { start: 86_390, end: 86_400, from: 3662, title: "Tālofa " },
    Line { start: 86_400, end: 360_000, from: none, title: none },
    Line { start: 360_000, end: 360_005, from: 0, title: "unknown" },
    Line { start: 360_005, end: 360_060, from: none, title: "Guest choir" },
  ]
  expect logs.seconds == 273_670
}

test "whatever `log` prints is read back" (title: Text, clock: u32, seconds: u16, matches: u16) {
  end = Int(seconds) + 1
  heard = Sighting { recording: 0, offset: -125 * Int(seconds), matches }
  log = [Stretch { start: 0, end, heard }, Stretch { start: end, end: end + 1, heard: none }]
  expect logs_of([logbook.text(log, [title], clock)], has_untitled: title == "").lines == [
    Line {
      start: clock,
      end: clock + end,
      from: 2 * Int(seconds),
      title: printf.replace_control_chars(title),
    },
    Line { start: clock + end, end: clock + end + 1, from: none, title: none },
  ]
}

test "logs are laid end to end whatever their clocks say, and a header alone is a log" {
  day = "{header}06:00:00\t06:00:10\t-\t-\tunknown\n06:00:10\t06:00:12\t0:00\t16\tReef\n"
  logs = logs_of([header, day, header.trim_end(), day, header])
  expect logs.seconds == 24
  expect List.filled_by(logs.lines.size, at => logs.name_at(at)) == ["1", "1", "3", "3"]
}

test "a log that lacks the header is refused at its first line" {
  text =
    each("", "\n{header}", "start\tend\n", "06:00:00\t06:00:10\t-\t-\tReef\n", "?".repeat(9999))
  expect logs_of([header, text]) fails BadLine { number: 1, problem: :no_header }
}

test "a line that isn't in the log's form is refused" {
  row = each(
    "",
    header.trim_end(),
    "06:00:10\t06:00:20\t0:00\t16",
    "06:00:10\t06:00:20\t0:00\t16\tReef\t",
    "6:00:10\t06:00:20\t0:00\t16\tReef",
    "06:00:10\t06:00:60\t0:00\t16\tReef",
    "06:00:10\t06:60:00\t0:00\t16\tReef",
    "06:00:10\t06:1:00\t0:00\t16\tReef",
    "06:00:10\t07:00\t0:00\t16\tReef",
    "06:00:10\t+7:00:00\t0:00\t16\tReef",
    "06:00:10\t9223372036854775807:00:00\t0:00\t16\tReef",
    "06:00:10\t06:00:20\t0:60\t16\tReef",
    "06:00:10\t06:00:20\t0:00:00\t16\tReef",
    "06:00:10\t06:00:20\t12\t16\tReef",
    "06:00:10\t06:00:20\t0:00\t-16\tReef",
    "06:00:10\t06:00:20\t0:00\t-\tReef",
    "06:00:10\t06:00:20\t-\t16\tReef",
    "06:00:10\t06:00:20\t0:00\t16\t",
    "06:00:10\t06:00:20\t-\t-\t",
    "06:00:10\t06:00:20\t-\t-\tRe\ref",
  )
  expect logs_of(["{header}06:00:00\t06:00:10\t-\t-\tunknown\n{row}\nworse\n"]) fails BadLine {
    number: 3,
    problem: :not_in_form,
  }
}

expect parse_line(concat(["06:00:00\t06:00:10\t-\t-\tCaf", [0xe9]])) fails :not_in_form

test "a line has to start where the one above ended, and to end after that" {
  (times, problem) = each(
    ("06:00:09\t06:00:20", Problem.out_of_step),
    ("06:00:11\t06:00:20", Problem.out_of_step),
    ("06:00:10\t06:00:10", Problem.no_seconds),
    ("06:00:10\t06:00:09", Problem.no_seconds),
  )
  good = "{header}06:00:00\t06:00:10\t-\t-\tunknown\n"
  _ = logs_of([good, "{good}{times}\t-\t-\tReef\n"]) catch BadLine(bad) {
    expect bad == BadLine { number: 3, problem }
    return
  }

  expect false
}

test "a total that's too long to hold is refused" {
  ages = "{header}00:00:00\t20000000000000:00:00\t-\t-\tunknown\n"
  expect logs_of([ages]).seconds == 72_000_000_000_000_000
  expect logs_of([ages, ages]) fails BadLine { number: 2, problem: :too_long }
}

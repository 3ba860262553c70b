// Reads logs that were saved, and lays them end to end.
import io
import printf
import ./hours { Hours }
import ./logbook

// `start` and `end` are by its own log's clock. Unknown time has no title, and a line that was
// filled in by hand has no `from`.
pub data Line { start: Size, end: Size, from: Size?, title: Text? } where start < end

pub fn Line.seconds(self) -> Size { @end - @start }

pub fn Line.seconds_in(self, hours: Hours) -> Size { hours.seconds_in(@start, @end) }

pub table Problem | message: Str {
  no_header       | "this isn't a log's header"
  not_in_form     | "this line isn't in the log's form"
  no_seconds      | "this line doesn't end after it starts"
  out_of_step     | "this line doesn't start where the line above ended"
  too_long        | "the logs are too long to add up"
}

// A log's header is its line 1.
pub data BadLine { number: Int, problem: Problem }

// `first` is where in the list of all lines this log's begin.
data Source { name: Text, first: Size }

// `has_untitled` says that the library has a file called .raw, which is logged with an empty title.
pub type Logs {
  pub readonly lines: List<Line> = [],
  pub readonly seconds: Size = 0,
  sources: List<Source> = [],
  has_untitled: Bool,
}
  claim @seconds == @lines.sum(line => line.seconds())

pub fn Logs.new(has_untitled: Bool) -> Logs { Logs { has_untitled } }

// Returns the name of the log that has `lines[at]`.
pub fn Logs.name_at(self, at: Size) -> Str {
  @sources[@sources.partition_point(source => source.first <= at) - 1].name
}

// Adds a log after those that have been read.
pub fn Logs.read(edit self, name: Str, take input: io.Reader) {
  // The limit keeps a day of sound, given by mistake, from being read as one line. It leaves room
  // for a byte-order mark and a CR.
  first = input.read_line(logbook.header.size + 4) catch io.Error { reason: :too_large, .. } {
    none
  }

  if first != logbook.header.trim_end().bytes { fail BadLine { number: 1, problem: :no_header } }

  @begin(name)
  var number = 1
  while input.read_line() is some(row) {
    number += 1
    @add(row) catch problem { fail BadLine { number, problem } }
  }
}

fn Logs.begin(edit self, name: Str) {
  // The figures come from the lines alone, so a cut mustn't show in them.
  claim @lines == old @lines

  @sources.push(Source { name, first: @lines.size })
}

fn Logs.add(edit self, row: [u8]) {
  claim if succeeds { @lines == old @lines + [parse_line(row)] }

  line = parse_line(row)
  if line.title == "" and not @has_untitled { fail Problem.not_in_form }
  if @lines[@sources[@sources.size - 1].first..].last() is some(above) and above.end != line.start {
    fail Problem.out_of_step
  }

  @seconds = Size.of(@seconds + line.seconds()) else fail Problem.too_long
  @lines.push(line)
}

fn parse_line(row: [u8]) -> Line {
  text = row.utf8() else fail Problem.not_in_form
  [start_cell, end_cell, from_cell, matches, title] =
    text.split('\t').list() else fail Problem.not_in_form
  start = parse_clock(start_cell) else fail Problem.not_in_form
  end = parse_clock(end_cell) else fail Problem.not_in_form
  from = parse_minutes(from_cell)
  is_heard = from is not none and matches.parse_digits(10) is not none
  if not is_heard and (from_cell != "-" or matches != "-") { fail Problem.not_in_form }
  if printf.replace_control_chars(title) != title { fail Problem.not_in_form }
  if end <= start { fail Problem.no_seconds }

  Line { start, end, from, title: if is_heard or title != "unknown" { copy title } else { none } }
}

// Reads HH:MM:SS, which may have more digits for the hours.
fn parse_clock(text: Str) -> Size? {
  [hours, minutes, seconds] = text.split(':').list() else return none
  if hours.size < 2 { return none }
  carry(try carry(try hours.parse_digits(10), minutes), seconds)
}

// Reads M:SS, which may have more digits for the minutes.
fn parse_minutes(text: Str) -> Size? {
  (minutes, seconds) = text.cut(':')
  carry(try minutes.parse_digits(10), try seconds)
}

// Turns hours into minutes, or minutes into seconds, and adds two digits from 00 to 59.
fn carry(count: Int, digits: Str) -> Size? {
  rest = try digits.parse_digits(10)
  if digits.size != 2 or rest >= 60 { return none }
  Size.of(60 * (try Size.of(count)) + rest)
}

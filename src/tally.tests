import random
import ./hours { whole_day }

// A line's clock only matters to the hours, so these all start at 0.
fn line(title: Text?, from: Size?, seconds: Size) -> Line {
  Line { start: 0, end: seconds, from, title }
}

fn all_day(lines: [Line]) -> List<LoggedPlay> { find_plays(lines, whole_day) }

fn play_of(title: Text, first: Size, last: Size, airtime: Size) -> LoggedPlay {
  LoggedPlay { title, first, last, airtime, within: airtime, is_counted: true }
}

// Ten seconds of a song, unknown time, and the song again.
fn is_one_play(between: Size, from: Size) -> Bool {
  all_day([line("Reef", 0, 10), line(none, none, between), line("Reef", from, 5)]).size == 1
}

test is_one_play {
  20, 27     => false
  20, 28     => true
  20, 32     => true
  20, 33     => false
  9000, 9010 => true
  20, 7      => false
  20, 8      => true
  20, 12     => true
  20, 13     => false
  600, 10    => true
  601, 10    => false
}

test "a line from 0:02 or earlier begins a play" {
  from = each(0..5)
  expect all_day([line("Tag", 0, 2), line("Tag", from, 2)]).size == if from > 2 { 1 } else { 2 }
}

test "a line that's filled in by hand continues nothing, and nothing continues it" {
  lines = [line("Reef", 0, 10), line("Reef", none, 10), line("Reef", each(10, 20), 10)]
  expect all_day(lines).size == 3
}

test "only a title's previous line is continued" {
  lines = [line("Reef", 0, 10), line("Reef", 50, 10), line("Reef", 20, 10)]
  expect all_day(lines).size == 3
}

test "a song with a notice over it is one play, and comes before the notice" {
  expect all_day([line("Lagoon", 0, 12), line("Bank", 0, 10), line("Lagoon", 22, 18)]) == [
    play_of("Lagoon", first: 0, last: 2, airtime: 30),
    play_of("Bank", first: 1, last: 1, airtime: 10),
  ]
}

// The rule as README.md words it. Returns the line that this one continues.
fn plain_continued(lines: [Line], at: Size) -> Size? {
  previous = try lines[..at].find_last_where(other => other.title == lines[at].title)
  from = try lines[at].from
  stopped = (try lines[previous].from) + lines[previous].end - lines[previous].start
  between = lines[previous + 1..at].sum(other => other.end - other.start)
  if from <= 2 { return none }
  if stopped + between - 2 <= from <= stopped + between + 2 { return previous }
  if stopped - 2 <= from <= stopped + 2 and between <= 600 { previous } else { none }
}

// Goes through a line's seconds one by one.
fn plain_within(next: Line, hours: Hours) -> Size {
  List.filled_by(next.end - next.start, i => next.start + i).count(clock => hours.has(clock))
}

fn plain_plays(lines: [Line], hours: Hours) -> List<LoggedPlay> {
  var groups = List<List<Size>>()
  for at, next in lines {
    if next.title is none { continue }
    if plain_continued(lines, at) is some(previous) {
      groups[groups.find_where(group => group.has(previous)) else panic("it has a play")].push(at)
    } else {
      groups.push([at])
    }
  }

  groups.map(group => LoggedPlay {
    title: lines[group[0]].title else panic("it has a title"),
    first: group[0],
    last: group[group.size - 1],
    airtime: group.sum(at => lines[at].end - lines[at].start),
    within: group.sum(at => plain_within(lines[at], hours)),
    is_counted: hours.has(lines[group[0]].start),
  })
}

// The numbers are near 0 or near 600, so that lines often come close to continuing. The
// clocks are near the edges of `some_hours`, and jump about as if each line were a log.
fn random_lines(seed: Int) -> List<Line> {
  var rng = random.new(seed)
  List.filled_by(rng.below(200), _ => {
    seconds = 1 + rng.below(5) + if rng.chance(0.2) { 594 } else { 0 }
    from = rng.below(12) + if rng.chance(0.2) { 600 } else { 0 }
    title = ["Reef", "Lagoon", "unknown"][rng.below(3)]
    start = 86_400 * rng.below(3) + [0, 55, 115, 86_395][rng.below(4)] + rng.below(8)
    end = start + seconds
    match rng.below(8) {
      0 => Line { start, end, from: none, title: none }
      1 => Line { start, end, from: none, title }
      else => Line { start, end, from, title }
    }
  })
}

fn some_hours() -> Hours {
  text = each("00:00-24:00", "00:01-00:02", "00:02-00:01", "00:02-24:00", "12:00-13:00")
  Hours.read(text) else panic("not hours")
}

test "the plays agree with a plain model" (seed: Int) {
  lines = random_lines(seed)
  hours = some_hours()
  expect find_plays(lines, hours) == plain_plays(lines, hours)
}

test "the hours never change a play's lines, or whether it's whole" (seed: Int) {
  lines = random_lines(seed)
  lengths: Lengths = Map.of_pairs([("Reef", 600), ("Lagoon", 6)])
  expect find_plays(lines, some_hours())
      .map(play => (play.first, play.last, play.is_whole(lengths)))
    == all_day(lines).map(play => (play.first, play.last, play.is_whole(lengths)))
}

fn is_whole(airtime: Size, length: Size) -> Bool? {
  play_of("Reef", 0, 0, airtime).is_whole(Map.of_pairs([("Reef", length)]))
}

test is_whole {
  36, 40 => true
  35, 40 => false
  37, 41 => true
  36, 41 => false
  8, 10  => true
  7, 10  => false
  99, 10 => true
  1, 0   => true
}

expect play_of("Reef", 0, 0, 9).is_whole(Map()) is none

test "the summary agrees with a plain model" (seed: Int) {
  lines = random_lines(seed)
  hours = some_hours()
  lengths: Lengths = Map.of_pairs([("unknown", 4), ("never", 9), ("Reef", 600), ("Tag", 2)])
  summary = summarize(lines, lengths, hours)
  plays = plain_plays(lines, hours)
  expected = [("Lagoon", 0), ("Reef", 540), ("Tag", 0), ("never", 0), ("unknown", 2)]
    .map(((title, enough)) => {
      own = plays.filter(play => play.title == title)
      counted = own.filter(play => play.is_counted)
      whole = counted.count(play => title != "Lagoon" and play.airtime >= enough)
      (title, Figures { plays: counted.size, whole, airtime: own.sum(play => play.within) })
    })
    .filter(((title, _)) => title != "Lagoon" or lines.any(other => other.title == title))
    .sorted_by(((_, figures)) => -figures.airtime)
  expect summary.titles.map(entry => (entry.key[..], entry.value)) == expected
  expect expected.sum(((_, figures)) => figures.airtime) + summary.unknown == summary.total
  expect summary.total == lines.sum(other => plain_within(other, hours))
}

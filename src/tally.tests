import random

// A line's clock doesn't matter, so these all start at 0.
fn line(title: Text?, from: Size?, seconds: Size) -> Line {
  Line { start: 0, end: seconds, from, title }
}

// Ten seconds of a song, unknown time, and the song again.
fn is_one_play(between: Size, from: Size) -> Bool {
  find_plays([line("Reef", 0, 10), line(none, none, between), line("Reef", from, 5)]).size == 1
}

test is_one_play {
  20, 27     => false
  20, 28     => true
  20, 32     => true
  20, 33     => false
  9000, 9010 => true
  20, 7      => false
  20, 8      => true
  20, 12     => true
  20, 13     => false
  600, 10    => true
  601, 10    => false
}

test "a line from 0:02 or earlier begins a play" {
  from = each(0..5)
  expect find_plays([line("Tag", 0, 2), line("Tag", from, 2)]).size == if from > 2 { 1 } else { 2 }
}

test "a line that's filled in by hand continues nothing, and nothing continues it" {
  lines = [line("Reef", 0, 10), line("Reef", none, 10), line("Reef", each(10, 20), 10)]
  expect find_plays(lines).size == 3
}

test "only a title's previous line is continued" {
  lines = [line("Reef", 0, 10), line("Reef", 50, 10), line("Reef", 20, 10)]
  expect find_plays(lines).size == 3
}

test "a song with a notice over it is one play, and comes before the notice" {
  expect find_plays([line("Lagoon", 0, 12), line("Bank", 0, 10), line("Lagoon", 22, 18)]) == [
    Play { title: "Lagoon", first: 0, last: 2, airtime: 30 },
    Play { title: "Bank", first: 1, last: 1, airtime: 10 },
  ]
}

// The rule as the ticket words it. Returns the line that this one continues.
fn plain_continued(lines: [Line], at: Size) -> Size? {
  previous = try lines[..at].find_last_where(other => other.title == lines[at].title)
  from = try lines[at].from
  stopped = (try lines[previous].from) + lines[previous].end - lines[previous].start
  between = lines[previous + 1..at].sum(other => other.end - other.start)
  if from <= 2 { return none }
  if stopped + between - 2 <= from <= stopped + between + 2 { return previous }
  if stopped - 2 <= from <= stopped + 2 and between <= 600 { previous } else { none }
}

fn plain_plays(lines: [Line]) -> List<Play> {
  var groups = List<List<Size>>()
  for at, next in lines {
    if next.title is none { continue }
    if plain_continued(lines, at) is some(previous) {
      groups[groups.find_where(group => group.has(previous)) else panic("it has a play")].push(at)
    } else {
      groups.push([at])
    }
  }

  groups.map(group => Play {
    title: lines[group[0]].title else panic("it has a title"),
    first: group[0],
    last: group[group.size - 1],
    airtime: group.sum(at => lines[at].end - lines[at].start),
  })
}

// The numbers are near 0 or near 600, so that lines often come close to continuing.
fn random_lines(seed: Int) -> List<Line> {
  var rng = random.new(seed)
  List.filled_by(rng.below(200), _ => {
    seconds = 1 + rng.below(5) + if rng.chance(0.2) { 594 } else { 0 }
    from = rng.below(12) + if rng.chance(0.2) { 600 } else { 0 }
    title = ["Reef", "Lagoon", "unknown"][rng.below(3)]
    match rng.below(8) {
      0 => line(none, none, seconds)
      1 => line(title, none, seconds)
      else => line(title, from, seconds)
    }
  })
}

test "the plays agree with a plain model" (seed: Int) {
  lines = random_lines(seed)
  expect find_plays(lines) == plain_plays(lines)
}

fn is_whole(airtime: Size, length: Size) -> Bool? {
  Play { title: "Reef", first: 0, last: 0, airtime }.is_whole(Map.of_pairs([("Reef", length)]))
}

test is_whole {
  36, 40 => true
  35, 40 => false
  37, 41 => true
  36, 41 => false
  8, 10  => true
  7, 10  => false
  99, 10 => true
  1, 0   => true
}

expect Play { title: "Reef", first: 0, last: 0, airtime: 9 }.is_whole(Map()) is none

test "the summary agrees with a plain model" (seed: Int) {
  lines = random_lines(seed)
  summary =
    summarize(lines, Map.of_pairs([("unknown", 4), ("never", 9), ("Reef", 600), ("Tag", 2)]))
  expected = [("Lagoon", 0), ("Reef", 540), ("Tag", 0), ("never", 0), ("unknown", 2)]
    .map(((title, enough)) => {
      own = plain_plays(lines).filter(play => play.title == title)
      whole = own.count(play => title != "Lagoon" and play.airtime >= enough)
      (title, Figures { plays: own.size, whole, airtime: own.sum(play => play.airtime) })
    })
    .filter(((title, figures)) => title != "Lagoon" or figures.plays > 0)
    .sorted_by(((_, figures)) => -figures.airtime)
  expect summary.titles.map(entry => (entry.key[..], entry.value)) == expected
  expect expected.sum(((_, figures)) => figures.airtime) + summary.unknown == summary.total
}

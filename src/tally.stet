// Joins the lines of saved logs into plays, and adds those up for each title. It isn't told where
// one log ends and the next begins, so that can't change a figure.
part proofs/tally

import ./hours { Hours, whole_day }
import ./saved { Line }

const slack_seconds = 2
const longest_pause_seconds = 600

// A play as the saved lines show it, with no votes to go by. `first` and `last` are the positions
// of its first and last lines. `airtime` is all of its seconds, and `within` is those that are
// within the hours. It's counted if it begins there.
pub data LoggedPlay {
  title: Text,
  first: Size,
  last: Size,
  airtime: Size,
  within: Size,
  is_counted: Bool,
}

// A play that runs into the hours is listed though it isn't counted, or a title's plays wouldn't
// add up to its airtime.
pub fn LoggedPlay.is_listed(self) -> Bool { @within > 0 }

// How a title's latest line ended: `at` seconds into the logs, and `stopped` into the recording.
data Ending { play: Size, at: Int, stopped: Int }

// Whether a line that's `now` seconds into the logs, and `from` into the recording, goes on with
// the same play.
fn Ending.is_continued(self, now: Int, from: Size) -> Bool {
  between = now - @at
  ran_on = (from - (@stopped + between)).abs() <= slack_seconds
  was_paused = (from - @stopped).abs() <= slack_seconds and between <= longest_pause_seconds
  from > slack_seconds and (ran_on or was_paused)
}

// Returns all of the plays, whatever the hours, in the order they began.
pub fn find_plays(lines: [Line], hours: Hours) -> List<LoggedPlay> {
  // Each second that has a title is in just one play, which is of that title.
  claim result.sum(play => play.within) + seconds_of(none, lines, hours)
    == lines.sum(line => line.seconds_in(hours))
  claim every title: Text { airtime_of(title, result) == seconds_of(title, lines, hours) }
  claim every line in lines {
    if line.title is some(title) {
      any play in result { play.title == title }
    }
  }

  // Which lines make a play goes by the lines alone.
  claim are_joined(result, lines)

  // A play is counted if it begins within the hours, and is then listed.
  claim every play in result {
    play.first < lines.size
      and play.is_counted == hours.has(lines[play.first].start)
      and (not play.is_counted or play.is_listed())
  }

  // Without `--hours`, every play is counted, with all of its airtime.
  claim if hours == whole_day {
    every play in result { play.is_counted and play.within == play.airtime }
  }

  var plays = List<LoggedPlay>(), endings = Map<Text, Ending?>(), now = 0
  for at, line in lines {
    invariant every title, latest in endings {
      if latest is some(ending) {
        ending.play < plays.size and plays[ending.play].title == title
      }
    }

    invariant every title: Text {
      airtime_of(title, plays) == seconds_of(title, lines[..at], hours)
    }

    invariant plays.sum(play => play.within) + seconds_of(none, lines[..at], hours)
      == lines[..at].sum(done => done.seconds_in(hours))
    invariant now == seconds_before(lines, at)
    invariant every play in plays { play.last < at }
    invariant are_joined(plays, lines[..at])
    invariant every title: Text { is_latest(endings.get(title) else none, title, plays, lines) }

    if line.title is some(title) {
      edit latest = endings.get_or_insert(title, none)
      var number = plays.size
      if latest is some(ending) and line.from is some(from) and ending.is_continued(now, from) {
        number = ending.play
        plays[number].last = at
        plays[number].airtime += line.seconds()
        plays[number].within += line.seconds_in(hours)
      } else {
        plays.push(LoggedPlay {
          title,
          first: at,
          last: at,
          airtime: line.seconds(),
          within: line.seconds_in(hours),
          is_counted: hours.has(line.start),
        })
      }

      // Nothing continues a line that was filled in by hand.
      latest = line.from.map(from => {
        Ending { play: number, at: now + line.seconds(), stopped: from + line.seconds() }
      })
    }

    now += line.seconds()
  }

  plays
}

// Each title that's in the index, with its recording's length in seconds.
pub type Lengths = Map<Text, Size>

// Returns none if the title isn't in the index.
pub fn LoggedPlay.is_whole(self, lengths: Lengths) -> Bool? {
  lengths.get(@title).map(length => 10 * @airtime >= 9 * length or @airtime >= length - 2)
}

pub proof fn hours_change_no_play(lines: [Line], lengths: Lengths, hours: Hours) {
  claim if find_plays(lines, hours) returns plays and find_plays(lines, whole_day) returns all_day {
    plays.size == all_day.size and every i in 0..plays.size {
      outline(plays[i]) == outline(all_day[i])
        and plays[i].is_whole(lengths) == all_day[i].is_whole(lengths)
    }
  }
}

pub data Figures { plays: Size = 0, whole: Size = 0, airtime: Size = 0 }

pub data Summary { titles: List<MapEntry<Text, Figures>>, unknown: Size, total: Size }

// The titles with the most airtime come first, and then the first by name.
pub fn summarize(lines: [Line], lengths: Lengths, hours: Hours) -> Summary {
  // Every second within the hours is counted exactly once.
  claim result.total == lines.sum(line => hours.seconds_in(line.start, line.end))
  claim result.unknown == seconds_of(none, lines, hours)
  claim result.titles.sum(entry => entry.value.airtime) + result.unknown == result.total

  // A title's airtime is that of its lines, and that of its plays.
  claim every entry in result.titles {
    entry.value.airtime == seconds_of(entry.key, lines, hours)
      and are_figures_of(entry.key, entry.value, find_plays(lines, hours), lengths)
  }

  // A title in the index is listed even if it was never played.
  claim every title, _ in lengths {
    any entry in result.titles { entry.key == title }
  }

  // So is a title in the logs, even if it was only played at other hours.
  claim every line in lines {
    if line.title is some(title) {
      any entry in result.titles { entry.key == title }
    }
  }

  var titles = add_up(find_plays(lines, hours), lengths).entry_list()
  titles.sort_by(entry => (-entry.value.airtime, entry.key[..]))
  Summary {
    titles,
    unknown: lines.sum(line => if line.title is none { line.seconds_in(hours) } else { 0 }),
    total: lines.sum(line => line.seconds_in(hours)),
  }
}

fn add_up(plays: [LoggedPlay], lengths: Lengths) -> Map<Text, Figures> {
  claim result.values().sum(figures => figures.airtime) == plays.sum(play => play.within)
  claim every title, figures in result { are_figures_of(title, figures, plays, lengths) }
  claim every title, _ in lengths { result.has(title) }
  claim every play in plays { result.has(play.title) }

  var by_title = Map<Text, Figures>()
  for at, play in plays {
    invariant by_title.values().sum(figures => figures.airtime)
      == plays[..at].sum(done => done.within)
    invariant every title: Text {
      are_figures_of(title, by_title.get(title) else Figures {}, plays[..at], lengths)
    }

    invariant every done in plays[..at] { by_title.has(done.title) }

    edit figures = by_title.get_or_insert(play.title, Figures {})
    figures.airtime += play.within
    if play.is_counted {
      figures.plays += 1
      if play.is_whole(lengths) == true { figures.whole += 1 }
    }
  }

  spec played = by_title
  for title, _ in lengths {
    invariant by_title.values().sum(figures => figures.airtime)
      == played.values().sum(figures => figures.airtime)
    invariant every other: Text {
      (by_title.get(other) else Figures {}) == (played.get(other) else Figures {})
    }

    invariant every play in plays { by_title.has(play.title) }

    if not by_title.has(title) { by_title[title] = Figures {} }
  }

  by_title
}

spec fn are_figures_of(
  title: Text,
  figures: Figures,
  plays: [LoggedPlay],
  lengths: Lengths,
) -> Bool {
  figures.airtime == airtime_of(title, plays)
    and figures.plays == plays.count(play => play.title == title and play.is_counted)
    and figures.whole == plays.count(
      play => play.title == title and play.is_counted and play.is_whole(lengths) == true
    )
}

spec fn seconds_of(title: Text?, lines: [Line], hours: Hours) -> Int {
  lines.sum(line => if line.title == title { hours.seconds_in(line.start, line.end) } else { 0 })
}

spec fn airtime_of(title: Text, plays: [LoggedPlay]) -> Int {
  plays.sum(play => if play.title == title { play.within } else { 0 })
}

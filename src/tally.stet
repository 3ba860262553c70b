// Joins the lines of saved logs into plays, and adds those up for each title. It isn't told where
// one log ends and the next begins, so that can't change a figure.
import ./saved { Line }

const slack_seconds = 2
const longest_pause_seconds = 600

// `first` and `last` are the positions of its first and last lines.
pub data Play { title: Text, first: Size, last: Size, airtime: Size }

// How a title's latest line ended: `at` seconds into the logs, and `stopped` into the recording.
data Ending { play: Size, at: Int, stopped: Int }

// Whether a line that's `now` seconds into the logs, and `from` into the recording, goes on with
// the same play.
fn Ending.is_continued(self, now: Int, from: Size) -> Bool {
  between = now - @at
  ran_on = (from - (@stopped + between)).abs() <= slack_seconds
  was_paused = (from - @stopped).abs() <= slack_seconds and between <= longest_pause_seconds
  from > slack_seconds and (ran_on or was_paused)
}

// Returns the plays in the order they began.
pub fn find_plays(lines: [Line]) -> List<Play> {
  // Each second that has a title is in just one play, which is of that title.
  claim result.sum(play => play.airtime) + seconds_of(none, lines)
    == lines.sum(line => line.seconds())
  claim every title: Text { airtime_of(title, result) == seconds_of(title, lines) }

  var plays = List<Play>(), endings = Map<Text, Ending?>(), now = 0
  for at, line in lines {
    invariant every title, latest in endings {
      if latest is some(ending) {
        ending.play < plays.size and plays[ending.play].title == title
      }
    }

    invariant every title: Text { airtime_of(title, plays) == seconds_of(title, lines[..at]) }

    if line.title is some(title) {
      edit latest = endings.get_or_insert(title, none)
      var number = plays.size
      if latest is some(ending) and line.from is some(from) and ending.is_continued(now, from) {
        number = ending.play
        plays[number].last = at
        plays[number].airtime += line.seconds()
      } else {
        plays.push(Play { title, first: at, last: at, airtime: line.seconds() })
      }

      // Nothing continues a line that was filled in by hand.
      latest = line.from.map(from => {
        Ending { play: number, at: now + line.seconds(), stopped: from + line.seconds() }
      })
    }

    now += line.seconds()
  }

  plays
}

pub spec fn seconds_of(title: Text?, lines: [Line]) -> Int {
  lines.sum(line => if line.title == title { line.end - line.start } else { 0 })
}

pub spec fn airtime_of(title: Text, plays: [Play]) -> Int {
  plays.sum(play => if play.title == title { play.airtime } else { 0 })
}

// Which lines make a play, by the rule in README.md. It knows nothing of the hours.
part of tally

spec data Joined { title: Text, first: Int, last: Int, airtime: Int }

spec fn joined(lines: [Line]) -> [Joined] {
  line = lines.last() else return []
  at = lines.size - 1
  plays = joined(lines[..at])
  title = line.title else return plays
  if plays.find_last_where(play => play.title == title) is some(number)
      and continues(lines, plays[number].last, at) {
    longer = Joined { ..plays[number], last: at, airtime: plays[number].airtime + line.seconds() }
    plays[..number] + [longer] + plays[number + 1..]
  } else {
    plays + [Joined { title, first: at, last: at, airtime: line.seconds() }]
  }
}

spec fn continues(lines: [Line], previous: Int, at: Int) -> Bool {
  if not (0 <= previous < at < lines.size) { return false }
  from = lines[at].from else return false
  began = lines[previous].from else return false
  stopped = began + lines[previous].seconds()
  between = seconds_before(lines, at) - seconds_before(lines, previous + 1)
  from > 2
    and (-2 <= from - stopped - between <= 2 or (-2 <= from - stopped <= 2 and between <= 600))
}

spec fn seconds_before(lines: [Line], at: Int) -> Int {
  require 0 <= at <= lines.size

  lines[..at].sum(line => line.seconds())
}

spec fn outline(play: LoggedPlay) -> Joined {
  Joined { title: play.title, first: play.first, last: play.last, airtime: play.airtime }
}

spec fn are_joined(plays: [LoggedPlay], lines: [Line]) -> Bool {
  plays.size == joined(lines).size
    and every i in 0..plays.size { outline(plays[i]) == joined(lines)[i] }
}

// Whether this is how the title's latest play ended, or is none because nothing can continue that.
spec fn is_latest(latest: Ending?, title: Text, plays: [LoggedPlay], lines: [Line]) -> Bool {
  match latest {
    some(ending) => {
      ending.play < plays.size
        and plays[ending.play].title == title
        and (every i in ending.play + 1..plays.size { plays[i].title != title })
        and plays[ending.play].last < lines.size
        and lines[plays[ending.play].last].from is some(from)
        and ending.stopped == from + lines[plays[ending.play].last].seconds()
        and ending.at == seconds_before(lines, plays[ending.play].last + 1)
    }
    none => every i in 0..plays.size {
      if plays[i].title == title and (every j in i + 1..plays.size { plays[j].title != title }) {
        plays[i].last < lines.size and lines[plays[i].last].from is none
      }
    }
  }
}

// Writes the tables that `report` prints, which have tabs between their columns.
import printf
import ./index { Index }
import ./logbook { clock_text }
import ./saved { Logs }
import ./tally { Figures, Lengths, LoggedPlay, Summary }

// The titles are as `log` prints them. If two recordings print the same, the longer one counts.
pub fn lengths_in(library: Index) -> Lengths {
  var lengths = Map<Text, Size>()
  for recording, title in library.titles {
    edit length = lengths.get_or_insert(printf.replace_control_chars(title), 0)
    length = max(length, logbook.nearest_second(library.table.frames_of(recording)))
  }

  lengths
}

pub fn by_title(summary: Summary, lengths: Lengths) -> Text {
  var out = "plays\twhole\tairtime\tlength\ttitle\n"
  for entry in summary.titles {
    out.add(title_line(entry.key, entry.value, lengths.get(entry.key)))
  }

  out.add("-\t-\t{clock_text(summary.unknown)}\t-\tunknown\n")
  out.add("-\t-\t{clock_text(summary.total)}\t-\ttotal\n")
  out
}

fn title_line(title: Str, figures: Figures, length: Size?) -> Text {
  airtime = clock_text(figures.airtime)
  seconds = length else return "{figures.plays}\t-\t{airtime}\t-\t{title}\n"
  "{figures.plays}\t{figures.whole}\t{airtime}\t{clock_text(seconds)}\t{title}\n"
}

pub fn by_play(plays: [LoggedPlay], logs: Logs, lengths: Lengths) -> Text {
  var out = "log\tstart\tend\tairtime\twhole\ttitle\n"
  for play in plays {
    if play.is_listed() { out.add(play_line(play, logs, lengths)) }
  }

  out
}

fn play_line(play: LoggedPlay, logs: Logs, lengths: Lengths) -> Text {
  name = printf.replace_control_chars(logs.name_at(play.first))
  start = clock_text(logs.lines[play.first].start)
  end = clock_text(logs.lines[play.last].end)
  whole = match play.is_whole(lengths) {
    some(true) => "yes"
    some(false) => "no"
    none => "-"
  }

  "{name}\t{start}\t{end}\t{clock_text(play.within)}\t{whole}\t{play.title}\n"
}

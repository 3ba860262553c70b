// Takes made-up peaks through the finder and the logbook, for the tests of what gets logged.
import ./finder { Finder }
import ./findings { Findings }
import ./listen { Block, Sound }
import ./logbook
import ./peaks { Peak }
import ./sieve { window_frames }
import ./surveys { survey }
import ./table { Table }
import ./tracker { Tracker }
import ./tunes { excerpt, higher, silent_table, sound_of, table_of, tune }
import ./votes { Quorum, Run }

// A stretch of the log that has a title.
pub data Line { start: Int, end: Int, recording: Int, matches: Int }

pub type Holding = once | twice | with_edit
pub type DrawnQuorum = Int where 6 <= it <= 16
pub type Gap = Int where 1 <= it <= 640
pub type Silence = Int where 0 <= it <= 110  // In frames, which is up to nearly two seconds.
pub type BarPeaks = Int where 10 <= it <= 25
pub type JinglePeaks = Int where 20 <= it <= 100
pub type Place = Int where 150 <= it <= 450   // In peaks, from the start of a song that has 700.
pub type Pause = Int where 0 <= it <= 37_000  // In frames, which is up to nearly ten minutes.

pub const peaks_in_minute = 625

pub fn find(
  table: Table,
  titles: [Text],
  broadcast: Sound,
  min_votes: Quorum,
  block_frames: Size = 2048,
) -> Findings {
  var finder = finder_after(table, broadcast, min_votes, block_frames)
  finder.findings(table, titles)
}

pub fn finder_after(
  table: Table,
  broadcast: Sound,
  min_votes: Quorum,
  block_frames: Size,
) -> Finder {
  var finder = Finder(table, min_votes)
  for first_frame in 0..broadcast.frames by block_frames {
    block = Block { first_frame, frames: min(block_frames, broadcast.frames - first_frame) }
    peaks = broadcast.peaks.filter(peak => 0 <= peak.frame() - first_frame < block_frames)
    finder.add(table, survey(table, block, peaks))
  }

  finder
}

pub fn titles_of(library: [List<Peak>]) -> List<Text> {
  List.filled_by(library.size, i => "tune {i}")
}

// Returns each strict run's recording, and the seconds of its first and last votes, in order of
// time.
pub fn runs_in(
  library: [List<Peak>],
  broadcast: [Peak],
  min_votes: Quorum = 12,
) -> List<(Int, Int, Int)> {
  find(table_of(library), titles_of(library), sound_of(broadcast), min_votes).strict
    .sorted_by(run => run.first_frame())
    .map(run => (Int(run.recording), run.first_frame() * 16 / 1000, run.last_frame() * 16 / 1000))
}

pub fn log_of(
  library: [List<Peak>],
  broadcast: [Peak],
  min_votes: Quorum,
  are_mixed: Bool = false,
) -> List<logbook.Stretch> {
  (table, sound) = (table_of(library, are_mixed), sound_of(broadcast))
  found = find(table, titles_of(library), sound, min_votes)
  logbook.build(found, table, sound.frames, min_votes)
}

pub fn lines_in(
  library: [List<Peak>],
  broadcast: [Peak],
  min_votes: Quorum = 16,
  are_mixed: Bool = false,
) -> List<Line> {
  lines_of(log_of(library, broadcast, min_votes, are_mixed))
}

pub fn lines_of(log: [logbook.Stretch]) -> List<Line> {
  log.filter_map(stretch => {
    heard = try stretch.heard
    Line {
      start: stretch.start,
      end: stretch.end,
      recording: heard.recording,
      matches: heard.matches,
    }
  })
}

pub fn counts_in(
  library: [List<Peak>],
  broadcast: [Peak],
  min_votes: Quorum = 16,
) -> List<(Int, Int)> {
  lines_in(library, broadcast, min_votes).map(line => (line.recording, line.matches))
}

// Finds the runs to log in these votes, which are given a window at a time with no lookup. The
// recordings last so many frames.
pub fn findings_from(runs: [Run], lengths: [Size], min_votes: Quorum) -> (Findings, Table) {
  table = silent_table(lengths)
  var tracker = Tracker(table, min_votes)
  for start in 0..=(runs.map(run => run.last_frame()).max() else 0) by window_frames {
    in_window = runs.filter_map(run => {
      votes = run.votes_between(start, start + window_frames)
      if votes.is_empty() { none } else { Run(run.recording, copy votes) }
    })

    tracker.add_window(in_window, table)
  }

  titles = lengths.map(frames => "{frames}")
  (findings.among(tracker.finish(table), table, titles, min_votes), table)
}

pub fn held_as(holding: Holding, song: [Peak], edit_peaks: Size) -> List<List<Peak>> {
  match holding {
    :once => [copy song]
    :twice => [copy song, copy song]
    :with_edit => [copy song, copy song[..edit_peaks]]
  }
}

// The station's recordings, of 61, 60 and 4 seconds. The market can be heard beside the others.
pub fn harbour() -> List<Peak> { tune(1, 636) }

pub fn market() -> List<Peak> { higher(tune(2, peaks_in_minute)) }

pub fn ferry() -> List<Peak> { tune(3, 42) }

// A song of 96 seconds, whose chorus of 20 comes at peak 100 and again at peak 450.
pub fn with_two_choruses() -> List<Peak> {
  verses = tune(1, 1000)
  verses[..450] + excerpt(verses, 100, 209, 450) + verses[660..]
}

// So many votes, each so many frames after the one before. Ten seconds are 625 frames.
pub data Phrase { votes: PhraseVotes, gap: Gap }

pub type PhraseVotes = Int where 1 <= it <= 40

pub fn frames_of(phrases: [Phrase]) -> List<Size> {
  var frames = List<Size>()
  for phrase in phrases {
    for _ in 0..phrase.votes { frames.push((frames.last() else 0) + phrase.gap) }
  }

  frames
}

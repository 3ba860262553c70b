// Tells the place that was played from its echoes. A song that repeats itself also matches at the
// offset of each repeat, and an echo is a run or a play at one of those.
import ./plays { Play, makes_a_play, ragged_frames }
import ./spans { Span }
import ./votes { Quorum, Run }

// Whether far stronger runs, or a likeness to its recording, cover this one between them. It then
// counts toward no play. `beside` has the runs of that recording which overlap it.
pub fn is_faint(run: Run, beside: [read Run], min_votes: Quorum) -> Bool {
  hidden = beside.filter_map(other => {
    if dwarfs(other, run) or is_likeness(other, run, min_votes) { other.span() } else { none }
  })

  is_covered(run, hidden)
}

// Whether likelier plays cover each of this one's runs. An exact repeat may get more votes than the
// place that was played, so only a play's other runs tell them apart. `beside` has the plays of
// that recording which overlap it.
pub fn is_close(play: Play, beside: [read Play]) -> Bool {
  likelier = beside.filter(
    other => (other.runs.size, other.vote_count()) >= (play.runs.size, play.vote_count())
  )
  play.runs.all(run => is_covered(run, likelier.flat_map(other => spans_hiding(other, run))))
}

// Whether it's of the same recording, and covers any of the echo's runs by itself.
pub fn hides(play: Play, echo: Play) -> Bool {
  play.recording == echo.recording
    and echo.runs.any(run => is_covered(run, spans_hiding(play, run)))
}

fn spans_hiding(play: Play, run: Run) -> List<Span> {
  play.runs.filter_map(other => {
    if other.overlaps(run) and not dwarfs(run, other) { other.span() } else { none }
  })
}

fn is_covered(run: Run, take hidden: List<Span>) -> Bool {
  spans.cover(hidden, run.span(), ragged_frames)
}

fn dwarfs(run: Run, other: Run) -> Bool { run.votes.size >= 2 * other.votes.size }

// Whether more votes gather around this run, and make no play. That's the mark of other music in
// the same key and tempo, so the run's burst is likely to be chance too.
fn is_likeness(slow: Run, run: Run, min_votes: Quorum) -> Bool {
  slow.votes.size >= run.votes.size and not makes_a_play(slow, min_votes)
}

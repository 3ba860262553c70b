// What a play is, and how many votes it takes to make one.
import ./breaks { follows_drowning, follows_pause, picks_up }
import ./spans { Span }
import ./votes { Quorum, Run, Vote }

const burst_spacing = 20      // In frames, which is about three votes a second.
pub const ragged_frames = 62  // Runs over the same sound can begin or end a second apart.

// The runs of one recording at one offset, in order, which are judged together. There's more than
// one if it was drowned out for a while.
pub type Play {
  pub readonly recording: Size,
  pub readonly span: Span,
  pub readonly runs: List<Run>,
} where runs.size > 0
  claim every run in @runs { run.recording == @recording }
  claim every i in 1..@runs.size { picks_up(@runs[i], @runs[i - 1]) }

pub Play is Equal

// Whether each of its runs is one of theirs.
pub spec fn Play.is_from(self, heard: [Play]) -> Bool {
  every run in @runs {
    any play in heard { play.runs.has(run) }
  }
}

pub fn Play.new(take run: Run) -> Play {
  claim result.runs == [old run]

  (recording, span) = (run.recording, run.span())
  Play { recording, span, runs: [run] }
}

pub fn Play.first_run(self) -> read Run { @runs[0] }
pub fn Play.last_run(self) -> read Run { @runs[@runs.size - 1] }

fn Play.add_after_drowning(edit self, take run: Run) {
  proved require run.recording == @recording and picks_up(run, @runs[@runs.size - 1])
  claim @runs == old @runs + [old run]

  @span.last = run.last_frame()
  @runs.push(run)
}

// Keeps only the runs first..end.
pub fn Play.with_runs(take self, first: Size, end: Size) -> Play {
  require first < end <= @runs.size
  claim result.runs == (old @runs)[first..end]

  var runs = take @runs
  runs.truncate(end)
  runs.remove_range(0, first)
  span = Span { first: runs[0].first_frame(), last: runs[runs.size - 1].last_frame() }
  Play { recording: @recording, span, runs }
}

pub fn Play.into_runs(take self) -> List<Run> { take @runs }
pub fn Play.vote_count(self) -> Int { @runs.sum(run => run.votes.size) }

// Whether they're of one recording, and overlap.
pub fn Play.is_beside(self, other: Play) -> Bool {
  @recording == other.recording and @span.overlaps(other.span)
}

// Whether they're the two sides of a pause, in either order.
pub fn Play.is_across_pause_from(self, other: Play, min_votes: Quorum) -> Bool {
  @recording == other.recording
    and (follows_pause(@first_run(), other.last_run(), min_votes)
      or follows_pause(other.first_run(), @last_run(), min_votes))
}

// Adds the run to the strongest play that it resumes, or else makes it a play of its own.
pub fn join_across_drowning(edit plays: List<Play>, take run: Run) {
  claim every play in plays {
    every part in play.runs {
      part == old run or any before in old plays { before.runs.has(part) }
    }
  }

  var resumed: Size? = none
  for at, play in plays {
    invariant if resumed is some(best) {
      best < plays.size
        and plays[best].recording == run.recording
        and picks_up(run, plays[best].runs[plays[best].runs.size - 1])
    }

    if play.recording != run.recording or not follows_drowning(run, play.last_run()) { continue }

    if resumed is not some(best) or play.vote_count() > plays[best].vote_count() { resumed = at }
  }

  if resumed is some(at) { plays[at].add_after_drowning(run) } else { plays.push(Play(run)) }
}

// A song with the same key and tempo gathers votes too, but slowly, and seldom for long.
pub fn makes_a_play(run: Run, min_votes: Quorum) -> Bool {
  is_sustained(run, min_votes) or has_burst(run.votes, min_votes)
}

// Whether it has so many votes that their pace doesn't matter.
pub fn is_sustained(run: Run, min_votes: Quorum) -> Bool {
  claim result == (run.votes.size >= 4 * min_votes)

  run.votes.size / 4 >= min_votes  // The product could overflow.
}

// Whether enough votes come close together.
pub fn has_burst(votes: [Vote], min_votes: Quorum) -> Bool {
  for last in min_votes - 1..votes.size {
    frames = votes[last].peak.frame() - votes[last - (min_votes - 1)].peak.frame()
    if frames <= min_votes * burst_spacing { return true }
  }

  false
}

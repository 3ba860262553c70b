// Says whether one run goes on from another of its recording, across each kind of break.
//
// - A lull is up to ten seconds with no vote. The two sides are one run.
// - A drowning is any longer break, as under an announcement, through which the recording played
//   on. The two sides have the same offset, and are runs of one play.
// - A pause, or a skip, moves the offset. Each side needs the votes for a play of its own, but the
//   two get one title.
import ./clocks { drift_in, max_drift }
import ./sieve { window_frames }
import ./votes { Quorum, Run, Vote, median_offset }

pub const max_lull_frames = 625      // Ten seconds.
pub const max_pause_frames = 37_500  // Ten minutes.
const max_skip_frames = 125          // Two seconds.

// The caller knows that their offsets agree.
pub fn follows_lull(run: Run, earlier: Run) -> Bool {
  0 < run.first_frame() - earlier.last_frame() <= max_lull_frames
}

// Whether `run` picks up where the recording would have got to, had it played on unheard.
pub fn follows_drowning(run: Run, earlier: Run) -> Bool {
  claim if result { picks_up(run, earlier) }

  if run.first_frame() <= earlier.last_frame() { return false }

  (start, end) = (earlier.last_frame() - window_frames, run.first_frame() + window_frames)
  before = median_offset(earlier.votes_between(start, end))
  after = median_offset(run.votes_between(start, end))
  (after - before).abs() <= max_drift + drift_in(end - start)
}

// Whether it begins after the earlier run ends, so that they share no peak, and at the same offset.
// That allows two frames, and 0.1% of the break and of a window on each side of it.
pub spec fn picks_up(run: Run, earlier: Run) -> Bool {
  opaque
  break_frames = run.first_frame() - earlier.last_frame()
  break_frames > 0 and any vote in run.votes {
    any before in earlier.votes {
      (vote.offset - before.offset).abs() <= 2 + (break_frames + 1024) / 1000
    }
  }
}

// Whether `run` takes up within two seconds of where the recording stopped in `earlier`, over two
// seconds into it, and within ten minutes. It also has to get further, or a second that kept coming
// back would make one endless play.
pub fn follows_pause(run: Run, earlier: Run, min_votes: Quorum) -> Bool {
  (stop, start) = handover(earlier, run, min_votes) else return false

  // The sound goes on a little past its last vote, and begins a little before its first. The more
  // slowly the votes come, the more of it is unseen.
  pace = (earlier.last_frame() - earlier.first_frame()) / earlier.votes.size
  unseen = 20 + 5 * pace
  start.place() > max_skip_frames
    and -max_skip_frames <= start.place() - stop.place() <= max_skip_frames + unseen
    and start.peak.frame() - stop.peak.frame() <= max_pause_frames + unseen
    and run.votes[run.votes.size - 1].place() > stop.place()
}

// Returns the last vote before a pause, and the first after it. Each offset can get stray votes on
// the wrong side of a short pause, so it's put where it leaves the most on the right sides. If that
// gains little, one run is only an echo of the other.
fn handover(earlier: Run, run: Run, min_votes: Quorum) -> (Vote, Vote)? {
  if run.last_frame() <= earlier.first_frame() { return none }

  var best: (Vote, Vote)? = none
  var before = earlier.votes.partition_point(vote => vote.peak < run.votes[0].peak)
  var most = max(earlier.votes.size, run.votes.size) + min_votes / 2
  for at, vote in run.votes {
    while before < earlier.votes.size and earlier.votes[before].peak < vote.peak { before += 1 }
    kept = before + run.votes.size - at
    if kept > most { (best, most) = ((earlier.votes[before - 1], vote), kept) }
    if before == earlier.votes.size { break }
  }

  best
}

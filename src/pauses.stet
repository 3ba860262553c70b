// Finds where a recording takes up again after a pause or a skip.
part of plays

const max_pause_frames = 37_500  // Ten minutes.
const max_skip_frames = 125      // Two seconds.

// Whether `run` takes up within two seconds of where the recording stopped in `earlier`, over two
// seconds into it, and within ten minutes. It also has to get further, or a second that kept coming
// back would make one endless play.
fn takes_up(run: Run, earlier: Run, min_votes: Quorum) -> Bool {
  (stop, start) = handover(earlier, run, min_votes) else return false

  // The sound goes on a little past its last vote, and begins a little before its first. The more
  // slowly the votes come, the more of it is unseen.
  pace = (earlier.last_frame() - earlier.first_frame()) / earlier.votes.size
  unseen = 20 + 5 * pace
  start.place() > max_skip_frames
    and -max_skip_frames <= start.place() - stop.place() <= max_skip_frames + unseen
    and start.peak.frame() - stop.peak.frame() <= max_pause_frames + unseen
    and run.votes[run.votes.size - 1].place() > stop.place()
}

// Returns the last vote before a pause, and the first after it. Each offset can get stray votes on
// the wrong side of a short pause, so it's put where it leaves the most on the right sides. If that
// gains little, one run is only an echo of the other.
fn handover(earlier: Run, run: Run, min_votes: Quorum) -> (Vote, Vote)? {
  if run.last_frame() <= earlier.first_frame() { return none }

  var best: (Vote, Vote)? = none
  var before = earlier.votes.partition_point(vote => vote.peak < run.votes[0].peak)
  var most = max(earlier.votes.size, run.votes.size) + min_votes / 2
  for at, vote in run.votes {
    while before < earlier.votes.size and earlier.votes[before].peak < vote.peak { before += 1 }
    kept = before + run.votes.size - at
    if kept > most { (best, most) = ((earlier.votes[before - 1], vote), kept) }
    if before == earlier.votes.size { break }
  }

  best
}

// Adds each play to the strongest that it takes up.
fn joined_across_pauses(take plays: List<Play>, min_votes: Quorum) -> List<Play> {
  // Stray votes can make a later part begin first, so they're in order of their middles.
  plays.sort_by(play => {
    (play.recording, play.first_run().votes[play.first_run().votes.size / 2].peak)
  })

  var joined = List<Play>(), recent = List<Size>()
  for play in take plays {
    recent.retain(at => {
      joined[at].recording == play.recording
        and play.first_run().first_frame() - joined[at].last_run().last_frame()
          < 2 * max_pause_frames
    })

    taken_up = recent.filter(at => takes_up(play.first_run(), joined[at].last_run(), min_votes))
    if taken_up.max_by(at => joined[at].strength) is some(at) {
      joined[at].strength += play.strength
      joined[at].parts.append(play.parts)
    } else {
      recent.push(joined.size)
      joined.push(play)
    }
  }

  joined
}

fn Airing.takes_up(self, earlier: Airing, min_votes: Quorum) -> Bool {
  @recording == earlier.recording
    and takes_up(@runs[0], earlier.runs[earlier.runs.size - 1], min_votes)
}

// Whether this echo is the place that was played, where a song repeats itself. It is if the play
// has another part across a pause, and no airing that hides it has.
fn Tracker.is_place_of_pause(self, echo: Airing) -> Bool {
  @has_part_across_pause(echo) and not @settled_times.near(echo.span).any(at => {
    other = @settled[at]
    other.recording == echo.recording
      and echo.runs.any(run => is_covered(run, other.spans_hiding(run)))
      and @has_part_across_pause(other)
  })
}

fn Tracker.has_part_across_pause(self, airing: Airing) -> Bool {
  @pending.any(other => are_joined(airing, other, @min_votes))
    or @settled_times.near(airing.span.widened(max_pause_frames))
      .any(at => are_joined(airing, @settled[at], @min_votes))
}

fn are_joined(a: Airing, b: Airing, min_votes: Quorum) -> Bool {
  a.takes_up(b, min_votes) or b.takes_up(a, min_votes)
}

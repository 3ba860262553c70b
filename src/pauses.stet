// Finds where a recording takes up again after a pause or a skip.
part of plays

// Adds each play to the strongest that it takes up.
fn joined_across_pauses(take plays: List<Play>, min_votes: Quorum) -> List<Play> {
  // Stray votes can make a later part begin first, so they're in order of their middles.
  plays.sort_by(play => {
    (play.recording, play.first_run().votes[play.first_run().votes.size / 2].peak)
  })

  var joined = List<Play>(), recent = List<Size>()
  for play in take plays {
    recent.retain(at => {
      joined[at].recording == play.recording
        and play.first_run().first_frame() - joined[at].last_run().last_frame()
          < 2 * max_pause_frames
    })

    taken_up =
      recent.filter(at => follows_pause(play.first_run(), joined[at].last_run(), min_votes))
    if taken_up.max_by(at => joined[at].strength) is some(at) {
      joined[at].strength += play.strength
      joined[at].parts.append(play.parts)
    } else {
      recent.push(joined.size)
      joined.push(play)
    }
  }

  joined
}

fn Airing.follows_pause(self, earlier: Airing, min_votes: Quorum) -> Bool {
  @recording == earlier.recording
    and follows_pause(@runs[0], earlier.runs[earlier.runs.size - 1], min_votes)
}

// Whether this echo is the place that was played, where a song repeats itself. It is if the play
// has another part across a pause, and no airing that hides it has.
fn Tracker.is_place_of_pause(self, echo: Airing) -> Bool {
  @has_part_across_pause(echo) and not @settled_times.near(echo.span).any(at => {
    other = @settled[at]
    other.recording == echo.recording
      and echo.runs.any(run => is_covered(run, other.spans_hiding(run)))
      and @has_part_across_pause(other)
  })
}

fn Tracker.has_part_across_pause(self, airing: Airing) -> Bool {
  @pending.any(other => are_across_pause(airing, other, @min_votes))
    or @settled_times.near(airing.span.widened(max_pause_frames))
      .any(at => are_across_pause(airing, @settled[at], @min_votes))
}

fn are_across_pause(a: Airing, b: Airing, min_votes: Quorum) -> Bool {
  a.follows_pause(b, min_votes) or b.follows_pause(a, min_votes)
}

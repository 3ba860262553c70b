// Finds where a recording takes up again after a pause or a skip.
part of plays

fn Play.follows_pause(self, earlier: Play, min_votes: Quorum) -> Bool {
  @recording == earlier.recording and follows_pause(@first_run(), earlier.last_run(), min_votes)
}

// Whether this echo is the place that was played, where a song repeats itself. It is if the play
// has another part across a pause, and no play that hides it has.
fn Tracker.is_place_of_pause(self, echo: Play) -> Bool {
  @has_part_across_pause(echo) and not @settled_times.near(echo.span).any(at => {
    other = @settled[at]
    other.recording == echo.recording
      and echo.runs.any(run => is_covered(run, other.spans_hiding(run)))
      and @has_part_across_pause(other)
  })
}

fn Tracker.has_part_across_pause(self, play: Play) -> Bool {
  @pending.any(other => are_across_pause(play, other, @min_votes))
    or @settled_times.near(play.span.widened(max_pause_frames))
      .any(at => are_across_pause(play, @settled[at], @min_votes))
}

fn are_across_pause(a: Play, b: Play, min_votes: Quorum) -> Bool {
  a.follows_pause(b, min_votes) or b.follows_pause(a, min_votes)
}

// Gives a run the loop that led into it.
//
// A loop is followed at just a few offsets, and its own may not be among them until a tune shows
// where it is. So the latest peaks are kept, and when that run closes, they're looked up again.
part of plays

// This many landmark votes show a recording's place. A bare loop gets a few here and there.
const placing_votes = 12

// The numbers of the windows in which a recording was a loop, and its landmarks since then.
data Looped { windows: List<Size> = [], landmarks: List<Run> = [] }

// What a run that's still open could reach back to. `longest` is the library's longest recording,
// in frames.
data Past { longest: Size = 0, peaks: List<Peak> = [], looped: Map<Size, Looped> = Map() }

fn Past.new(table: Table) -> Past {
  claim result.peaks == []

  Past { longest: List.filled_by(table.recordings(), at => table.frames_of(at)).max() else 0 }
}

fn Tracker.remember(edit self, window: Window, table: Table) {
  proved require every peak in window.peaks { @peaks.has(peak) }
  claim @has_sources_of(old self)

  (peaks, count) = votes.from_window(window.peaks, window.number)
  @past.peaks.extend(peaks[..count])

  // They're dropped in bulk, so that few have to be moved.
  oldest = earliest_start(window, @past.longest)
  stale = @past.peaks.partition_point(peak => peak.frame() < oldest)
  if 2 * stale > @past.peaks.size { @past.peaks.remove_range(0, stale) }

  note_loops(edit @past.looped, window, table)
}

fn note_loops(edit looped: Map<Size, Looped>, window: Window, table: Table) {
  for heard in window.loops {
    looped.get_or_insert(heard.recording, Looped {}).windows.push(window.number)
  }

  for recording, edit one in looped {
    // A landmark that's over in a moment is only a click, as where a loop is cut off.
    found = window.landmarks(recording)
    one.landmarks.append(found.filter(run => run.last_frame() - run.first_frame() > fade_frames))

    oldest = earliest_start(window, table.frames_of(recording))
    one.windows.retain(number => number * window_frames >= oldest)
    one.landmarks.retain(run => run.first_frame() >= oldest)
  }

  looped.retain((_, one) => one.windows.size > 0)
}

// Returns a frame before which no run that's still open began its recording, if that has so many
// frames.
fn earliest_start(window: Window, frames: Size) -> Int {
  (window.number - 1) * window_frames - max_lull_frames - longest_playing(frames)
}

// Whether enough of its recording's landmarks are at this run's offset.
fn Past.has_placed(self, run: Run) -> Bool {
  looped = @looped.get(run.recording) else return false
  own = looped.landmarks.sum(one => if is_in_step(one.votes[0], run) { one.votes.size } else { 0 })
  own >= placing_votes
}

// Whether the run has a vote in the same frame as this one, at the same offset.
fn is_in_step(vote: Vote, run: Run) -> Bool {
  // Nearly all are further off than its clock could drift, so they needn't be looked for.
  frame = vote.peak.frame()
  furthest = 2 * max_drift + clocks.loose_drift_in(frame - run.first_frame())
  (vote.offset - run.votes[0].offset).abs() <= furthest
    and run.votes_at(frame).any(own => (own.offset - vote.offset).abs() <= max_drift)
}

// Returns the last window in which its recording was a loop that wasn't followed at this run's
// offset, if the run is worth taking back through that.
fn Tracker.window_missed_by(self, run: Run) -> Size? {
  looped = try @past.looped.get(run.recording)
  missed = try looped.windows.last_where(window => {
    (start, end) = (window * window_frames, (window + 1) * window_frames)
    run.votes[0].offset < end <= run.last_frame() and run.votes_between(start, end).is_empty()
  })

  // A run that's placed is compared just where both sound, as the others have had a head start.
  // Any other is just one of the loop's turns, unless it would count as another play.
  is_worth_it = if @past.has_placed(run) {
    @stands_out(run, other => {
      4 * other.votes_during(run.span()).size >= 5 * run.votes_during(other.span()).size
    })
  } else {
    missed < first_window(run)
      and run.votes[0].place() > fade_frames
      and @stands_out(run, other => other.votes.size >= run.votes.size)
      and not @pending.any(play => {
        play.recording == run.recording
          and play.span.last >= missed * window_frames
          and follows_drowning(run, play.last_run())
      })
  }

  if is_worth_it { missed } else { none }
}

// Whether it has enough votes for a line, outside the runs of its recording that hide it.
fn Tracker.stands_out(self, run: Run, hides: fn(Run) -> Bool) -> Bool {
  hidden = merged(@runs_beside(run).filter(other => hides(other)).map(other => other.span()))
  run.votes.size - hidden.sum(span => run.votes_during(span).size) >= @min_votes
}

fn first_window(run: Run) -> Size { run.first_frame() / window_frames }

// Returns the run with any lead-in that it lacks. It's in parts, if it was drowned out.
fn Tracker.with_lead_in(self, take run: Run, table: Table) -> List<Run> {
  proved require @accepts(table) and @can_hold(run)
  claim every part in result { @can_hold(part) }

  missed = @window_missed_by(run) else return [run]

  // Any votes that it has from before that are found again.
  later = run.votes_from((missed + 1) * window_frames)
  followed = Run(run.recording, copy later)
  lead_in = @past.runs_before(followed, table)
  proof votes.stay_real(lead_in, table, @past.peaks, @peaks)
  start = @past.restart_frame(lead_in, followed, table) else 0
  var parts = List<Run>()
  for piece in lead_in {
    rest = piece.votes_from(start)
    if rest.size > 0 {
      join_across_lull(edit parts, Run(piece.recording, copy rest))
    }
  }

  join_across_lull(edit parts, followed)
  parts
}

// Returns each earlier window's run at this one's offset, in order, from its recording's start.
// They're found from the last to the first, so as to follow the clocks as they drift.
fn Past.runs_before(self, run: Run, table: Table) -> List<Run> {
  claim are_real(result, table, @peaks)

  var runs = List<Run>(), offset = median_offset(first_votes(run)), sieve = Sieve()
  for window in reverse 0..first_window(run) {
    if (window + 1) * window_frames <= offset { break }
    found = loops.look_again(@peaks, window, run.recording, offset, table, edit sieve)
    nearest = found.first() else continue
    offset = median_offset(nearest.votes)
    runs.push(nearest)
  }

  runs.reverse()
  runs
}

// Returns the votes in its first window.
fn first_votes(run: Run) -> [Vote] {
  run.votes_between(0, (first_window(run) + 1) * window_frames)
}

// If the recording was already sounding before this offset has it begin, it was stopped and started
// over, and both plays may be in step. This returns where the later one begins, which is after the
// first break of over a second.
fn Past.restart_frame(self, lead_in: [Run], run: Run, table: Table) -> Size? {
  offset = (try lead_in.first()).votes[0].offset
  if not @was_sounding(run.recording, offset, table) { return none }

  var reached = offset
  for vote in lead_in.flat_map(piece => piece.votes) + first_votes(run) {
    if vote.peak.frame() - reached > ragged_frames { return vote.peak.frame() }
    reached = vote.peak.frame()
  }

  none
}

// Whether the two seconds before this frame match any turn of the loop that opens the recording.
fn Past.was_sounding(self, recording: Size, frame: Int, table: Table) -> Bool {
  var sieve = Sieve(), count = 0
  start = max(frame - fade_frames, 0)
  for window in start / window_frames..frame.ceil_div(window_frames) {
    offset = frame - window_frames
    turns = loops.look_again(@peaks, window, recording, offset, table, edit sieve, window_frames)
    count += turns.map(turn => turn.votes_between(start, frame).size).max() else 0
  }

  count >= min_support
}

// Adds the run to the last one, unless it has been quiet for too long since that.
fn join_across_lull(edit runs: List<Run>, take run: Run) {
  if edit runs.last() is some(last)
      and last.recording == run.recording
      and follows_lull(run, last) {
    last.append(run)
  } else {
    runs.push(run)
  }
}

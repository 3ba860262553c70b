// Gives a run the loop that led into it.
//
// A loop is followed at just a few offsets, and its own may not be among them until a tune shows
// where it is. So the latest peaks are kept, and when that run closes, they're looked up again.
import ./breaks { follows_drowning, follows_lull, max_lull_frames }
import ./clips { Clip, reach }
import ./clocks { longest_playing, loose_drift_in, max_drift }
import ./peaks { Peak }
import ./plays { Play, ragged_frames }
import ./sieve { Sieve, min_support, window_frames }
import ./spans { merged }
import ./table { Table, fade_frames }
import ./votes { Quorum, Run, Vote, are_real, median_offset }
import ./windows { Window }

// This many landmark votes show a recording's place. A bare loop gets a few here and there.
const placing_votes = 12

// The numbers of the windows in which a recording was a loop, and its landmarks since then.
data Looped { windows: List<Size> = [], landmarks: List<Run> = [] }

// What a run that's still open could reach back to. `longest` is the library's longest recording,
// in frames.
pub type Past {
  longest: Size,
  pub readonly peaks: List<Peak> = [],
  looped: Map<Size, Looped> = Map(),
}

pub fn Past.new(table: Table) -> Past {
  claim result.peaks == []

  Past { longest: List.filled_by(table.recordings(), at => table.frames_of(at)).max() else 0 }
}

pub fn Past.remember(edit self, window: Window, table: Table) {
  claim every peak in @peaks { (old @peaks).has(peak) or window.peaks.has(peak) }

  clip = window.clip()
  @peaks.extend(clip.peaks[..clip.own])

  // They're dropped in bulk, so that few have to be moved.
  oldest = earliest_start(window, @longest)
  stale = @peaks.partition_point(peak => peak.frame() < oldest)
  if 2 * stale > @peaks.size { @peaks.remove_range(0, stale) }

  note_loops(edit @looped, window, table)
}

fn note_loops(edit looped: Map<Size, Looped>, window: Window, table: Table) {
  for heard in window.loops {
    looped.get_or_insert(heard.recording, Looped {}).windows.push(window.number)
  }

  for recording, edit one in looped {
    // A landmark that's over in a moment is only a click, as where a loop is cut off.
    found = window.landmarks(recording)
    one.landmarks.append(found.filter(run => run.last_frame() - run.first_frame() > fade_frames))

    oldest = earliest_start(window, table.frames_of(recording))
    one.windows.retain(number => number * window_frames >= oldest)
    one.landmarks.retain(run => run.first_frame() >= oldest)
  }

  looped.retain((_, one) => one.windows.size > 0)
}

// Returns a frame before which no run that's still open began its recording, if that has so many
// frames.
fn earliest_start(window: Window, frames: Size) -> Int {
  (window.number - 1) * window_frames - max_lull_frames - longest_playing(frames)
}

// Whether enough of its recording's landmarks are at this run's offset.
pub fn Past.has_placed(self, run: Run) -> Bool {
  looped = @looped.get(run.recording) else return false
  own = looped.landmarks.sum(one => if is_in_step(one.votes[0], run) { one.votes.size } else { 0 })
  own >= placing_votes
}

// Whether the run has a vote in the same frame as this one, at the same offset.
fn is_in_step(vote: Vote, run: Run) -> Bool {
  // Nearly all are further off than its clock could drift, so they needn't be looked for.
  frame = vote.peak.frame()
  furthest = 2 * max_drift + loose_drift_in(frame - run.first_frame())
  (vote.offset - run.votes[0].offset).abs() <= furthest
    and run.votes_at(frame).any(own => (own.offset - vote.offset).abs() <= max_drift)
}

// Returns the last window in which its recording was a loop that wasn't followed at this run's
// offset.
pub fn Past.window_missed_by(self, run: Run) -> Size? {
  looped = try @looped.get(run.recording)
  looped.windows.last_where(window => {
    (start, end) = (window * window_frames, (window + 1) * window_frames)
    run.votes[0].offset < end <= run.last_frame() and run.votes_between(start, end).is_empty()
  })
}

// Whether a run that has been placed is worth a lead-in. It's compared with the runs `beside` it
// just where both sound, as those have had a head start.
pub fn holds_its_own(run: Run, beside: [read Run], min_votes: Quorum) -> Bool {
  stronger = beside.filter(other => {
    4 * other.votes_during(run.span()).size >= 5 * run.votes_during(other.span()).size
  })

  votes_outside(run, stronger) >= min_votes
}

// A run that hasn't been placed is just one of the loop's turns. It's only worth a lead-in if it
// would get a line of its own, partway into its recording, and so count as another play.
pub fn would_count_again(
  run: Run,
  missed: Size,
  beside: [read Run],
  pending: [Play],
  min_votes: Quorum,
) -> Bool {
  missed < first_window(run)
    and run.votes[0].place() > fade_frames
    and votes_outside(run, beside.filter(other => other.votes.size >= run.votes.size)) >= min_votes
    and not pending.any(play => {
      play.recording == run.recording
        and play.span.last >= missed * window_frames
        and follows_drowning(run, play.last_run())
    })
}

fn votes_outside(run: Run, others: [read Run]) -> Int {
  run.votes.size
    - merged(others.map(other => other.span())).sum(span => run.votes_during(span).size)
}

fn first_window(run: Run) -> Size { run.first_frame() / window_frames }

// Returns the run, taken back through the window that it missed. It's in parts, if it was drowned
// out.
pub fn Past.with_lead_in(self, run: Run, missed: Size, table: Table) -> List<Run> {
  claim every part in result {
    part.recording == run.recording and every vote in part.votes {
      run.votes.has(vote) or vote.is_real(run.recording, table, @peaks)
    }
  }

  // Any votes that it has from before that are found again.
  later = run.votes_from((missed + 1) * window_frames)
  followed = Run(run.recording, copy later)
  lead_in = @runs_before(followed, table)
  start = @restart_frame(lead_in, followed, table) else 0
  var parts = List<Run>()
  for piece in lead_in {
    rest = piece.votes_from(start)
    if rest.size > 0 {
      join_across_lull(edit parts, Run(piece.recording, copy rest))
    }
  }

  join_across_lull(edit parts, followed)
  parts
}

// Returns each earlier window's run at this one's offset, in order, from its recording's start.
// They're found from the last to the first, so as to follow the clocks as they drift.
fn Past.runs_before(self, run: Run, table: Table) -> List<Run> {
  claim are_real(result, table, @peaks)
  claim every found in result { found.recording == run.recording }

  var runs = List<Run>(), offset = median_offset(first_votes(run)), sieve = Sieve()
  for window in reverse 0..first_window(run) {
    if (window + 1) * window_frames <= offset { break }
    clip = Clip(@peaks, window)
    found = clip.runs_near(run.recording, offset, reach, table, edit sieve)
    proof votes.stay_real(found, table, clip.peaks, @peaks)
    nearest = found.min_by(one => one.distance_to(offset)) else continue
    offset = median_offset(nearest.votes)
    runs.push(nearest)
  }

  runs.reverse()
  runs
}

// Returns the votes in its first window.
fn first_votes(run: Run) -> [Vote] {
  run.votes_between(0, (first_window(run) + 1) * window_frames)
}

// If the recording was already sounding before this offset has it begin, it was stopped and started
// over, and both plays may be in step. This returns where the later one begins, which is after the
// first break of over a second.
fn Past.restart_frame(self, lead_in: [Run], run: Run, table: Table) -> Size? {
  offset = (try lead_in.first()).votes[0].offset
  if not @was_sounding(run.recording, offset, table) { return none }

  var reached = offset
  for vote in lead_in.flat_map(piece => piece.votes) + first_votes(run) {
    if vote.peak.frame() - reached > ragged_frames { return vote.peak.frame() }
    reached = vote.peak.frame()
  }

  none
}

// Whether the two seconds before this frame match any turn of the loop that opens the recording.
fn Past.was_sounding(self, recording: Size, frame: Int, table: Table) -> Bool {
  var sieve = Sieve(), count = 0
  start = max(frame - fade_frames, 0)
  for window in start / window_frames..frame.ceil_div(window_frames) {
    offset = frame - window_frames
    turns = Clip(@peaks, window).runs_near(recording, offset, window_frames, table, edit sieve)
    count += turns.map(turn => turn.votes_between(start, frame).size).max() else 0
  }

  count >= min_support
}

// Adds the run to the last one, unless it has been quiet for too long since that.
fn join_across_lull(edit runs: List<Run>, take run: Run) {
  if edit runs.last() is some(last)
      and last.recording == run.recording
      and follows_lull(run, last) {
    last.append(run)
  } else {
    runs.push(run)
  }
}

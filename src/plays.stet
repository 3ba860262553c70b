// Joins the windows' runs into plays, and decides between runs that explain the same sound.
import ./breaks {
  follows_drowning, follows_lull, follows_pause, max_lull_frames, max_pause_frames, picks_up,
}
import ./clocks { longest_playing, max_drift }
import ./echoes
import ./findings { Findings, falls_short }
import ./lead_ins { Past }
import ./listen { Block }
import ./loops { Window }
import ./pairs
import ./peaks { Peak }
import ./sieve { Sieve, min_support, window_frames }
import ./spans { Span, frames_in, merged }
import ./table { Table, fade_frames }
import ./timeline { Timeline }
import ./votes { Quorum, Run, Vote, are_real, is_same_sound, median_offset, shared_peaks }

const burst_spacing = 20      // In frames, which is about three votes a second.
pub const ragged_frames = 62  // Runs over the same sound can begin or end a second apart.

// The runs in each window of a block but the last, whose pairs can end in the next block. That one
// is left until its `closing` peaks can be joined to the next block's `opening` ones.
pub type Survey {
  opening: List<Peak>,
  windows: List<Window>,
  closing: List<Peak>,
  table: ProofOnly<Table>,
  peaks: ProofOnly<List<Peak>>,
}
  claim every window in @windows { window.is_real(@table, @peaks) }
  claim every peak in @opening + @closing { @peaks.has(peak) }

spec fn Survey.is_for(self, table: Table) -> Bool {
  opaque
  identical(@table, table)
}

pub fn survey(table: Table, block: Block, peaks: [Peak]) -> Survey {
  require block.first_frame % window_frames == 0, block.frames > 0
  claim result.is_for(table) and result.peaks == peaks

  first = block.first_frame / window_frames
  last = (block.first_frame + block.frames - 1) / window_frames
  opening = peaks.partition_point(peak => peak.frame() <= block.first_frame + pairs.max_gap)
  closing = peaks.partition_point(peak => peak.frame() < last * window_frames)
  var sieve = Sieve()
  windows = List.filled_by(last - first, i => loops.search(table, peaks, first + i, edit sieve))
  Survey {
    opening: copy peaks[..opening],
    windows,
    closing: copy peaks[closing..],
    table: proof_only(table),
    peaks: proof_only(peaks),
  }
}

// Takes the surveys of a broadcast's blocks, in order, so that its peaks needn't be kept.
pub type Finder { tracker: Tracker, sieve: Sieve, closing: List<Peak>? = none }
  claim if @closing is some(closing) {
    every peak in closing { @tracker.peaks.has(peak) }
  }

pub spec fn Finder.min_votes(self) -> Int { @tracker.min_votes }

// The peaks of every block so far.
pub spec fn Finder.peaks(self) -> [Peak] { @tracker.peaks }

// Whether every block has been looked up in this table.
pub spec fn Finder.is_for(self, table: Table) -> Bool {
  opaque
  identical(@tracker.table, some(table))
}

pub fn Finder.new(table: Table, min_votes: Quorum) -> Finder {
  claim result.is_for(table) and result.min_votes() == min_votes and result.peaks() == []

  tracker = Tracker { min_votes, past: Past(table), table: proof_only(some(table)) }
  Finder { tracker, sieve: Sieve() }
}

pub fn Finder.add(edit self, table: Table, take next: Survey) {
  claim @peaks() == (old self).peaks() + (old next).peaks
  claim @min_votes() == (old self).min_votes()
  claim if (old self).is_for(table) and (old next).is_for(table) { @is_for(table) }

  @tracker.admit(next.table, next.peaks)
  @finish_block(table, next.opening)
  Survey { windows, closing, .. } = take next
  for window in take windows {
    proof votes.stay_real(window.runs, (old next).table, (old next).peaks, @tracker.peaks)
    @add_window(table, window)
  }

  @closing = closing
}

fn Finder.finish_block(edit self, table: Table, opening: [Peak]) {
  proved require every peak in opening { @tracker.peaks.has(peak) }
  claim @peaks() == (old self).peaks() and @min_votes() == (old self).min_votes()
  claim @tracker.table is none or identical(@tracker.table, old @tracker.table)
  claim if (old self).is_for(table) { @is_for(table) }

  closing = @closing.take() else return
  peaks = closing + opening
  window = loops.search(table, peaks, @tracker.windows, edit @sieve)
  @tracker.admit(proof_only(table), proof_only([]))
  proof votes.stay_real(window.runs, table, peaks, @tracker.peaks)
  @add_window(table, window)
}

fn Finder.add_window(edit self, table: Table, take window: Window) {
  proved require every run in window.runs { @tracker.can_hold(run) }
  proved require every peak in window.peaks { @tracker.peaks.has(peak) }
  claim @peaks() == (old self).peaks() and @min_votes() == (old self).min_votes()
  claim @tracker.table is none or identical(@tracker.table, old @tracker.table)
  claim if (old self).is_for(table) { @is_for(table) }

  @tracker.admit(proof_only(table), proof_only([]))
  var runs = List<Run>()
  for heard in window.loops {
    playing = @tracker.offsets_to_follow(heard.recording, table)
    runs.append(window.follow(heard, playing, table, edit @sieve))
  }

  proof votes.stay_real(runs, table, window.peaks, @tracker.peaks)
  @tracker.remember(window, table)
  runs.append(take window.runs)
  @tracker.add_window(runs, table)
}

pub fn Finder.findings(edit self, table: Table, titles: [Text]) -> Findings {
  claim if (old self).is_for(table) { result.are_real(table, (old self).peaks()) }
  claim result.are_clear(table, (old self).min_votes())

  @finish_block(table, [])
  @tracker.admit(proof_only(table), proof_only([]))
  findings.among(@tracker.finish(table), table, titles, @tracker.min_votes)
}

// A run that may go on, and the offset that it had in its latest window.
data OpenRun { run: Run, offset: Int }

// A run is open until it has been quiet for a while, and is then a part of a play. That's
// pending until its recording must have ended, and is then settled, unless it seems to be an echo.
type Tracker {
  min_votes: Quorum,
  open: List<OpenRun> = [],
  pending: List<Play> = [],
  settled: List<Play> = [],
  settled_times: Timeline = Timeline(),
  echoes: List<Play> = [],
  past: Past,
  windows: Size = 0,
  table: ProofOnly<Table?> = proof_only(none),  // It's none once two tables have been mixed.
  peaks: ProofOnly<List<Peak>> = proof_only([]),
}
  claim every peak in @past.peaks { @peaks.has(peak) }
  claim every open in @open { @can_hold(open.run) }
  claim every play in @pending {
    every run in play.runs { @can_hold(run) }
  }
  claim every play in @settled {
    every run in play.runs { @can_hold(run) }
  }
  claim every play in @echoes {
    every run in play.runs { @can_hold(run) }
  }

spec fn Tracker.can_hold(self, run: Run) -> Bool {
  if @table is some(table) { run.is_real(table, @peaks) }
}

// Whether it can hold runs that are looked up in this table.
spec fn Tracker.accepts(self, table: Table) -> Bool {
  @table is none or identical(@table, some(table))
}

spec fn Tracker.has_sources_of(self, other: Tracker) -> Bool {
  identical(@table, other.table) and @peaks == other.peaks and @min_votes == other.min_votes
}

// Notes, for the proof, where the next runs come from.
fn Tracker.admit(edit self, table: ProofOnly<Table>, peaks: ProofOnly<List<Peak>>) {
  claim @peaks == old @peaks + peaks and @min_votes == old @min_votes
  claim identical(@table, if identical(old @table, some(table)) { old @table } else { none })

  @table = proof_only(if identical(@table, some(table)) { @table } else { none })
  @peaks = proof_only(@peaks + peaks)
}

fn Tracker.remember(edit self, window: Window, table: Table) {
  proved require every peak in window.peaks { @peaks.has(peak) }
  claim @has_sources_of(old self)

  @past.remember(window, table)
}

fn Tracker.add_window(edit self, take runs: List<Run>, table: Table) {
  proved require @accepts(table), every run in runs { @can_hold(run) }
  claim @has_sources_of(old self)

  @add(runs)
  @windows += 1
  frame = @windows * window_frames - max_lull_frames
  @close_before(frame, table)
  @settle_before(frame, table)
}

fn Tracker.finish(edit self, table: Table) -> List<Play> {
  proved require @accepts(table)
  claim @has_sources_of(old self)
  claim every play in result {
    every run in play.runs { @can_hold(run) }
  }

  @close_before(Int.max_value(), table)
  @settle_before(Int.max_value(), table)
  @settled_times = Timeline()
  @settled.take()
}

fn Tracker.add(edit self, take runs: List<Run>) {
  proved require every run in runs { @can_hold(run) }
  claim @has_sources_of(old self)

  var waiting = Map<(Size, Int), Size>()
  for at, open in @open { waiting[(open.run.recording, open.offset)] = at }

  // The strongest goes first, so that a stray run beside it can't take its place.
  runs.sort_by_int(run => -run.votes.size)
  for run in take runs {
    invariant every key, at in waiting { at < @open.size and @open[at].run.recording == key.0 }

    offset = median_offset(run.votes)
    if @open_before_lull(run, offset, waiting) is some(at) {
      edit open = @open[at]
      _ = waiting.swap_remove((run.recording, open.offset))
      open.run.append(run)
      open.offset = offset
    } else {
      @open.push(OpenRun { run, offset })
    }
  }
}

// Returns the open run that this one goes on from, at nearly the same offset.
fn Tracker.open_before_lull(self, run: Run, offset: Int, waiting: Map<(Size, Int), Size>) -> Size? {
  claim if result is some(at) {
    at < @open.size
      and @open[at].run.last_frame() < run.first_frame()
      and any near: Int { waiting.get((run.recording, near)) == at }
  }

  for distance in 0..=max_drift {
    for near in [offset - distance, offset + distance] {
      at = waiting.get((run.recording, near)) else continue
      if follows_lull(run, @open[at].run) { return at }
    }
  }

  none
}

// Returns the offsets at which a recording could still be playing: those of a few plays that may
// have been drowned out, and then those of its open runs, each with the strongest first. Of two
// open runs that are as strong, the one that's earlier in the recording can go on for longer.
fn Tracker.offsets_to_follow(self, recording: Size, table: Table) -> List<Int> {
  ended = @windows * window_frames - table.frames_of(recording)
  open = @open.filter_map(one => {
    is_going = one.run.recording == recording and one.offset > ended
    if is_going { (-one.run.votes.size, one.offset) } else { none }
  })

  drowned = @pending.filter_map(play => {
    last = play.last_run()
    offset = last.votes[last.votes.size - 1].offset
    if play.recording == recording and offset > ended { (-play.vote_count(), offset) } else { none }
  })

  going = open.sorted_by(((rank, offset)) => (rank, -offset))
  (drowned.sorted().first_items(loops.max_offsets) + going).map(((_, offset)) => offset)
}

// Closes the runs whose last vote is before this frame.
fn Tracker.close_before(edit self, frame: Int, table: Table) {
  proved require @accepts(table)
  claim @has_sources_of(old self)

  // The first to end goes first, since the next may resume it.
  @open.sort_by_int(open => -open.run.last_frame())
  while @open.last() is some(last) and last.run.last_frame() < frame {
    run = @open.remove(@open.size - 1).run
    if not makes_a_play(run, @min_votes) { continue }

    // A run that's placed may only be faint for want of its lead-in.
    if @is_faint_echo(run) and not @past.has_placed(run) { continue }
    for found in take @with_lead_in(run, table) {
      var part = found
      if not makes_a_play(part, @min_votes) or @is_faint_echo(part) { continue }
      part.shrink_to_fit()
      join_across_drowning(edit @pending, part)
    }
  }
}

// Returns the run with any lead-in that it lacks, if it's worth one.
fn Tracker.with_lead_in(self, take run: Run, table: Table) -> List<Run> {
  proved require @accepts(table) and @can_hold(run)
  claim every part in result { @can_hold(part) }

  missed = @past.window_missed_by(run) else return [run]
  is_worth_it = if @past.has_placed(run) {
    lead_ins.holds_its_own(run, @runs_beside(run), @min_votes)
  } else {
    lead_ins.would_count_again(run, missed, @runs_beside(run), @pending, @min_votes)
  }

  if is_worth_it { @past.with_lead_in(run, missed, table) } else { [run] }
}

// Settles the plays that ended so long before this frame that no later run can be a part of them,
// or of another that overlaps them.
fn Tracker.settle_before(edit self, frame: Int, table: Table) {
  claim @has_sources_of(old self)

  // A play leaves the list before it's tested, so that two equal ones can't hide each other.
  var at: Size = 0
  while @pending[at..].find_where(play => play.settles_at(table) < frame) is some(skipped) {
    at += skipped
    play = @pending.swap_remove(at)
    if echoes.is_close(play, @plays_beside(play)) { @echoes.push(play) } else { @settle(play) }
  }

  // An echo waits for as long as a pause can last, in case it's the place that was played.
  while @echoes.find_where(echo => echo.settles_at(table) + max_pause_frames < frame) is some(due) {
    echo = @echoes.remove(due)
    if @is_place_of_pause(echo) { @settle(echo) }
  }
}

fn Tracker.settle(edit self, take play: Play) {
  proved require every run in play.runs { @can_hold(run) }
  claim @has_sources_of(old self)

  @settled_times.add(play.span)
  @settled.push(play)
}

// Whether this echo is the place that was played, where a song repeats itself. It is if the play
// has another side across a pause, and no play that hides it has.
fn Tracker.is_place_of_pause(self, echo: Play) -> Bool {
  @has_side_across_pause(echo) and not @settled_times.near(echo.span).any(at => {
    echoes.hides(@settled[at], echo) and @has_side_across_pause(@settled[at])
  })
}

fn Tracker.has_side_across_pause(self, play: Play) -> Bool {
  @pending.any(other => play.is_across_pause_from(other, @min_votes))
    or @settled_times.near(play.span.widened(max_pause_frames))
      .any(at => play.is_across_pause_from(@settled[at], @min_votes))
}

fn Tracker.is_faint_echo(self, run: Run) -> Bool {
  echoes.is_faint(run, @runs_beside(run), @min_votes)
}

// Returns the open and pending runs of the same recording that sound at the same time.
fn Tracker.runs_beside(self, run: Run) -> List<read Run> {
  from self

  var beside = List<read Run>()
  for open in @open {
    if open.run.recording == run.recording and open.run.overlaps(run) { beside.push(open.run) }
  }

  for play in @pending {
    if play.recording != run.recording { continue }
    for other in play.runs {
      if other.overlaps(run) { beside.push(other) }
    }
  }

  beside
}

// Returns the pending and settled plays of the same recording that sound at the same time.
fn Tracker.plays_beside(self, play: Play) -> List<read Play> {
  from self

  var beside = List<read Play>()
  for other in @pending {
    if other.is_beside(play) { beside.push(other) }
  }

  for at in @settled_times.near(play.span) {
    if @settled[at].is_beside(play) { beside.push(@settled[at]) }
  }

  beside
}

// A song with the same key and tempo gathers votes too, but slowly, and seldom for long.
pub fn makes_a_play(run: Run, min_votes: Quorum) -> Bool {
  is_sustained(run, min_votes) or has_burst(run.votes, min_votes)
}

// Whether it has so many votes that their pace doesn't matter.
pub fn is_sustained(run: Run, min_votes: Quorum) -> Bool {
  claim result == (run.votes.size >= 4 * min_votes)

  run.votes.size / 4 >= min_votes  // The product could overflow.
}

// Whether enough votes come close together.
pub fn has_burst(votes: [Vote], min_votes: Quorum) -> Bool {
  for last in min_votes - 1..votes.size {
    frames = votes[last].peak.frame() - votes[last - (min_votes - 1)].peak.frame()
    if frames <= min_votes * burst_spacing { return true }
  }

  false
}

// Runs of one recording, in order, each of which resumes the one before it. There's more than one
// if a song was drowned out for a while, and they're judged together.
pub type Play {
  pub readonly recording: Size,
  pub readonly span: Span,
  pub readonly runs: List<Run>,
} where runs.size > 0
  claim every run in @runs { run.recording == @recording }
  claim every i in 1..@runs.size { picks_up(@runs[i], @runs[i - 1]) }

pub Play is Equal

// Whether each of its runs is one of theirs.
pub spec fn Play.is_from(self, heard: [Play]) -> Bool {
  every run in @runs {
    any play in heard { play.runs.has(run) }
  }
}

pub fn Play.new(take run: Run) -> Play {
  claim result.runs == [old run]

  (recording, span) = (run.recording, run.span())
  Play { recording, span, runs: [run] }
}

pub fn Play.first_run(self) -> read Run { @runs[0] }
pub fn Play.last_run(self) -> read Run { @runs[@runs.size - 1] }

fn Play.add_after_drowning(edit self, take run: Run) {
  proved require run.recording == @recording and picks_up(run, @runs[@runs.size - 1])
  claim @runs == old @runs + [old run]

  @span.last = run.last_frame()
  @runs.push(run)
}

// Keeps only the runs first..end.
pub fn Play.with_runs(take self, first: Size, end: Size) -> Play {
  require first < end <= @runs.size
  claim result.runs == (old @runs)[first..end]

  var runs = take @runs
  runs.truncate(end)
  runs.remove_range(0, first)
  span = Span { first: runs[0].first_frame(), last: runs[runs.size - 1].last_frame() }
  Play { recording: @recording, span, runs }
}

pub fn Play.into_runs(take self) -> List<Run> { take @runs }
pub fn Play.vote_count(self) -> Int { @runs.sum(run => run.votes.size) }

// Whether they're of one recording, and overlap.
pub fn Play.is_beside(self, other: Play) -> Bool {
  @recording == other.recording and @span.overlaps(other.span)
}

// Whether they're the two sides of a pause, in either order.
pub fn Play.is_across_pause_from(self, other: Play, min_votes: Quorum) -> Bool {
  @recording == other.recording
    and (follows_pause(@first_run(), other.last_run(), min_votes)
      or follows_pause(other.first_run(), @last_run(), min_votes))
}

fn Play.settles_at(self, table: Table) -> Int {
  @span.last + longest_playing(table.frames_of(@recording))
}

// Adds the run to the strongest play that it resumes, or else makes it a play of its own.
fn join_across_drowning(edit plays: List<Play>, take run: Run) {
  claim every play in plays {
    every part in play.runs {
      part == old run or any before in old plays { before.runs.has(part) }
    }
  }

  var resumed: Size? = none
  for at, play in plays {
    invariant if resumed is some(best) {
      best < plays.size
        and plays[best].recording == run.recording
        and picks_up(run, plays[best].runs[plays[best].runs.size - 1])
    }

    if play.recording != run.recording or not follows_drowning(run, play.last_run()) { continue }

    if resumed is not some(best) or play.vote_count() > plays[best].vote_count() { resumed = at }
  }

  if resumed is some(at) { plays[at].add_after_drowning(run) } else { plays.push(Play(run)) }
}

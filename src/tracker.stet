// Joins each window's runs to those before them, and gathers them into plays.
import ./breaks { follows_lull, max_lull_frames, max_pause_frames }
import ./clocks { longest_playing, max_drift }
import ./echoes
import ./lead_ins { Past }
import ./loops
import ./peaks { Peak }
import ./plays { Play, join_across_drowning, makes_a_play }
import ./sieve { window_frames }
import ./table { Table }
import ./timeline { Timeline }
import ./votes { Quorum, Run, median_offset }
import ./windows { Window }

// A run that may go on, and the offset that it had in its latest window.
pub data OpenRun { run: Run, offset: Int }

// A run is open until it has been quiet for longer than a lull, and then joins a play. That's
// pending until its recording must have ended, and is then settled, unless it seems to be an echo.
pub type Tracker {
  pub readonly min_votes: Quorum,
  pub readonly open: List<OpenRun> = [],
  pub readonly pending: List<Play> = [],
  settled: List<Play> = [],
  settled_times: Timeline = Timeline(),
  echoes: List<Play> = [],
  past: Past,
  pub readonly windows: Size = 0,
  // It's none once two tables have been mixed.
  pub readonly table: ProofOnly<Table?> = proof_only(none),
  pub readonly peaks: ProofOnly<List<Peak>> = proof_only([]),
}
  claim every peak in @past.peaks { @peaks.has(peak) }
  claim every open in @open { @can_hold(open.run) }
  claim every play in @pending {
    every run in play.runs { @can_hold(run) }
  }
  claim every play in @settled {
    every run in play.runs { @can_hold(run) }
  }
  claim every play in @echoes {
    every run in play.runs { @can_hold(run) }
  }

pub spec fn Tracker.can_hold(self, run: Run) -> Bool {
  if @table is some(table) { run.is_real(table, @peaks) }
}

// Whether it can hold runs that are looked up in this table.
pub spec fn Tracker.accepts(self, table: Table) -> Bool {
  @table is none or identical(@table, some(table))
}

pub spec fn Tracker.has_sources_of(self, other: Tracker) -> Bool {
  identical(@table, other.table) and @peaks == other.peaks and @min_votes == other.min_votes
}

pub fn Tracker.new(table: Table, min_votes: Quorum) -> Tracker {
  claim identical(result.table, some(table))
    and result.peaks == []
    and result.min_votes == min_votes

  Tracker { min_votes, past: Past(table), table: proof_only(some(table)) }
}

// Notes, for the proof, where the next runs come from.
pub fn Tracker.admit(edit self, table: ProofOnly<Table>, peaks: ProofOnly<List<Peak>>) {
  claim @peaks == old @peaks + peaks and @min_votes == old @min_votes
  claim identical(@table, if identical(old @table, some(table)) { old @table } else { none })

  @table = proof_only(if identical(@table, some(table)) { @table } else { none })
  @peaks = proof_only(@peaks + peaks)
}

pub fn Tracker.remember(edit self, window: Window, table: Table) {
  proved require every peak in window.peaks { @peaks.has(peak) }
  claim @has_sources_of(old self)

  @past.remember(window, table)
}

pub fn Tracker.add_window(edit self, take runs: List<Run>, table: Table) {
  proved require @accepts(table), every run in runs { @can_hold(run) }
  claim @has_sources_of(old self)

  @add(runs)
  @windows += 1
  frame = @windows * window_frames - max_lull_frames
  @close_before(frame, table)
  @settle_before(frame, table)
}

pub fn Tracker.finish(edit self, table: Table) -> List<Play> {
  proved require @accepts(table)
  claim @has_sources_of(old self)
  claim every play in result {
    every run in play.runs { @can_hold(run) }
  }

  @close_before(Int.max_value(), table)
  @settle_before(Int.max_value(), table)
  @settled_times = Timeline()
  @settled.take()
}

fn Tracker.add(edit self, take runs: List<Run>) {
  proved require every run in runs { @can_hold(run) }
  claim @has_sources_of(old self)

  var waiting = Map<(Size, Int), Size>()
  for at, open in @open { waiting[(open.run.recording, open.offset)] = at }

  // The strongest goes first, so that a stray run beside it can't take its place.
  runs.sort_by_int(run => -run.votes.size)
  for run in take runs {
    invariant every key, at in waiting { at < @open.size and @open[at].run.recording == key.0 }

    offset = median_offset(run.votes)
    if @open_before_lull(run, offset, waiting) is some(at) {
      edit open = @open[at]
      _ = waiting.swap_remove((run.recording, open.offset))
      open.run.append(run)
      open.offset = offset
    } else {
      @open.push(OpenRun { run, offset })
    }
  }
}

// Returns the open run that this one goes on from, at nearly the same offset.
fn Tracker.open_before_lull(self, run: Run, offset: Int, waiting: Map<(Size, Int), Size>) -> Size? {
  claim if result is some(at) {
    at < @open.size
      and @open[at].run.last_frame() < run.first_frame()
      and any near: Int { waiting.get((run.recording, near)) == at }
  }

  for distance in 0..=max_drift {
    for near in [offset - distance, offset + distance] {
      at = waiting.get((run.recording, near)) else continue
      if follows_lull(run, @open[at].run) { return at }
    }
  }

  none
}

// Returns the offsets at which a recording could still be playing: those of a few plays that may
// have been drowned out, and then those of its open runs, each with the strongest first. Of two
// open runs that are as strong, the one that's earlier in the recording can go on for longer.
pub fn Tracker.offsets_to_follow(self, recording: Size, table: Table) -> List<Int> {
  ended = @windows * window_frames - table.frames_of(recording)
  open = @open.filter_map(one => {
    is_going = one.run.recording == recording and one.offset > ended
    if is_going { (-one.run.votes.size, one.offset) } else { none }
  })

  drowned = @pending.filter_map(play => {
    last = play.last_run()
    offset = last.votes[last.votes.size - 1].offset
    if play.recording == recording and offset > ended { (-play.vote_count(), offset) } else { none }
  })

  going = open.sorted_by(((rank, offset)) => (rank, -offset))
  (drowned.sorted().first_items(loops.max_offsets) + going).map(((_, offset)) => offset)
}

// Closes the runs whose last vote is before this frame.
fn Tracker.close_before(edit self, frame: Int, table: Table) {
  proved require @accepts(table)
  claim @has_sources_of(old self)

  // The first to end goes first, since the next may resume it.
  @open.sort_by_int(open => -open.run.last_frame())
  while @open.last() is some(last) and last.run.last_frame() < frame {
    run = @open.remove(@open.size - 1).run
    if not makes_a_play(run, @min_votes) { continue }

    // A run that's placed may only be faint for want of its lead-in.
    if @is_faint_echo(run) and not @past.has_placed(run) { continue }
    for found in take @with_lead_in(run, table) {
      var part = found
      if not makes_a_play(part, @min_votes) or @is_faint_echo(part) { continue }
      part.shrink_to_fit()
      join_across_drowning(edit @pending, part)
    }
  }
}

// Returns the run with any lead-in that it lacks, if it's worth one.
fn Tracker.with_lead_in(self, take run: Run, table: Table) -> List<Run> {
  proved require @accepts(table) and @can_hold(run)
  claim every part in result { @can_hold(part) }

  missed = @past.window_missed_by(run) else return [run]
  is_worth_it = if @past.has_placed(run) {
    lead_ins.holds_its_own(run, @runs_beside(run), @min_votes)
  } else {
    lead_ins.would_count_again(run, missed, @runs_beside(run), @pending, @min_votes)
  }

  if is_worth_it { @past.with_lead_in(run, missed, table) } else { [run] }
}

// Settles the plays that ended so long before this frame that no later run can be a part of them,
// or of another that overlaps them.
fn Tracker.settle_before(edit self, frame: Int, table: Table) {
  claim @has_sources_of(old self)

  // A play leaves the list before it's tested, so that two equal ones can't hide each other.
  var at: Size = 0
  while @pending[at..].find_where(play => settles_at(play, table) < frame) is some(skipped) {
    at += skipped
    play = @pending.swap_remove(at)
    if echoes.is_close(play, @plays_beside(play)) { @echoes.push(play) } else { @settle(play) }
  }

  // An echo waits for as long as a pause can last, in case it's the place that was played.
  while @echoes.find_where(echo => settles_at(echo, table) + max_pause_frames < frame)
      is some(due) {
    echo = @echoes.remove(due)
    if @is_place_of_pause(echo) { @settle(echo) }
  }
}

fn settles_at(play: Play, table: Table) -> Int {
  play.span.last + longest_playing(table.frames_of(play.recording))
}

fn Tracker.settle(edit self, take play: Play) {
  proved require every run in play.runs { @can_hold(run) }
  claim @has_sources_of(old self)

  @settled_times.add(play.span)
  @settled.push(play)
}

// Whether this echo is the place that was played, where a song repeats itself. It is if the play
// has another side across a pause, and no play that hides it has.
fn Tracker.is_place_of_pause(self, echo: Play) -> Bool {
  @has_side_across_pause(echo) and not @settled_times.near(echo.span).any(at => {
    echoes.hides(@settled[at], echo) and @has_side_across_pause(@settled[at])
  })
}

fn Tracker.has_side_across_pause(self, play: Play) -> Bool {
  @pending.any(other => play.is_across_pause_from(other, @min_votes))
    or @settled_times.near(play.span.widened(max_pause_frames))
      .any(at => play.is_across_pause_from(@settled[at], @min_votes))
}

fn Tracker.is_faint_echo(self, run: Run) -> Bool {
  echoes.is_faint(run, @runs_beside(run), @min_votes)
}

// Returns the open and pending runs of the same recording that sound at the same time.
fn Tracker.runs_beside(self, run: Run) -> List<read Run> {
  from self

  var beside = List<read Run>()
  for open in @open {
    if open.run.recording == run.recording and open.run.overlaps(run) { beside.push(open.run) }
  }

  for play in @pending {
    if play.recording != run.recording { continue }
    for other in play.runs {
      if other.overlaps(run) { beside.push(other) }
    }
  }

  beside
}

// Returns the pending and settled plays of the same recording that sound at the same time.
fn Tracker.plays_beside(self, play: Play) -> List<read Play> {
  from self

  var beside = List<read Play>()
  for other in @pending {
    if other.is_beside(play) { beside.push(other) }
  }

  for at in @settled_times.near(play.span) {
    if @settled[at].is_beside(play) { beside.push(@settled[at]) }
  }

  beside
}

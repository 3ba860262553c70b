// Searches a window, and follows a loop at just a few offsets, though it matches at hundreds.
//
// Which offsets are worth following depends on all that has been heard, but the windows are
// searched ahead, on every core. So a window keeps its peaks, and if a loop sounds in it, they're
// looked up again at those offsets when its turn comes.
import ./pairs { stored_partners }
import ./peaks { Peak }
import ./sieve { Sieve, diagonal_of, is_real_hit, min_support, peak_of, window_frames }
import ./spans { Span }
import ./table { Table, fade_frames }
import ./votes { Run, are_real, median_offset }

// A recording is a loop wherever its peaks have more hits than this, on average. A peak has about
// three for each time that its sound is repeated.
const max_hits = 72
const rare_hits = 16  // A peak with no more than this helps to tell one repeat from another.

pub const max_offsets = 4  // How many offsets are tried for each reason.
const reach = 4            // In frames on each side of an offset, which allows for the clocks.

// Between them, the `offsets` explain most of the peaks that match the loop. `landmarks` are the
// votes for what it seldom repeats, such as a melody over a looped beat. The best come first.
pub data Loop { recording: Size, offsets: List<Int>, landmarks: List<Run> }

// `runs` has none of the loops'. `peaks` goes on past the window, as far as its pairs reach.
pub data Window { number: Size, runs: List<Run>, loops: List<Loop>, peaks: List<Peak> }

pub spec fn Window.is_real(self, table: Table, peaks: [Peak]) -> Bool {
  are_real(@runs, table, peaks) and every peak in @peaks { peaks.has(peak) }
}

pub fn search(table: Table, all: [Peak], number: Size, edit sieve: Sieve) -> Window {
  claim result.is_real(table, all)

  (peaks, count) = votes.from_window(all, number)
  sieve.look_up(table, peaks, count)
  loops = loops_among(sieve.hits, table, peaks, number)
  runs = if loops.is_empty() {
    votes.runs_from(sieve.hits, table, peaks)
  } else {
    runs_beside(loops, sieve.hits, table, peaks)
  }

  proof votes.stay_real(runs, table, peaks, all)
  Window { number, runs, loops, peaks: copy peaks }
}

// Returns the other recordings' runs. Most of the loops' hits are skipped before they make any.
fn runs_beside(loops: [Loop], hits: [u64], table: Table, peaks: [Peak]) -> List<Run> {
  proved require every hit in hits { is_real_hit(table, peaks, hit) }
  claim are_real(result, table, peaks)

  var others = List<u64>(), done: Size = 0
  for one in loops {
    (start, end) = hits_inside(one.recording, hits, table)
    others.extend(hits[done..start])
    done = end
  }

  others.extend(hits[done..])
  var runs = votes.runs_from(others, table, peaks)
  runs.retain(run => not loops.any(one => one.recording == run.recording))
  runs
}

// Returns the range of the hits whose diagonals are in the recording for the whole window.
fn hits_inside(recording: Size, hits: [u64], table: Table) -> (Size, Size) {
  (low, high) = (table.boundaries[recording], Int(table.boundaries[recording + 1]) - window_frames)
  start = hits.partition_point(hit => diagonal_of(hit) < low)
  (start, start + hits[start..].partition_point(hit => diagonal_of(hit) <= high))
}

// A diagonal that's within a window of a recording's end has hits in the next one too.
fn hits_for(recording: Size, hits: [u64], table: Table, peaks: [Peak]) -> List<u64> {
  claim every hit in result { hits.has(hit) }

  (low, high) = (Int(table.boundaries[recording]), Int(table.boundaries[recording + 1]))
  (start, end) = hits_inside(recording, hits, table)
  first = hits[..start].partition_point(hit => diagonal_of(hit) <= low - window_frames)
  last = end + hits[end..].partition_point(hit => diagonal_of(hit) < high)
  var own = hits[first..start].filter(hit => low <= position_of(hit, peaks) < high)
  own.extend(hits[start..end])
  own.append(hits[end..last].filter(hit => position_of(hit, peaks) < high))
  own
}

fn position_of(hit: u64, peaks: [Peak]) -> Int {
  diagonal_of(hit) + peaks[peak_of(hit)].frame() % window_frames
}

// Returns them in order of recording.
fn loops_among(hits: [u64], table: Table, peaks: [Peak], window: Size) -> List<Loop> {
  proved require every hit in hits { is_real_hit(table, peaks, hit) }

  // A loop has too many hits to fall between two of these.
  var recordings = List<Size>()
  for at in 0..hits.size by max_hits * min_support {
    recordings.push_unique(table.recording_at(u32(position_of(hits[at], peaks))))
  }

  recordings.sorted().filter_map(recording => {
    own = hits_for(recording, hits, table, peaks)
    if own.size <= max_hits * min_support { return none }

    var counts = List.filled(peaks.size, 0)
    for hit in own { counts[peak_of(hit)] += 1 }
    if own.size <= max_hits * counts.count(count => count > 0) { return none }

    rare = own.filter(hit => counts[peak_of(hit)] <= rare_hits)
    landmarks = votes.runs_from(rare, table, peaks)
      .filter(run => run.votes.size >= min_support)
      .sorted_by(run => -run.votes.size)
    first_offset = window * window_frames + table.boundaries[recording]
    Loop {
      recording,
      offsets: best_diagonals(own, counts).map(diagonal => first_offset - diagonal),
      landmarks: copy landmarks.first_items(max_offsets),
    }
  })
}

// Each diagonal has the most hits for the peaks that those before it leave unexplained. Of two with
// as many, the first is earlier in the recording, so it can go on for longer. `counts` has how many
// hits each peak has.
fn best_diagonals(hits: [u64], take counts: List<Int>) -> List<Int> {
  var diagonals = List<Int>()
  while diagonals.size < max_offsets and 32 * counts.sum() > hits.size {
    // A play's hits may be split between two diagonals.
    var best = 0, most = 0, diagonal = Int.min_value(), count = 0, before = 0
    for hit in hits {
      if diagonal_of(hit) != diagonal {
        before = if diagonal_of(hit) - 1 == diagonal { count } else { 0 }
        (diagonal, count) = (diagonal_of(hit), 0)
      }

      count += Int(counts[peak_of(hit)] > 0)
      if before + count > most { (best, most) = (diagonal, before + count) }
    }

    diagonals.push(best)
    for hit in hits[hits.partition_point(hit => diagonal_of(hit) < best - 1)..] {
      if diagonal_of(hit) > best + 1 { break }
      counts[peak_of(hit)] = 0
    }
  }

  diagonals
}

// Returns the loop's runs at the offsets that it has been `playing` at, and at any others that it
// takes to explain this window.
pub fn Window.follow(
  self,
  heard: Loop,
  playing: [Int],
  table: Table,
  edit sieve: Sieve,
) -> List<Run> {
  claim are_real(result, table, @peaks)

  var found = List<Run>()
  for offset in playing {
    if found.size < 2 * max_offsets { @add_runs_at(edit found, heard, offset, table, edit sieve) }
  }

  for offset in heard.offsets {
    for run in @runs_near(heard.recording, offset, 1, table, edit sieve) {
      if @opening_for(run, found, table, edit sieve) is some(opening) { found.push(opening) }

      // A repeat may match a few more peaks than the place that's played, as the frames fall.
      unexplained = run.votes.count(vote => not found.any(other => other.has_peak(vote.peak)))
      if unexplained >= max(min_support, run.votes.size / 3) { found.push(run) }
    }
  }

  for landmark in heard.landmarks {
    @add_runs_at(edit found, heard, median_offset(landmark.votes), table, edit sieve)
  }

  found
}

fn Window.add_runs_at(
  self,
  edit found: List<Run>,
  heard: Loop,
  offset: Int,
  table: Table,
  edit sieve: Sieve,
) {
  claim if are_real(old found, table, @peaks) { are_real(found, table, @peaks) }

  if found.any(run => distance(run, offset) <= reach) { return }
  found.append(@runs_near(heard.recording, offset, reach, table, edit sieve))
}

// Where a loop is heard anew, it's most likely being played from its start. If `run` is heard where
// none of those `found` is, this returns the run that explains it that way.
fn Window.opening_for(self, run: Run, found: [Run], table: Table, edit sieve: Sieve) -> Run? {
  claim if result is some(opening) { opening.is_real(table, @peaks) }

  anew = run.votes
    .map(vote => vote.peak.frame())
    .filter(frame => not found.any(other => other.span().has(frame)))
  if anew.size < min_support { return none }

  // With no gap, it starts again just where it ends, which is a little after its last vote.
  again = found
    .map(other => median_offset(other.votes) + table.frames_of(run.recording))
    .first_where(end => anew[0] <= end <= anew[0] + fade_frames / 2)
  (start, frames) = if again is some(end) { (end, reach) } else { (anew[0], fade_frames) }
  heard = Span { first: anew[0], last: run.last_frame() }
  @runs_near(run.recording, start, frames, table, edit sieve)
    .filter(opening => 2 * opening.votes_during(heard).size > anew.size)
    .min_by(opening => distance(opening, start))
}

// Returns the votes for what the recording seldom repeats, whether or not it's a loop here.
pub fn Window.landmarks(self, recording: Size) -> List<Run> {
  if @loops.first_where(one => one.recording == recording) is some(heard) {
    return copy heard.landmarks
  }

  var repeats = Map<Peak, Int>()
  for run in @runs {
    if run.recording != recording { continue }
    for vote in run.votes { repeats.increment(vote.peak) }
  }

  rare = repeats.filter((_, count) => stored_partners * count <= rare_hits)
  @runs.filter_map(run => {
    if run.recording != recording or rare.size < min_support { return none }
    telling = run.votes.filter(vote => rare.has(vote.peak))
    if telling.size >= min_support { Run(recording, telling) } else { none }
  })
}

// Looks up a window of these peaks again, for the recording's runs within so many frames of an
// offset. The nearest come first.
pub fn look_again(
  all: [Peak],
  number: Size,
  recording: Size,
  offset: Int,
  table: Table,
  edit sieve: Sieve,
  frames: Size = reach,
) -> List<Run> {
  claim are_real(result, table, all)

  window = Window { number, runs: [], loops: [], peaks: copy votes.from_window(all, number).0 }
  runs = window.runs_near(recording, offset, frames, table, edit sieve)
  runs.sorted_by(run => distance(run, offset))
}

fn distance(run: Run, offset: Int) -> Int { (median_offset(run.votes) - offset).abs() }

fn Window.runs_near(
  self,
  recording: Size,
  offset: Int,
  frames: Size,
  table: Table,
  edit sieve: Sieve,
) -> List<Run> {
  claim are_real(result, table, @peaks)

  (_, count) = votes.from_window(@peaks, @number)
  diagonal = @number * window_frames + table.boundaries[recording] - offset
  sieve.look_between(table, @peaks, count, diagonal - frames, diagonal + frames)
  votes.runs_from(sieve.hits, table, @peaks).filter(run => run.recording == recording)
}

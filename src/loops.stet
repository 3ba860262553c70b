// Finds the loops in a window, and follows each at just a few offsets, though it matches at
// hundreds.
//
// Which offsets are worth following depends on all that has been heard, but the windows are
// searched ahead, on every core. So a window keeps its peaks, and if a loop sounds in it, they're
// looked up again at those offsets when its turn comes.
import ./clips { Clip, reach }
import ./landmarks
import ./peaks { Peak }
import ./sieve { Sieve, diagonal_of, is_real_hit, min_support, peak_of, window_frames }
import ./spans { Span }
import ./table { Table, fade_frames }
import ./votes { Run, are_real, median_offset }

// A recording is a loop wherever its peaks have more hits than this, on average. A peak has about
// three for each time that its sound is repeated.
const max_hits = 72

pub const max_offsets = 4  // How many offsets are tried for each reason.

// Once the peaks that are left unexplained have no more than one in this many of a loop's hits,
// they're taken for strays, and no offset is sought for them.
const stray_share = 32

// Between them, the `offsets` explain most of the peaks that match the loop. Those and its
// `landmarks` have the best first.
pub data Loop { recording: Size, offsets: List<Int>, landmarks: List<Run> }

// Returns the loops that a window's hits show, in order of recording.
pub fn among(hits: [u64], table: Table, clip: Clip) -> List<Loop> {
  proved require every hit in hits { is_real_hit(table, clip.peaks, hit) }

  peaks = clip.peaks

  // A loop has too many hits to fall between two of these.
  var recordings = List<Size>()
  for at in 0..hits.size by max_hits * min_support {
    recordings.push_unique(table.recording_at(u32(position_of(hits[at], peaks))))
  }

  recordings.sorted().filter_map(recording => {
    own = hits_for(recording, hits, table, peaks)
    if own.size <= max_hits * min_support { return none }

    var counts = List.filled(peaks.size, 0)
    for hit in own { counts[peak_of(hit)] += 1 }
    if own.size <= max_hits * counts.count(count => count > 0) { return none }

    marks = landmarks.among_hits(own, counts, table, peaks).sorted_by(run => -run.votes.size)
    first_offset = clip.window * window_frames + table.boundaries[recording]
    Loop {
      recording,
      offsets: best_diagonals(own, counts).map(diagonal => first_offset - diagonal),
      landmarks: copy marks.first_items(max_offsets),
    }
  })
}

// Returns the other recordings' runs. Most of the loops' hits are skipped before they make any.
pub fn runs_beside(loops: [Loop], hits: [u64], table: Table, peaks: [Peak]) -> List<Run> {
  proved require every hit in hits { is_real_hit(table, peaks, hit) }
  claim are_real(result, table, peaks)

  var others = List<u64>(), done: Size = 0
  for one in loops {
    (start, end) = hits_inside(one.recording, hits, table)
    others.extend(hits[done..start])
    done = end
  }

  others.extend(hits[done..])
  var runs = votes.runs_from(others, table, peaks)
  runs.retain(run => not loops.any(one => one.recording == run.recording))
  runs
}

// Returns the range of the hits whose diagonals are in the recording for the whole window.
fn hits_inside(recording: Size, hits: [u64], table: Table) -> (Size, Size) {
  (low, high) = (table.boundaries[recording], Int(table.boundaries[recording + 1]) - window_frames)
  start = hits.partition_point(hit => diagonal_of(hit) < low)
  (start, start + hits[start..].partition_point(hit => diagonal_of(hit) <= high))
}

// A diagonal that's within a window of a recording's end has hits in the next one too.
fn hits_for(recording: Size, hits: [u64], table: Table, peaks: [Peak]) -> List<u64> {
  claim every hit in result { hits.has(hit) }

  (low, high) = (Int(table.boundaries[recording]), Int(table.boundaries[recording + 1]))
  (start, end) = hits_inside(recording, hits, table)
  first = hits[..start].partition_point(hit => diagonal_of(hit) <= low - window_frames)
  last = end + hits[end..].partition_point(hit => diagonal_of(hit) < high)
  var own = hits[first..start].filter(hit => low <= position_of(hit, peaks) < high)
  own.extend(hits[start..end])
  own.append(hits[end..last].filter(hit => position_of(hit, peaks) < high))
  own
}

fn position_of(hit: u64, peaks: [Peak]) -> Int {
  diagonal_of(hit) + peaks[peak_of(hit)].frame() % window_frames
}

// Each diagonal has the most hits for the peaks that those before it leave unexplained. Of two with
// as many, the first is earlier in the recording, so it can go on for longer. `counts` has how many
// hits each peak has.
fn best_diagonals(hits: [u64], take counts: List<Int>) -> List<Int> {
  var diagonals = List<Int>()
  while diagonals.size < max_offsets and stray_share * counts.sum() > hits.size {
    // A play's hits may be split between two diagonals.
    var best = 0, most = 0, diagonal = Int.min_value(), count = 0, before = 0
    for hit in hits {
      if diagonal_of(hit) != diagonal {
        before = if diagonal_of(hit) - 1 == diagonal { count } else { 0 }
        (diagonal, count) = (diagonal_of(hit), 0)
      }

      count += Int(counts[peak_of(hit)] > 0)
      if before + count > most { (best, most) = (diagonal, before + count) }
    }

    diagonals.push(best)
    for hit in hits[hits.partition_point(hit => diagonal_of(hit) < best - 1)..] {
      if diagonal_of(hit) > best + 1 { break }
      counts[peak_of(hit)] = 0
    }
  }

  diagonals
}

// Returns its runs at the offsets that it has been `playing` at, and at any others that it takes to
// explain this window.
pub fn Loop.follow(self, clip: Clip, playing: [Int], table: Table, edit sieve: Sieve) -> List<Run> {
  claim are_real(result, table, clip.peaks)

  var found = List<Run>()
  for offset in playing {
    if found.size < 2 * max_offsets { @add_runs_at(edit found, offset, clip, table, edit sieve) }
  }

  for offset in @offsets {
    for run in clip.runs_near(@recording, offset, 1, table, edit sieve) {
      if opening_for(run, found, clip, table, edit sieve) is some(opening) { found.push(opening) }

      // A repeat may match a few more peaks than the place that's played, as the frames fall.
      unexplained = run.votes.count(vote => not found.any(other => other.has_peak(vote.peak)))
      if unexplained >= max(min_support, run.votes.size / 3) { found.push(run) }
    }
  }

  for landmark in @landmarks {
    @add_runs_at(edit found, median_offset(landmark.votes), clip, table, edit sieve)
  }

  found
}

fn Loop.add_runs_at(
  self,
  edit found: List<Run>,
  offset: Int,
  clip: Clip,
  table: Table,
  edit sieve: Sieve,
) {
  claim if are_real(old found, table, clip.peaks) { are_real(found, table, clip.peaks) }

  if found.any(run => run.distance_to(offset) <= reach) { return }
  found.append(clip.runs_near(@recording, offset, reach, table, edit sieve))
}

// Where a loop is heard anew, it's most likely being played from its start. If `run` is heard where
// none of those `found` is, this returns the run that explains it that way.
fn opening_for(run: Run, found: [Run], clip: Clip, table: Table, edit sieve: Sieve) -> Run? {
  claim if result is some(opening) { opening.is_real(table, clip.peaks) }

  anew = run.votes
    .map(vote => vote.peak.frame())
    .filter(frame => not found.any(other => other.span().has(frame)))
  if anew.size < min_support { return none }

  // With no gap, it starts again just where it ends, which is a little after its last vote.
  again = found
    .map(other => median_offset(other.votes) + table.frames_of(run.recording))
    .first_where(end => anew[0] <= end <= anew[0] + fade_frames / 2)
  (start, frames) = if again is some(end) { (end, reach) } else { (anew[0], fade_frames) }
  heard = Span { first: anew[0], last: run.last_frame() }
  clip.runs_near(run.recording, start, frames, table, edit sieve)
    .filter(opening => 2 * opening.votes_during(heard).size > anew.size)
    .min_by(opening => opening.distance_to(start))
}

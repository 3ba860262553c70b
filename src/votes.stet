// Turns a window's hits into runs of votes that agree on timing.
import sorted/numbers
import ./peaks { Peak }
import ./sieve { diagonal_of, is_found, is_real_hit, min_support, peak_of, window_frames }
import ./spans { Span }
import ./table { Table, fade_frames }

// How many votes a title needs.
pub type Quorum = Int where it >= 1, "has to be at least 1"

// A peak of the broadcast that began a matching pair. `offset` is the frame of the broadcast at
// which the recording would have started.
pub data Vote { peak: Peak, offset: Int }

// How many frames into the recording it is.
pub fn Vote.place(self) -> Int { @peak.frame() - @offset }

pub fn Vote.is_in(self, any_of: [Span]) -> Bool { any_of.any(span => span.has(@peak.frame())) }

// Whether a pair of the broadcast's peaks begins with this one, and the table has that very pair in
// the recording, at the frame that the offset gives.
pub spec fn Vote.is_real(self, recording: Int, table: Table, peaks: [Peak]) -> Bool {
  opaque
  if not (0 <= recording < table.boundaries.size - 1) { return false }
  position = table.boundaries[recording] + @peak.frame() - @offset
  table.boundaries[recording] <= position < table.boundaries[recording + 1]
    and peaks.has(@peak)
    and is_found(table, peaks, @peak, position)
}

pub spec fn Run.is_real(self, table: Table, peaks: [Peak]) -> Bool {
  every vote in @votes { vote.is_real(@recording, table, peaks) }
}

pub spec fn are_real(runs: [Run], table: Table, peaks: [Peak]) -> Bool {
  every run in runs { run.is_real(table, peaks) }
}

pub proof fn stay_real(runs: [Run], table: Table, peaks: [Peak], more: [Peak]) {
  require are_real(runs, table, peaks), every peak in peaks { more.has(peak) }
  claim are_real(runs, table, more)
}

// Votes for one recording at nearly the same offset.
pub type Run { pub readonly recording: Size, pub readonly votes: List<Vote> } where votes.size > 0
  // They're in order, and no peak votes twice.
  claim is_in_order(@votes)

pub Run is Equal

pub spec fn is_in_order(votes: [Vote]) -> Bool {
  every j in 0..votes.size {
    every i in 0..j { votes[i].peak < votes[j].peak }
  }
}

pub fn Run.new(recording: Size, take votes: List<Vote>) -> Run {
  proved require is_in_order(votes)

  Run { recording, votes }
}

pub fn Run.append(edit self, take later: Run) {
  proved require later.recording == @recording and @last_frame() < later.first_frame()

  @votes.append(later.votes)
}

pub fn Run.shrink_to_fit(edit self) { @votes.shrink_to_fit() }

pub spec fn Run.includes(self, part: Run) -> Bool {
  part.recording == @recording and every vote in part.votes { @votes.has(vote) }
}

pub fn Run.first_frame(self) -> Size { @votes[0].peak.frame() }
pub fn Run.last_frame(self) -> Size { @votes[@votes.size - 1].peak.frame() }
pub fn Run.span(self) -> Span { Span { first: @first_frame(), last: @last_frame() } }
pub fn Run.overlaps(self, other: Run) -> Bool { @span().overlaps(other.span()) }

// A run is taken to have reached its recording's start or end if a vote comes within a fade of it.
pub fn Run.with_fades(self, table: Table) -> Span {
  start = @votes[0].offset
  end = @votes[@votes.size - 1].offset + table.frames_of(@recording)
  Span {
    first: if @first_frame() - start <= fade_frames { start } else { @first_frame() },
    last: if end - @last_frame() <= fade_frames { end } else { @last_frame() },
  }
}

// Returns the votes in the frames start..end.
pub fn Run.votes_between(self, start: Int, end: Int) -> [Vote] {
  rest = @votes_from(start)
  rest[..rest.partition_point(vote => vote.peak.frame() < end)]
}

pub fn Run.votes_from(self, frame: Int) -> [Vote] {
  @votes[@votes.partition_point(vote => vote.peak.frame() < frame)..]
}

pub fn Run.votes_during(self, span: Span) -> [Vote] { @votes_between(span.first, span.last + 1) }
pub fn Run.votes_at(self, frame: Int) -> [Vote] { @votes_between(frame, frame + 1) }

pub fn Run.has_peak(self, peak: Peak) -> Bool {
  @votes_at(peak.frame()).any(vote => vote.peak == peak)
}

// How many frames its middle offset is from this one.
pub fn Run.distance_to(self, offset: Int) -> Int { (median_offset(@votes) - offset).abs() }

// Counts the peaks that vote in both.
pub fn shared_peaks(a: Run, b: Run) -> Int {
  if not a.overlaps(b) { return 0 }

  var shared = 0, at: Size = 0
  for vote in a.votes {
    while at < b.votes.size and b.votes[at].peak < vote.peak { at += 1 }
    shared += Int(at < b.votes.size and b.votes[at].peak == vote.peak)
  }

  shared
}

// Whether the two runs come from the same sound, where they overlap. Two recordings that really
// sound at once have different peaks, and a station doesn't play one over itself.
pub fn is_same_sound(run: Run, other: Run) -> Bool {
  if not run.overlaps(other) { return false }
  if run.recording == other.recording { return true }
  shared = shared_peaks(run, other)
  shared > 0 and 4 * shared >= run.votes_during(other.span()).size
}

// Returns the offset that's in the middle of the votes' offsets.
pub fn median_offset(votes: [Vote]) -> Int {
  require votes.size > 0
  claim any vote in votes { vote.offset == result }

  votes.map(vote => vote.offset).sorted()[votes.size / 2]
}

// Returns the runs that a window's hits make, in order of recording and then of offset.
pub fn runs_from(hits: [u64], table: Table, peaks: [Peak]) -> List<Run> {
  proved require every hit in hits { is_real_hit(table, peaks, hit) }
  claim are_real(result, table, peaks)

  var runs = List<Run>(), matches = List<Match>()
  each_chain(hits, chain => {
    into_matches(chain, table, peaks, edit matches)

    // A chain is nearly always in one recording, but it can cross into another.
    if matches.any(found => found.recording != matches[0].recording) {
      matches.sort_by_int(found => found.recording)
      for part in matches.chunks_by(found => found.recording) {
        invariant are_real(runs, table, peaks)

        add_runs(edit runs, part, peaks)
      }
    } else {
      add_runs(edit runs, matches, peaks)
    }
  })

  runs.sort_by_int(run => run.recording)
  runs
}

// `peak` is a number in the window.
data Match { recording: Size, peak: Size, offset: Int }

spec fn Match.is_real(self, table: Table, peaks: [Peak]) -> Bool {
  @peak < peaks.size
    and Vote { peak: peaks[@peak], offset: @offset }.is_real(@recording, table, peaks)
}

spec fn are_for_one(matches: [Match]) -> Bool {
  every found in matches { found.recording == matches[0].recording }
}

spec fn Run.is_from(self, matches: [Match], peaks: [Peak]) -> Bool {
  every vote in @votes {
    any found in matches {
      found.recording == @recording
        and peaks.get(found.peak) == vote.peak
        and found.offset == vote.offset
    }
  }
}

inline fn into_matches(hits: [u64], table: Table, peaks: [Peak], edit matches: List<Match>) {
  proved require every hit in hits { is_real_hit(table, peaks, hit) }
  claim every found in matches { found.is_real(table, peaks) }

  matches.clear()
  var recording: Size = 0, first = 0, end = 0
  for hit in reverse hits {
    invariant first == end
      or (recording + 1 < table.boundaries.size
        and first == table.boundaries[recording]
        and end == table.boundaries[recording + 1])

    frame = peaks[peak_of(hit)].frame()
    position = diagonal_of(hit) + frame % window_frames
    if not (first <= position < end) {
      recording = table.recording_at(u32(position))
      (first, end) = (Int(table.boundaries[recording]), Int(table.boundaries[recording + 1]))
    }

    matches.push(Match { recording, peak: peak_of(hit), offset: frame - (position - first) })
  }
}

// Calls `visit` with each stretch of hits on adjacent diagonals in which some may have enough
// support, from the last to the first. So within a recording, their offsets rise.
inline fn each_chain(hits: [u64], visit: fn([u64])) {
  var end = hits.size
  while end >= min_support {
    if diagonal_of(hits[end - 1]) - diagonal_of(hits[end - min_support]) > 2 {
      end -= 1
      continue
    }

    var start = end - min_support
    while start > 0 and diagonal_of(hits[start]) - diagonal_of(hits[start - 1]) <= 1 { start -= 1 }
    visit(hits[start..end])
    end = start
  }
}

// The matches are for one recording, in order of offset.
fn add_runs(edit runs: List<Run>, matches: [Match], peaks: [Peak]) {
  proved require are_for_one(matches)
  claim every run in runs { (old runs).has(run) or run.is_from(matches, peaks) }

  var start: Size = 0, low: Size = 0, high: Size = 0
  for at, found in matches {
    while matches[low].offset < found.offset - 1 { low += 1 }
    while high < matches.size and matches[high].offset <= found.offset + 1 { high += 1 }
    is_supported = high - low >= min_support
    if at > start and (not is_supported or found.offset > matches[at - 1].offset + 1) {
      runs.push(run_of(matches[start..at], peaks))
      start = at
    }

    if not is_supported { start = at + 1 }
  }

  if start < matches.size { runs.push(run_of(matches[start..], peaks)) }
}

// The pairs of one peak tend to match together, so they count as one piece of evidence. The match
// that's nearest to the middle offset is kept, and of two as near, the lower.
fn run_of(matches: [Match], peaks: [Peak]) -> Run {
  proved require are_for_one(matches)
  claim result.is_from(matches, peaks)

  middle = matches[matches.size / 2].offset
  var ranked = matches.map(found => rank_of(found.peak, found.offset - middle))
  numbers.sort_ints(edit ranked)
  var votes = List<Vote>()
  votes.reserve(ranked.size)
  for rank in ranked {
    peak = peaks[rank >> 32]
    if votes.last() is some(last) and peak <= last.peak { continue }
    votes.push(Vote { peak, offset: middle + distance_in(rank) })
  }

  Run { recording: matches[0].recording, votes }
}

// Ranks sort by peak, and then by distance from the middle.
inline fn rank_of(peak: Size, distance: Int) -> Int {
  claim result >> 32 == peak and distance_in(result) == distance

  (peak << 32) + u32(2 * distance.abs() + Int(distance > 0))
}

inline fn distance_in(rank: Int) -> Int {
  distance = Int(u32.wrap(rank)) / 2
  if rank & 1 == 1 { distance } else { -distance }
}

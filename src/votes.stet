// Looks up a few seconds of the broadcast, and keeps the matches that agree on timing.
import ./pairs { sought_partners }
import ./peaks { Peak }
import ./table { Table }

pub const window_frames = 512  // About eight seconds.

// A match is kept if this many in its window, itself included, are within a frame of its offset.
const min_support = 5

// How many votes a title needs.
pub type Quorum = Int where it >= 1, "has to be at least 1"

// A peak of the broadcast that began a matching pair. `offset` is the frame of the broadcast at
// which the recording would have started.
pub data Vote { peak: Peak, offset: Int }

// Votes for one recording at nearly the same offset. They're in order, and no peak votes twice.
pub data Run { recording: Size, votes: List<Vote> } where votes.size > 0

pub fn Run.first_frame(self) -> Size { @votes[0].peak.frame() }
pub fn Run.last_frame(self) -> Size { @votes[@votes.size - 1].peak.frame() }

// Returns the votes in the frames start..end.
pub fn Run.votes_between(self, start: Int, end: Int) -> [Vote] {
  rest = @votes[@votes.partition_point(vote => vote.peak.frame() < start)..]
  rest[..rest.partition_point(vote => vote.peak.frame() < end)]
}

data Match { recording: Size, vote: Vote }

// An occurrence of a pair that began with the window's peak number `peak`.
data Hit { position: u32, peak: u16, frame_in_window: u16 }

// Returns the runs in one window. `peaks` is the whole broadcast, since a pair may end later.
pub fn runs_in_window(table: Table, peaks: [Peak], window: Size) -> List<Run> {
  from_window = peaks[peaks.partition_point(peak => peak.frame() < window * window_frames)..]
  count = from_window.partition_point(peak => peak.frame() < (window + 1) * window_frames)
  matches = without_strays(look_up(table, from_window, count)).map(hit => {
    peak = from_window[hit.peak]
    recording = table.recording_at(hit.position)
    offset = peak.frame() - (hit.position - table.boundaries[recording])
    Match { recording, vote: Vote { peak, offset } }
  })

  into_runs(matches)
}

// Returns the offset that's in the middle of the votes' offsets.
pub fn median_offset(votes: [Vote]) -> Int {
  require votes.size > 0

  votes.map(vote => vote.offset).sorted()[votes.size / 2]
}

fn look_up(table: Table, peaks: [Peak], count: Size) -> List<Hit> {
  var hits = List<Hit>()
  for first in 0..count {
    // Peaks keep their distance, so a window has under a thousand.
    (peak, frame_in_window) = (u16(first), u16(peaks[first].frame() % window_frames))
    pairs.each_hash(peaks, first, sought_partners, hash => {
      table.each_position(hash, position => hits.push(Hit { position, peak, frame_in_window }))
    })
  }

  hits
}

// In a large library, nearly all hits are chance. This drops most of those without sorting, by
// counting the low bits of their offsets. Offsets that share a counter only make it keep more.
fn without_strays(take hits: List<Hit>) -> List<Hit> {
  mask = (1 << u64(4 * hits.size).bit_width()) - 1
  var counts = List.filled(mask + 1, u8(0))
  for hit in hits {
    edit count = counts[hit.diagonal() & mask]
    count += u8(count < min_support)
  }

  // A hit is still needed if it only supports one at the next offset, so this looks two each way.
  hits.retain(hit => {
    var near = 0
    for step in -2..=2 { near += counts[(hit.diagonal() + step) & mask] }
    near >= min_support
  })

  hits
}

// Within a window and a recording, this and the offset add up to a constant.
fn Hit.diagonal(self) -> Int { Int(@position) - @frame_in_window }

fn into_runs(take matches: List<Match>) -> List<Run> {
  matches.sort_by_int(found => found.vote.offset)
  matches.sort_by_int(found => found.recording)
  var runs = List<Run>()
  for group in matches.chunks_by(found => found.recording) {
    votes = supported(group.map(found => found.vote))
    var start: Size = 0
    for end in 1..=votes.size {
      if end == votes.size or votes[end].offset > votes[end - 1].offset + 1 {
        runs.push(Run {
          recording: group[0].recording,
          votes: one_for_each_peak(votes[start..end]),
        })

        start = end
      }
    }
  }

  runs
}

// The votes are in order of offset.
fn supported(votes: [Vote]) -> List<Vote> {
  var kept = List<Vote>(), low: Size = 0, high: Size = 0
  for vote in votes {
    while votes[low].offset < vote.offset - 1 { low += 1 }
    while high < votes.size and votes[high].offset <= vote.offset + 1 { high += 1 }
    if high - low >= min_support { kept.push(vote) }
  }

  kept
}

// The pairs of one peak tend to match together, so they count as one piece of evidence.
fn one_for_each_peak(votes: [Vote]) -> List<Vote> {
  middle = median_offset(votes)
  var kept = votes.sorted_by(vote => (vote.peak, (vote.offset - middle).abs()))
  kept.dedup_by(vote => vote.peak)
  kept
}

// Finds the votes for what a recording seldom repeats, such as a melody over a looped beat. They
// show which turn of its loop is being played.
//
// There are two ways, since no window has both things to count. Where the recording is a loop, it
// has too many hits to make runs of, so the hits are counted. Elsewhere its landmarks only matter
// if it was a loop earlier. That isn't known until the window's turn comes, and by then it has only
// runs.
import ./pairs { stored_partners }
import ./peaks { Peak }
import ./sieve { is_real_hit, min_support, peak_of }
import ./table { Table }
import ./votes { Run }

const rare_hits = 16  // A peak with no more than this helps to tell one repeat from another.

// The hits are all for one recording, and `counts` has how many each peak has.
pub fn among_hits(hits: [u64], counts: [Int], table: Table, peaks: [Peak]) -> List<Run> {
  proved require every hit in hits { is_real_hit(table, peaks, hit) }

  rare = hits.filter(hit => counts[peak_of(hit)] <= rare_hits)
  votes.runs_from(rare, table, peaks).filter(run => run.votes.size >= min_support)
}

// A vote is taken to stand for a hit with each of its peak's partners.
pub fn among_runs(runs: [Run], recording: Size) -> List<Run> {
  var repeats = Map<Peak, Int>()
  for run in runs {
    if run.recording != recording { continue }
    for vote in run.votes { repeats.increment(vote.peak) }
  }

  rare = repeats.filter((_, count) => stored_partners * count <= rare_hits)
  runs.filter_map(run => {
    if run.recording != recording or rare.size < min_support { return none }
    telling = run.votes.filter(vote => rare.has(vote.peak))
    if telling.size >= min_support { Run(recording, telling) } else { none }
  })
}

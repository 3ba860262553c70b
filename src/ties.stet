// Settles a tie, where several recordings still qualify for the same sound. The most votes
// wins, and then the first by name.
//
// That's usually decided run by run, in `share_out`. But a paused play has to get one title, so
// it's compared as a whole first, while its sides are still together.
import ./contenders { Contender }
import ./contest { Contest }
import ./plays { has_burst, is_sustained }
import ./timeline { Timeline }
import ./votes { Quorum, Run, is_same_sound }

// The lowest wins. The library's own order won't do for the names, since "Reef short.raw" comes
// before "Reef.raw".
fn rank(votes: Int, title: Str) -> (Int, Str) { (-votes, title) }

// Whether a rival outranks it, where either is paused. One that won't be logged takes nothing.
pub fn loses_as_a_whole(contest: Contest, one: Contender, titles: [Text]) -> Bool {
  contest.near(one).any(other => {
    (one.is_paused() or other.is_paused())
      and rank(other.peak_count(), titles[other.recording])
        < rank(one.peak_count(), titles[one.recording])
      and not other.sides.all(side => side.fell_short)
      and contest.is_rival(other, one)
  })
}

fn is_stronger(a: Run, b: Run, titles: [Text]) -> Bool {
  (rank(a.votes.size, titles[a.recording]), a.first_frame())
    < (rank(b.votes.size, titles[b.recording]), b.first_frame())
}

// What's left of a run, and whether that was sustained before any of it was cut off.
data Candidate { run: Run, was_sustained: Bool }

// Takes the strongest run first. A weaker one keeps only what the stronger ones don't explain.
pub fn share_out(take runs: List<Run>, titles: [Text], min_votes: Quorum) -> List<Run> {
  claim are_parts_of(result, old runs)

  var queue = Heap<Candidate>(), chosen = List<Run>(), chosen_times = Timeline()
  for run in take runs {
    was_sustained = is_sustained(run, min_votes)
    queue.push(Candidate { run, was_sustained }, (x, y) => is_stronger(x.run, y.run, titles))
  }

  while queue.pop((x, y) => is_stronger(x.run, y.run, titles)) is some(next) {
    // A run may be cut, but never gains a vote.
    invariant are_cut_from(queue.items(), old runs) and are_parts_of(chosen, old runs)

    near = chosen_times.near(next.run.span())
    if near.first_where(at => is_same_sound(next.run, chosen[at])) is some(at) {
      for part in parts_outside(next, chosen[at], min_votes) {
        invariant are_cut_from(queue.items(), old runs)

        queue.push(part, (x, y) => is_stronger(x.run, y.run, titles))
      }
    } else {
      chosen_times.add(next.run.span())
      chosen.push(next.run)
    }
  }

  chosen
}

spec fn are_parts_of(parts: [Run], runs: [Run]) -> Bool {
  every part in parts {
    any run in runs { run.includes(part) }
  }
}

spec fn are_cut_from(candidates: [Candidate], runs: [Run]) -> Bool {
  every candidate in candidates {
    any run in runs { run.includes(candidate.run) }
  }
}

// Returns its parts before and after `other`, if they have enough votes.
fn parts_outside(candidate: Candidate, other: Run, min_votes: Quorum) -> List<Candidate> {
  claim every part in result { candidate.run.includes(part.run) }

  Candidate { run, was_sustained } = candidate
  before = run.votes_between(0, other.first_frame())
  after = run.votes_from(other.last_frame() + 1)
  [before, after]
    .filter(part => if was_sustained { part.size >= min_votes } else { has_burst(part, min_votes) })
    .map(part => Candidate { run: Run(run.recording, copy part), was_sustained })
}

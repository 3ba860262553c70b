// Decides which runs may be logged, once the whole broadcast has been heard.
//
// Other music can be like a long recording by chance, so a play of one needs twice the votes. That
// mustn't cost a jingle its place, by rule 5. But doing without one play changes how the others
// meet: a second jingle that it had held back may now take the first one's sound. So the runs are
// chosen twice, with the plays that fall short and without them. logbook.build logs the `strict`
// choice, and puts back any stretch of a jingle that only the `lenient` one gives.
import ./copies
import ./peaks { Peak }
import ./plays { Play }
import ./table { Table }
import ./ties
import ./votes { Quorum, Run, are_real }

const jingle_frames = 3750  // Sixty seconds.

// Each run has at least `min_votes` votes. They can overlap, where two recordings sound at once.
// `plays` has the whole of each strict run's play, before any of it was lost to a stronger one.
pub data Findings {
  strict: List<Run>,
  lenient: List<Run>,
  plays: ProofOnly<List<Play>> = proof_only([]),
}

pub spec fn Findings.are_real(self, table: Table, peaks: [Peak]) -> Bool {
  are_real(@strict, table, peaks)
    and are_real(@lenient, table, peaks)
    and every play in @plays { are_real(play.runs, table, peaks) }
}

// Whether each strict run of a recording of over a minute is from a play with twice the votes.
pub spec fn Findings.are_clear(self, table: Table, min_votes: Int) -> Bool {
  every run in @strict {
    not table.is_over_a_minute(run.recording) or any play in @plays {
      play.runs.any(part => part.includes(run))
        and play.runs.sum(part => part.votes.size) >= 2 * min_votes
    }
  }
}

pub fn among(take heard: List<Play>, table: Table, titles: [Text], min_votes: Quorum) -> Findings {
  claim result.are_clear(table, min_votes)
  claim result.are_from(old heard)

  // The rule on copies comes first, so that a shared sound doesn't go to a jingle by default.
  var kept = copies.qualifying(heard, table, titles, min_votes)
  lenient = ties.share_out(runs_of(kept), titles, min_votes)
  kept.retain(play => not falls_short(play, table, min_votes))
  spec whole = kept
  strict = ties.share_out(runs_of(kept), titles, min_votes)
  Findings { strict, lenient, plays: proof_only(whole) }
}

// Whether it has no vote that these plays hadn't.
pub spec fn Findings.are_from(self, heard: [Play]) -> Bool {
  (every play in @plays { play.is_from(heard) }) and every run in @strict + @lenient {
    any play in heard { play.runs.any(whole => whole.includes(run)) }
  }
}

// Whether it has too few votes for so long a recording.
pub fn falls_short(play: Play, table: Table, min_votes: Quorum) -> Bool {
  // So a jingle never falls short, and exactly twice is enough.
  claim result
    == (table.is_over_a_minute(play.recording)
      and play.runs.sum(run => run.votes.size) < 2 * min_votes)

  not is_jingle(play.recording, table) and play.vote_count() < 2 * min_votes
}

pub fn is_jingle(recording: Size, table: Table) -> Bool {
  claim result == not table.is_over_a_minute(recording)

  table.frames_of(recording) <= jingle_frames
}

fn runs_of(take kept: List<Play>) -> List<Run> {
  claim every run in result {
    any play in old kept { play.runs.has(run) }
  }

  var runs = List<Run>()
  for play in take kept { runs.append(play.into_runs()) }
  runs
}

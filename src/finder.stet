// Takes a broadcast from the surveys of its blocks, through the tracker, to the runs that are
// logged.
import ./findings { Findings }
import ./peaks { Peak }
import ./plays { Play }
import ./sieve { Sieve }
import ./surveys { Survey }
import ./table { Table }
import ./tracker { Tracker }
import ./votes { Quorum, Run, are_real }
import ./windows { Window, search }

// Takes the surveys of a broadcast's blocks, in order, so that its peaks needn't be kept.
pub type Finder { pub readonly tracker: Tracker, sieve: Sieve, closing: List<Peak>? = none }
  claim if @closing is some(closing) {
    every peak in closing { @tracker.peaks.has(peak) }
  }

pub spec fn Finder.min_votes(self) -> Int { @tracker.min_votes }

// The peaks of every block so far.
pub spec fn Finder.peaks(self) -> [Peak] { @tracker.peaks }

// Whether every block has been looked up in this table.
pub spec fn Finder.is_for(self, table: Table) -> Bool {
  opaque
  identical(@tracker.table, some(table))
}

pub fn Finder.new(table: Table, min_votes: Quorum) -> Finder {
  claim result.is_for(table) and result.min_votes() == min_votes and result.peaks() == []

  Finder { tracker: Tracker(table, min_votes), sieve: Sieve() }
}

pub fn Finder.add(edit self, table: Table, take next: Survey) {
  claim @peaks() == (old self).peaks() + (old next).peaks
  claim @min_votes() == (old self).min_votes()
  claim if (old self).is_for(table) and (old next).is_for(table) { @is_for(table) }

  @tracker.admit(next.table, next.peaks)
  @finish_block(table, next.opening)
  (windows, closing) = next.into_windows_and_closing()
  for window in take windows {
    proof votes.stay_real(window.runs, (old next).table, (old next).peaks, @tracker.peaks)
    @add_window(table, window)
  }

  @closing = closing
}

fn Finder.finish_block(edit self, table: Table, opening: [Peak]) {
  proved require every peak in opening { @tracker.peaks.has(peak) }
  claim @peaks() == (old self).peaks() and @min_votes() == (old self).min_votes()
  claim @tracker.table is none or identical(@tracker.table, old @tracker.table)
  claim if (old self).is_for(table) { @is_for(table) }

  closing = @closing.take() else return
  peaks = closing + opening
  window = search(table, peaks, @tracker.windows, edit @sieve)
  @tracker.admit(proof_only(table), proof_only([]))
  proof votes.stay_real(window.runs, table, peaks, @tracker.peaks)
  @add_window(table, window)
}

fn Finder.add_window(edit self, table: Table, take window: Window) {
  proved require every run in window.runs { @tracker.can_hold(run) }
  proved require every peak in window.peaks { @tracker.peaks.has(peak) }
  claim @peaks() == (old self).peaks() and @min_votes() == (old self).min_votes()
  claim @tracker.table is none or identical(@tracker.table, old @tracker.table)
  claim if (old self).is_for(table) { @is_for(table) }

  @tracker.admit(proof_only(table), proof_only([]))
  var runs = List<Run>()
  for heard in window.loops {
    playing = @tracker.offsets_to_follow(heard.recording, table)
    runs.append(heard.follow(window.clip(), playing, table, edit @sieve))
  }

  proof votes.stay_real(runs, table, window.clip().peaks, @tracker.peaks)
  @tracker.remember(window, table)
  runs.append(take window.runs)
  @tracker.add_window(runs, table)
}

// Ends the broadcast, and returns every play that was heard, before any choice among them.
pub fn Finder.plays(edit self, table: Table) -> List<Play> {
  claim @min_votes() == (old self).min_votes()
  claim if (old self).is_for(table) {
    every play in result { are_real(play.runs, table, (old self).peaks()) }
  }

  @finish_block(table, [])
  @tracker.admit(proof_only(table), proof_only([]))
  @tracker.finish(table)
}

pub fn Finder.findings(edit self, table: Table, titles: [Text]) -> Findings {
  claim if (old self).is_for(table) { result.are_real(table, (old self).peaks()) }
  claim result.are_clear(table, (old self).min_votes())

  findings.among(@plays(table), table, titles, @tracker.min_votes)
}

// Searches one window of the broadcast, which is about eight seconds.
import ./clips { Clip }
import ./landmarks
import ./loops { Loop }
import ./peaks { Peak }
import ./sieve { Sieve }
import ./table { Table }
import ./votes { Run, are_real }

// `runs` has none for the `loops`, which are followed later, from the `peaks` of the window's clip.
pub data Window { number: Size, runs: List<Run>, loops: List<Loop>, peaks: List<Peak> }

pub spec fn Window.is_real(self, table: Table, peaks: [Peak]) -> Bool {
  are_real(@runs, table, peaks) and every peak in @peaks { peaks.has(peak) }
}

pub fn search(table: Table, all: [Peak], number: Size, edit sieve: Sieve) -> Window {
  claim result.is_real(table, all)

  clip = Clip(all, number)
  sieve.look_up(table, clip.peaks, clip.own)
  heard = loops.among(sieve.hits, table, clip)
  runs = if heard.is_empty() {
    votes.runs_from(sieve.hits, table, clip.peaks)
  } else {
    loops.runs_beside(heard, sieve.hits, table, clip.peaks)
  }

  proof votes.stay_real(runs, table, clip.peaks, all)
  Window { number, runs, loops: heard, peaks: copy clip.peaks }
}

pub fn Window.clip(self) -> Clip {
  claim every peak in result.peaks { @peaks.has(peak) }

  Clip(@peaks, @number)
}

// Returns the recording's landmarks, whether or not it's a loop here.
pub fn Window.landmarks(self, recording: Size) -> List<Run> {
  heard = @loops.first_where(one => one.recording == recording)
    else return landmarks.among_runs(@runs, recording)
  copy heard.landmarks
}

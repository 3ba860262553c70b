// Made-up peaks, for the tests that need no sound.
import random
import ./listen { Sound }
import ./peaks { Peak }
import ./table { Table }

// A peak every six frames or so, at one of `pitches` pitches.
pub fn tune(seed: Int, count: Size, pitches: Int = 60) -> List<Peak> {
  var rng = random.new(seed)
  List.filled_by(count, i => Peak(8 * (6 * i + rng.below(2)), u8(50 + rng.below(pitches))))
}

pub fn delayed(peaks: [Peak], frames: Size) -> List<Peak> {
  peaks.map(peak => Peak(peak.tick() + 8 * frames, peak.bin()))
}

pub fn table_of(tunes: [List<Peak>]) -> Table {
  table.build(tunes.map(peaks => Sound { peaks, frames: 6 * peaks.size, stray_bytes: 0 })).0
}

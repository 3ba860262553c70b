// Made-up peaks, for the tests that need no sound.
import random
import ./listen { Sound }
import ./packing { Packed, Packer }
import ./peaks { Peak }
import ./table { Table }

// A peak every six frames or so, at one of `pitches` pitches.
pub fn tune(seed: Int, count: Size, pitches: Int = 60) -> List<Peak> {
  var rng = random.new(seed)
  List.filled_by(count, i => Peak(8 * (6 * i + rng.below(2)), u8(50 + rng.below(pitches))))
}

// A peak every 30 frames, which is about two a second.
pub fn slow_tune(seed: Int, count: Size) -> List<Peak> {
  var rng = random.new(seed)
  List.filled_by(count, i => Peak(8 * 30 * i, u8(50 + rng.below(60))))
}

pub fn delayed(peaks: [Peak], frames: Size) -> List<Peak> {
  peaks.map(peak => Peak(peak.tick() + 8 * frames, peak.bin()))
}

pub fn table_of(tunes: [List<Peak>]) -> Table {
  build(tunes.map(peaks => {
    frames = max(6 * peaks.size, (peaks.last()?.frame() else 0) + 1)
    Sound { peaks, frames, stray_bytes: 0 }
  })).0
}

pub fn pack(sounds: [Sound]) -> Packed {
  var packer = Packer()
  for sound in sounds { packer.add(sound) }
  packer.finish()
}

// Also returns how many pairs each recording has left.
pub fn build(sounds: [Sound]) -> (Table, List<Int>) {
  packed = pack(sounds)
  built = table.from_parts(packed.boundaries, packed.starts, packed.parts.flatten())
  (built else panic("the table's lists don't fit together"), packed.pair_counts)
}

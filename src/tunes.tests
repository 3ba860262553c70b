// Made-up peaks, tables and runs, for the tests that need no sound.
import random
import ./listen { Sound }
import ./packing { Packed, Packer }
import ./peaks { Peak }
import ./table { Table }
import ./votes { Run, Vote }

// A peak every six frames or so, at one of `pitches` pitches.
pub fn tune(seed: Int, count: Size, pitches: Int = 60) -> List<Peak> {
  var rng = random.new(seed)
  List.filled_by(count, i => Peak(8 * (6 * i + rng.below(2)), u8(50 + rng.below(pitches))))
}

// A peak every 30 frames, which is about two a second.
pub fn slow_tune(seed: Int, count: Size) -> List<Peak> {
  var rng = random.new(seed)
  List.filled_by(count, i => Peak(8 * 30 * i, u8(50 + rng.below(60))))
}

pub fn delayed(peaks: [Peak], frames: Size) -> List<Peak> {
  peaks.map(peak => Peak(peak.tick() + 8 * frames, peak.bin()))
}

pub fn looped(bar: [Peak], repeats: Size) -> List<Peak> {
  List.filled_by(repeats, i => delayed(bar, 6 * bar.size * i)).flatten()
}

// The same tune, at pitches that can be heard beside it.
pub fn higher(peaks: [Peak]) -> List<Peak> {
  peaks.map(peak => Peak(peak.tick(), peak.bin() + 130))
}

// A poor copy, which gets fewer votes than a good one.
pub fn worn(song: [Peak]) -> List<Peak> {
  song.map(peak => if peak.bin() % 4 == 0 { Peak(peak.tick(), peak.bin() + 130) } else { peak })
}

// Enough of a song for this many votes, moved so that its peak number `from` is in place `to`.
pub fn excerpt(song: [Peak], from: Size, votes: Size, to: Size) -> List<Peak> {
  song[from..from + votes + 1].map(peak => Peak(peak.tick() + 48 * (to - from), peak.bin()))
}

// It ends with its last peak.
pub fn sound_of(mixed: [Peak]) -> Sound {
  peaks = mixed.sorted()
  Sound { peaks, frames: peaks[peaks.size - 1].frame() + 1, stray_bytes: 0 }
}

pub fn silence(frames: Size) -> Sound { Sound { peaks: [], frames, stray_bytes: 0 } }

// A recording has six frames for each peak, as a `tune` does. But if some `are_mixed` from several
// tunes, each ends with its last peak.
pub fn table_of(tunes: [List<Peak>], are_mixed: Bool = false) -> Table {
  build(tunes.map(peaks => {
    if are_mixed { return sound_of(peaks) }
    frames = max(6 * peaks.size, (peaks.last()?.frame() else 0) + 1)
    Sound { peaks, frames, stray_bytes: 0 }
  })).0
}

// For the tests that only need each recording's length, in frames.
pub fn silent_table(lengths: [Size]) -> Table { build(lengths.map(silence)).0 }

pub fn pack(sounds: [Sound]) -> Packed {
  var packer = Packer()
  for sound in sounds { packer.add(sound) }
  packer.finish()
}

// Also returns how many pairs each recording has left.
pub fn build(sounds: [Sound]) -> (Table, List<Int>) {
  packed = pack(sounds)
  built = table.from_parts(packed.boundaries, packed.starts, packed.parts.flatten())
  (built else panic("the table's lists don't fit together"), packed.pair_counts)
}

// Has one vote in each of these frames. With no offset, the recording starts at the first of them.
pub fn run_of(recording: Size, frames: [Size], offset: Int? = none) -> Run {
  Run(recording, frames.map(frame => Vote {
    peak: Peak(8 * frame, 50),
    offset: offset else frames[0],
  }))
}

// Every fifth frame of first..end, unless another gap is given.
pub fn spaced(first: Size, end: Size, gap: Size = 5) -> List<Size> {
  List.filled_by((end - first) / gap, i => first + gap * i)
}

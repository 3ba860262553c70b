import random
import system { FakeDisk }
import /test/studio
import ./plain

with Fs, Disk, FileInfo, FileControl = FakeDisk.new()

const mono = Format { rate: 8000, channels: 1 }

// Reads it both as a file and as a stream.
fn heard(raw: [u8], format: Format = mono, block_frames: Size = max_block_frames) -> Sound {
  Fs.files["sound.raw"] = copy raw
  (found, length) = from_file(format, block_frames)
  streamed = Listener(format).fold_stream(
    io.reader("sound.raw"),
    block_frames,
    List<Peak>(),
    (_, take peaks) => peaks,
    (edit all, take more) => all.append(more),
  )

  expect streamed == (found, length)
  Sound { peaks: found, frames: length.frames, stray_bytes: length.stray_bytes }
}

fn from_file(format: Format, block_frames: Size) -> (List<Peak>, Length) {
  Listener(format).fold_file(
    io.open("sound.raw"),
    block_frames,
    List<Peak>(),
    (_, take peaks) => peaks,
    (edit all, take more) => all.append(more),
  )
}

// The percentage of the peaks in `a` that `b` has too, to within a frame.
fn percent_shared(a: Sound, b: Sound) -> Int {
  shared = a.peaks.count(peak => {
    b.peaks.any(other => other.bin() == peak.bin() and (other.tick() - peak.tick()).abs() <= 8)
  })

  100 * shared / a.peaks.size
}

test "a song has the plain version's peaks" {
  (rate, channels) = each((8000, 1), (8000, 2), (8001, 1), (11_025, 3), (44_100, 2), (48_000, 1))
  format = Format { rate, channels }
  raw = studio.song(3, 1.5, rate).raw(channels)
  expected = plain.peaks_in(raw, format)
  expect expected.size > 10 and heard(raw, format).peaks == expected
}

// Steady tones, square waves and clicks, whose frames tie or differ only in their last bits.
fn odd_sound(edit rng: random.Rng, format: Format) -> List<u8> {
  var raw = List<u8>()
  for _ in 0..rng.below(4) {
    levels = List.filled_by(format.channels, _ => rng.below(2 << rng.below(15)))
    (period, shape) = (rng.between(2, 64) * format.rate / 8000, rng.below(3))
    for i in 0..rng.below(format.rate / 3) {
      wave = (6.283 * F64(i % period) / F64(period)).sin()
      value = [wave, wave.sign(), F64(Int(i % (40 * period) == 0))][shape]
      for level in levels {
        raw.put_le16(u16.wrap((value * F64(level)).to_int_clamped()))
      }
    }
  }

  raw
}

test "odd sounds have the plain version's peaks" (seed: u32) {
  var rng = random.new(seed)
  format = Format { rate: [8000, 8000, 8013, 11_025][rng.below(4)], channels: rng.between(1, 3) }
  raw = odd_sound(edit rng, format)
  expect heard(raw, format, rng.between(30, 99)).peaks == plain.peaks_in(raw, format)
}

test "the peaks don't depend on where the blocks are cut" {
  format = each(mono, Format { rate: 11_025, channels: 2 })
  raw = studio.song(1, 1.6, format.rate).raw(format.channels)
  whole = heard(raw, format)
  expect whole.frames == 100 and whole.peaks.size > 10
  expect heard(raw, format, each(7, 50, 99)) == whole
}

test "a song has nearly the same peaks at another rate, or much quieter" {
  original = heard(studio.song(2, 4.0).raw())
  stereo = heard(studio.song(2, 4.0, 44_100).raw(2), Format { rate: 44_100, channels: 2 })
  expect percent_shared(original, stereo) >= 75

  var quiet = studio.silence(4.0)
  quiet.mix_in(0.0, studio.song(2, 4.0), 0.1)
  expect percent_shared(original, heard(quiet.raw())) >= 90
}

test "a file that shrinks while it's read is refused" {
  Fs.files["sound.raw"] = List.filled(9000, u8(1))
  Disk.size.answer_next(:ok(9002))
  expect from_file(mono, 50) fails io.Error { reason: :busy, .. }
}

test "silence and hiss have no peaks" {
  var tape = studio.silence(4.0)
  expect heard(tape.raw()).peaks.is_empty()

  // At its two ends, hiss does stand out, from the silence beyond them.
  tape.add_hiss(2000.0, 1)
  expect heard(tape.raw()).peaks.all(peak => peak.frame() < 12 or peak.frame() >= 250 - 12)
}

test "a recording's length is rounded up to a frame, without an incomplete sample" (size: u8) {
  sound = heard(List.filled(5 * Int(size), u8(0)), Format { rate: 8000, channels: 2 }, 1)
  expect sound.frames == (5 * Int(size) / 4 + 127) / 128
  expect sound.stray_bytes == 5 * Int(size) % 4
}

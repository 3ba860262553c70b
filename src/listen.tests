import system { FakeDisk }
import /test/studio

with Fs, Disk, FileInfo, FileControl = FakeDisk.new()

const mono = Format { rate: 8000, channels: 1 }

fn heard(raw: [u8], format: Format = mono, block_frames: Size = usual_block_frames) -> Sound {
  Fs.files["sound.raw"] = copy raw
  listen(io.reader("sound.raw"), format, block_frames)
}

// The percentage of the peaks in `a` that `b` has too, to within a frame.
fn percent_shared(a: Sound, b: Sound) -> Int {
  shared = a.peaks.count(peak => {
    b.peaks.any(other => other.bin() == peak.bin() and (other.tick() - peak.tick()).abs() <= 8)
  })

  100 * shared / a.peaks.size
}

test "the peaks don't depend on where the blocks are cut" {
  format = each(mono, Format { rate: 11_025, channels: 2 })
  raw = studio.song(1, 1.6, format.rate).raw(format.channels)
  whole = heard(raw, format)
  expect whole.frames == 100 and whole.peaks.size > 10
  expect heard(raw, format, each(7, 50, 99)) == whole
}

test "a song has nearly the same peaks at another rate, or much quieter" {
  original = heard(studio.song(2, 4.0).raw())
  stereo = heard(studio.song(2, 4.0, 44_100).raw(2), Format { rate: 44_100, channels: 2 })
  expect percent_shared(original, stereo) >= 75

  var quiet = studio.silence(4.0)
  quiet.mix_in(0.0, studio.song(2, 4.0), 0.1)
  expect percent_shared(original, heard(quiet.raw())) >= 90
}

test "silence and hiss have no peaks" {
  var tape = studio.silence(4.0)
  expect heard(tape.raw()).peaks.is_empty()

  // At its two ends, hiss does stand out, from the silence beyond them.
  tape.add_hiss(2000.0, 1)
  expect heard(tape.raw()).peaks.all(peak => peak.frame() < 12 or peak.frame() >= 250 - 12)
}

test "a recording's length is rounded up to a frame, without an incomplete sample" (size: u8) {
  sound = heard(List.filled(5 * Int(size), u8(0)), Format { rate: 8000, channels: 2 }, 1)
  expect sound.frames == (5 * Int(size) / 4 + 127) / 128
  expect sound.stray_bytes == 5 * Int(size) % 4
}

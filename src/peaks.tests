import random
import ./plain

// Each frame's spectrum.
type Spectrogram = List<List<F32>>

// Has 40 frames to search, and 12 on each side. A cell's frame is counted from the first of the 40.
fn drawn(background: F32, cells: [(Int, Int, F32)]) -> Spectrogram {
  var spectra = List.filled(64, List.filled(256, background))
  for (frame, bin, strength) in cells { spectra[12 + frame][bin] = strength }
  spectra
}

fn find(spectra: Spectrogram, count: Size, first_frame: Size) -> List<Peak> {
  var search = Search(first_frame)
  for group in 0..5 {
    search.add((edit power) => {
      for lane in 0..16 {
        frame = spectra.get(16 * group + lane - 4) else continue
        for bin, edit row in power { row[lane] = frame[bin] }
      }
    })
  }

  search.peaks(count)
}

fn places(spectrogram: Spectrogram) -> List<(Int, Int)> {
  find(spectrogram, 40, 0).map(peak => (Int(peak.frame()), Int(peak.bin()))).sorted()
}

test "the fast search finds what the definition does" (seed: u16) {
  var rng = random.new(seed)

  // With so few strengths, there are ties, and peaks on each side of the limit on prominence.
  cells = List.filled_by(150, _ => {
    (rng.between(-12, 51), rng.below(256), F32(rng.between(1, 8)) * 5e5)
  })

  spectrogram = drawn(F32(rng.below(3)) * 5e4, cells)
  expect find(spectrogram, 40, 0) == plain.peaks_of(spectrogram)
}

test "a stronger cell hides the cells within its reach, and no others" {
  expect places(drawn(0.0, [(5, 50, 9e6), (17, 60, 8e6)])) == [(5, 50)]
  expect places(drawn(0.0, [(5, 50, 9e6), (18, 50, 8e6)])) == [(5, 50), (18, 50)]
  expect places(drawn(0.0, [(5, 50, 9e6), (5, 61, 8e6)])) == [(5, 50), (5, 61)]
}

test "two equal cells hide each other, wherever they are within reach" (
  frame: u8,
  bin: u8,
  later: u8,
  higher: u8,
) {
  (first, low) = (Int(frame) % 26, 22 + Int(bin) % 190)
  (gap, step) = (Int(later) % 14, Int(higher) % 23 - 11)
  found = places(drawn(0.0, [(first, low, 9e6), (first + gap, low + step, 9e6)]))
  expect found.size == if gap > 12 or step.abs() > 10 { 2 } else { Int(gap == 0 and step == 0) }
}

test "a peak needs 263 of the 525 cells within its reach to be far weaker" (seed: u16) {
  var rng = random.new(seed), around = List.filled_by(525, i => (i / 21 - 12, i % 21 - 10))
  (frame, bin, weak) = (rng.below(40), rng.between(10, 224), rng.between(262, 263))
  around.retain(cell => cell != (0, 0))
  rng.shuffle(edit around)
  strong = around[weak..].map(((time, pitch)) => (frame + time, bin + pitch, F32(5e5)))
  expect places(drawn(0.0, strong + [(frame, bin, 9e6)])).size == Int(weak == 263)
}

test "a peak has to be audible, in the band, and well above its background" {
  expect places(drawn(0.0, [(5, 50, 9e5)])).is_empty()
  expect places(drawn(0.0, [(0, 9, 9e6), (0, 225, 9e6)])).is_empty()
  expect places(drawn(0.0, [(0, 10, 9e6), (39, 224, 9e6)])) == [(0, 10), (39, 224)]
  expect places(drawn(1e6, [(5, 50, 1.9e7), (5, 100, 2.1e7)])) == [(5, 100)]
}

test "a peak's time leans toward its stronger neighbor" {
  expect find(drawn(0.0, [(5, 50, 9e6)]), 40, 100) == [Peak(105 * 8 + 4, 50)]
  expect find(drawn(0.0, [(4, 50, 8.9e6), (5, 50, 9e6)]), 40, 100) == [Peak(105 * 8, 50)]
  expect find(drawn(0.0, [(5, 50, 9e6), (6, 50, 8.9e6)]), 40, 100) == [Peak(105 * 8 + 7, 50)]
}

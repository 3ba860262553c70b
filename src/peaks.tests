import random

// Has 40 frames to search. A cell's frame is counted from the first of those.
fn drawn(background: F32, cells: [(Int, Int, F32)]) -> Spectrogram {
  var power = List.filled(64 * 256, background)
  for (frame, bin, strength) in cells { power[bin * 64 + 12 + frame] = strength }
  Spectrogram { frames: 64, power }
}

fn places(spectrogram: Spectrogram) -> List<(Int, Int)> {
  find(spectrogram, 40, 0).map(peak => (Int(peak.frame()), Int(peak.bin()))).sorted()
}

// Tests every cell against the definition, with no shortcut.
fn plain_places(spectrogram: Spectrogram) -> List<(Int, Int)> {
  var found = List<(Int, Int)>()
  for frame in 0..40 {
    for bin in 10..=224 {
      power = spectrogram.power[bin * 64 + 12 + frame]
      if power < 1e6 { continue }
      var around = List<F32>()
      for other in bin - 10..=bin + 10 {
        around.extend(spectrogram.power[other * 64 + frame..other * 64 + frame + 25])
      }

      is_strongest = around.count(cell => cell >= power) == 1
      if is_strongest and 2 * around.count(cell => cell < power / 20.0) > around.size {
        found.push((frame, bin))
      }
    }
  }

  found
}

test "the fast search finds what the definition does" (seed: u16) {
  var rng = random.new(seed)

  // With so few strengths, there are ties, and peaks on each side of the limit on prominence.
  cells = List.filled_by(150, _ => {
    (rng.between(-12, 51), rng.below(256), F32(rng.between(1, 8)) * 5e5)
  })

  spectrogram = drawn(F32(rng.below(3)) * 5e4, cells)
  expect places(spectrogram) == plain_places(spectrogram)
}

test "a stronger cell hides the cells within its reach, and no others" {
  expect places(drawn(0.0, [(5, 50, 9e6), (17, 60, 8e6)])) == [(5, 50)]
  expect places(drawn(0.0, [(5, 50, 9e6), (18, 50, 8e6)])) == [(5, 50), (18, 50)]
  expect places(drawn(0.0, [(5, 50, 9e6), (5, 61, 8e6)])) == [(5, 50), (5, 61)]
}

test "a peak has to be audible, in the band, and well above its background" {
  expect places(drawn(0.0, [(5, 50, 9e5)])).is_empty()
  expect places(drawn(0.0, [(0, 9, 9e6), (0, 225, 9e6)])).is_empty()
  expect places(drawn(0.0, [(0, 10, 9e6), (39, 224, 9e6)])) == [(0, 10), (39, 224)]
  expect places(drawn(1e6, [(5, 50, 1.9e7), (5, 100, 2.1e7)])) == [(5, 100)]
}

test "a peak's time leans toward its stronger neighbor" {
  expect find(drawn(0.0, [(5, 50, 9e6)]), 40, 100) == [Peak(105 * 8 + 4, 50)]
  expect find(drawn(0.0, [(4, 50, 8.9e6), (5, 50, 9e6)]), 40, 100) == [Peak(105 * 8, 50)]
  expect find(drawn(0.0, [(5, 50, 9e6), (6, 50, 8.9e6)]), 40, 100) == [Peak(105 * 8 + 7, 50)]
}

import random
import ./plain

// The Fourier transform of one windowed frame, straight from its definition.
fn plain_power(frame: [F32], bin: Int) -> F64 {
  var re = 0.0, im = 0.0
  for n, sample in frame {
    weighted = F64(sample) * (tau * F64(n) / 1024.0).sin().powi(2)
    re += weighted * (tau * F64(n * bin) / 512.0).cos()
    im -= weighted * (tau * F64(n * bin) / 512.0).sin()
  }

  re * re + im * im
}

// Returns the spectrum of one of the 16 frames that start in the first of two tiles.
fn spectrum_of(signal: [F32], frame: Size) -> List<F32> {
  var pair = [[zeros; hop]; 2], transform = Transform(), power = [zeros; bins]
  for i in 0..2 {
    tiles.fill(edit pair[i], hop, signal.chunk(i, tiles.tile_samples))
  }

  transform.run(pair[0], pair[1], edit power)
  power.map(row => row[frame])
}

fn noise(seed: Int) -> List<F32> {
  var rng = random.new(seed)
  List.filled_by(2 * tiles.tile_samples, _ => F32(rng.between(-32768, 32767)))
}

test "the fast transform agrees with the definition" (seed: u16, frame_choice: u8) {
  (signal, frame) = (noise(seed), Int(frame_choice) % 16)
  for bin, power in spectrum_of(signal, frame) {
    expected = plain_power(signal[frame * 128..frame * 128 + 512], bin).sqrt()

    // A typical bin's size is 250,000, and an F32 has seven digits.
    expect (F64(power).sqrt() - expected).abs() < 1.0
  }
}

test "the fast transform rounds as the plain one does" (seed: u16, frame_choice: u8) {
  (signal, frame) = (noise(seed), Int(frame_choice) % 16)
  expect spectrum_of(signal, frame) == plain.spectrum(signal[frame * 128..][..512])[..bins]
}

test "a tone of 1,000 Hz is strongest in bin 64" {
  signal = List.filled_by(2 * tiles.tile_samples, i => F32((tau * F64(i) / 8.0).sin()))
  expect spectrum_of(signal, 3).find_max_by(power => power) == 64
}

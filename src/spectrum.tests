import random
import ./plain

// The Fourier transform of one windowed frame, straight from its definition.
fn plain_power(frame: [F32], bin: Int) -> F64 {
  var re = 0.0, im = 0.0
  for n, sample in frame {
    weighted = F64(sample) * (tau * F64(n) / 1024.0).sin().powi(2)
    re += weighted * (tau * F64(n * bin) / 512.0).cos()
    im -= weighted * (tau * F64(n * bin) / 512.0).sin()
  }

  re * re + im * im
}

test "the fast transform agrees with the definition" (seed: u16, frame_choice: u8) {
  var rng = random.new(seed)
  signal = List.filled_by(samples_needed(16), _ => F32(rng.between(-32768, 32767)))
  spectrogram = transform(signal, 16)
  frame = Int(frame_choice) % 16
  for bin in 0..bins {
    expected = plain_power(signal[frame * 128..frame * 128 + 512], bin).sqrt()

    // A typical bin's size is 250,000, and an F32 has seven digits.
    expect (F64(spectrogram.row(bin)[frame]).sqrt() - expected).abs() < 1.0
  }
}

test "the fast transform rounds as the plain one does" (seed: u16, frame_choice: u8) {
  var rng = random.new(seed)
  signal = List.filled_by(samples_needed(16), _ => F32(rng.between(-32768, 32767)))
  spectrogram = transform(signal, 16)
  frame = Int(frame_choice) % 16
  expect List.filled_by(bins, bin => spectrogram.row(bin)[frame])
    == plain.spectrum(signal[frame * 128..][..512])
}

test "a tone of 1,000 Hz is strongest in bin 64" {
  signal = List.filled_by(samples_needed(8), i => F32((tau * F64(i) / 8.0).sin()))
  spectrogram = transform(signal, 8)
  expect List.filled_by(bins, bin => spectrogram.row(bin)[3]).find_max_by(power => power) == 64
}

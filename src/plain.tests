// A plain version of each step from samples to hashes, which shares no code with the fast one.
//
// It rounds as the first version of the program did, so the order of its sums matters. The fast
// code has to give the very same numbers, or an old index could disagree with a new one.
import math { pi, tau }
import ./pairs { Hash }
import ./peaks { Peak }
import ./samples { Format }
import ./table { Table }

// Returns `count` samples at 8,000 Hz, from number `first`. There's silence around the recording.
pub fn signal(raw: [u8], format: Format, first: Int, count: Size) -> List<F32> {
  mono = List.filled_by(raw.size / (2 * format.channels), i => {
    sum = raw.chunk(i, 2 * format.channels).load_le16s(word => Int(i16.wrap(word))).sum()
    F32(sum) / F32(format.channels)
  })

  if format.rate == 8000 {
    return List.filled_by(count, i => mono.get(first + i) else 0.0)
  }

  var filters = Map<Int, List<F32>>()
  List.filled_by(count, i => {
    place = (first + i) * format.rate
    phase = place.floor_mod(8000)
    weights = filters.get_or_insert_by(phase, () => filter(format.rate, phase))
    start = place.floor_div(8000) - (weights.size / 2 - 1)
    var sums = [F32(0); 16]
    for tap, weight in weights { sums[tap % 16] += (mono.get(start + tap) else 0.0) * weight }
    for half in [8, 4, 2, 1] {
      for k in 0..half { sums[k] += sums[k + half] }
    }

    sums[0]
  })
}

// The weights for an output sample that's `phase` 8,000ths of the way between two input samples.
fn filter(rate: Int, phase: Int) -> List<F32> {
  taps = (16 * rate / 8000).round_up(16)
  ratio = F64(rate) / 8000.0
  List.filled_by(taps, tap => {
    distance = F64(tap - (taps / 2 - 1)) - F64(phase) / 8000.0
    x = pi * (distance / ratio)
    sinc = if x == 0.0 { 1.0 } else { x.sin() / x }
    F32(sinc / ratio * (pi * distance / F64(taps)).cos().powi(2))
  })
}

data Complex { re: F32, im: F32 }

const hann: List<F32> = List.filled_by(512, i => F32(0.5 - 0.5 * angle(i).cos()))

const turns: List<Complex> =
  List.filled_by(512, i => Complex { re: F32(angle(i).cos()), im: F32(-angle(i).sin()) })

fn angle(step: Int) -> F64 { tau * F64(step) / 512.0 }

fn turned(re: F32, im: F32, step: Int) -> Complex {
  turn = turns[step]
  Complex { re: re * turn.re - im * turn.im, im: re * turn.im + im * turn.re }
}

// Returns the power in each of the 256 bins of a frame of 512 samples.
pub fn spectrum(frame: [F32]) -> List<F32> {
  var z = List.filled_by(256, n => {
    Complex { re: frame[2 * n] * hann[2 * n], im: frame[2 * n + 1] * hann[2 * n + 1] }
  })

  for quarter in [64, 16, 4, 1] {
    for start in 0..256 by 4 * quarter {
      for at in start..start + quarter {
        (a, b, c, d) = (z[at], z[at + quarter], z[at + 2 * quarter], z[at + 3 * quarter])
        (even_re, even_im, odd_re, odd_im) = (a.re + c.re, a.im + c.im, b.re + d.re, b.im + d.im)
        (near_re, near_im, far_re, far_im) = (a.re - c.re, a.im - c.im, b.re - d.re, b.im - d.im)
        step = (at - start) * 128 / quarter
        z[at] = Complex { re: even_re + odd_re, im: even_im + odd_im }
        z[at + quarter] = turned(near_re + far_im, near_im - far_re, step)
        z[at + 2 * quarter] = turned(even_re - odd_re, even_im - odd_im, 2 * step)
        z[at + 3 * quarter] = turned(near_re - far_im, near_im + far_re, 3 * step)
      }
    }
  }

  List.filled_by(256, bin => {
    (a, b) = (z[digits_reversed(bin)], z[digits_reversed((256 - bin) % 256)])
    odd = turned(a.im + b.im, b.re - a.re, bin)
    (x, y) = (a.re + b.re + odd.re, a.im - b.im + odd.im)
    0.25 * (x * x + y * y)
  })
}

fn digits_reversed(bin: Int) -> Int {
  bin % 4 * 64 + bin / 4 % 4 * 16 + bin / 16 % 4 * 4 + bin / 64
}

// Tests every cell against the definition. Frame 0 is spectra[12], and 12 more follow the last.
pub fn peaks_of(spectra: [List<F32>]) -> List<Peak> {
  var found = List<Peak>()
  for frame in 0..spectra.size - 24 {
    for bin in 10..=224 {
      power = spectra[frame + 12][bin]
      (rise, fall) = (power - spectra[frame + 11][bin], power - spectra[frame + 13][bin])
      if power < 1e6 or rise <= 0.0 or fall <= 0.0 { continue }

      around = spectra[frame..frame + 25].flat_map(spectrum => copy spectrum[bin - 10..bin + 11])
      is_strongest = around.count(cell => cell >= power) == 1
      if is_strongest and 2 * around.count(cell => cell < power / 20.0) > around.size {
        found.push(Peak(8 * frame + (rise / (rise + fall) * 8.0).to_int_clamped(0, 7), u8(bin)))
      }
    }
  }

  found.sorted()
}

// Frame f is centered on sample 128 * f.
pub fn peaks_in(raw: [u8], format: Format) -> List<Peak> {
  frames = (raw.size / (2 * format.channels) * 8000).ceil_div(128 * format.rate)
  samples = signal(raw, format, -14 * 128, (frames + 27) * 128)
  peaks_of(List.filled_by(frames + 24, frame => spectrum(samples[128 * frame..][..512])))
}

// Calls `visit` with the hash of each pair that begins with peaks[first]. The peaks are in order.
pub fn each_hash(peaks: [Peak], first: Size, partners: Size, visit: fn(Hash)) {
  anchor = peaks[first]
  var found = 0
  for partner in peaks[first + 1..] {
    gap = (partner.tick() - anchor.tick() + 4) / 8
    if gap > 67 or found == partners { break }
    step = Int(partner.bin()) - anchor.bin()
    if gap >= 4 and step.abs() <= 63 {
      pair = (Int(anchor.bin()) << 13) | ((step + 63) << 6) | (gap - 4)
      visit(u32(pair * 0x17_79b1 % (1 << 21)))
      found += 1
    }
  }
}

// Returns the position of each occurrence of a hash, in order.
pub fn positions(table: Table, hash: Hash) -> List<u32> {
  bucket = table.bucket_for(hash)
  table.entries[bucket.start..bucket.end]
    .map(entry => entry -% bucket.tag)
    .filter(position => position < table.frames())
}

// Measures how strong each pitch is at each moment, by a short-time Fourier transform.
//
// Eight frames are transformed side by side, one in each lane of a vector. A frame's 512 real
// samples are treated as 256 complex ones, which take four radix-4 passes.
import math { tau }

pub const sample_rate = 8000  // All sound is brought to this rate first.
pub const frame_size = 512    // 64 ms
pub const hop = 128           // A frame starts every 16 ms.
pub const bins = 256          // They're 15.625 Hz apart.
pub const lanes = 8

const hops_in_frame = frame_size / hop

type Row = [F32; lanes]
type Rows = [Row; bins]
data Turn { cos: F32, sin: F32 }

const hann: List<F32> = List.filled_by(frame_size, i => F32(0.5 - 0.5 * angle(i).cos()))

const turns: List<Turn> =
  List.filled_by(frame_size, i => Turn { cos: F32(angle(i).cos()), sin: F32(-angle(i).sin()) })

fn angle(step: Int) -> F64 { tau * F64(step) / F64(frame_size) }

// The power of each bin in each frame. A bin's frames are next to each other.
pub data Spectrogram { frames: Size, power: List<F32> } where power.size == frames * bins

pub fn Spectrogram.row(self, bin: Int) -> [F32] { @power.chunk(bin, @frames) }

pub fn samples_needed(frames: Size) -> Size { (frames + hops_in_frame - 1) * hop }

// Frame f is made from the samples that start at f * hop.
pub simd fn transform(signal: [F32], frames: Size) -> Spectrogram {
  require frames % lanes == 0, signal.size == samples_needed(frames)

  hops = signal.size / hop
  columns = transposed(signal, hops)
  var power = List.filled(frames * bins, F32(0))
  var re = [[F32(0); lanes]; bins], im = [[F32(0); lanes]; bins]
  for first in 0..frames by lanes {
    for n in 0..bins {
      re[n] = windowed(columns, hops, first, 2 * n)
      im[n] = windowed(columns, hops, first, 2 * n + 1)
    }

    radix4_pass(edit re, edit im, 64)
    radix4_pass(edit re, edit im, 16)
    radix4_pass(edit re, edit im, 4)
    radix4_pass(edit re, edit im, 1)
    for bin in 0..bins {
      at = bin * frames + first
      power[at..at + lanes].copy_from(bin_power(re, im, bin))
    }
  }

  Spectrogram { frames, power }
}

// Puts the i-th samples of all the hops next to each other, so that one load fills every lane.
fn transposed(signal: [F32], hops: Size) -> List<F32> {
  var columns = List.filled(signal.size, F32(0))
  for h in 0..hops {
    for i, sample in signal.chunk(h, hop) { columns[i * hops + h] = sample }
  }

  columns
}

// Returns sample n of each of the eight frames that begin with `first`.
inline fn windowed(columns: [F32], hops: Size, first: Size, n: Size) -> Row {
  at = n % hop * hops + first + n / hop
  samples = columns[at..at + lanes]
  weight = hann[n]
  var row = [F32(0); lanes]
  for k in 0..lanes { row[k] = samples[k] * weight }
  row
}

// Splits each transform of 4 * quarter points into four of `quarter` points.
inline fn radix4_pass(edit re: Rows, edit im: Rows, quarter: Size) {
  for start in 0..bins by 4 * quarter {
    for j in 0..quarter {
      a = start + j
      (b, c, d) = (a + quarter, a + 2 * quarter, a + 3 * quarter)
      step = j * (frame_size / (4 * quarter))
      (even_re, even_im) = (plus(re[a], re[c]), plus(im[a], im[c]))
      (odd_re, odd_im) = (plus(re[b], re[d]), plus(im[b], im[d]))
      (near_re, near_im) = (minus(re[a], re[c]), minus(im[a], im[c]))
      (far_re, far_im) = (minus(re[b], re[d]), minus(im[b], im[d]))
      (re[a], im[a]) = (plus(even_re, odd_re), plus(even_im, odd_im))
      (re[b], im[b]) = turned(plus(near_re, far_im), minus(near_im, far_re), turns[step])
      (re[c], im[c]) = turned(minus(even_re, odd_re), minus(even_im, odd_im), turns[2 * step])
      (re[d], im[d]) = turned(minus(near_re, far_im), plus(near_im, far_re), turns[3 * step])
    }
  }
}

// Separates the transforms of the even and the odd samples, and joins them into one bin.
inline fn bin_power(re: Rows, im: Rows, bin: Size) -> Row {
  (a, b) = (place_of(bin), place_of((bins - bin) % bins))
  (odd_re, odd_im) = turned(plus(im[a], im[b]), minus(re[b], re[a]), turns[bin])
  x = plus(plus(re[a], re[b]), odd_re)
  y = plus(minus(im[a], im[b]), odd_im)
  var power = [F32(0); lanes]
  for k in 0..lanes { power[k] = 0.25 * (x[k] * x[k] + y[k] * y[k]) }
  power
}

// The passes leave each bin at the place that has its base-4 digits in reverse.
inline fn place_of(bin: Size) -> Size {
  ((bin & 3) << 6) | ((bin & 12) << 2) | ((bin >> 2) & 12) | ((bin >> 6) & 3)
}

inline fn plus(a: Row, b: Row) -> Row {
  var sum = a
  for k in 0..lanes { sum[k] += b[k] }
  sum
}

inline fn minus(a: Row, b: Row) -> Row {
  var difference = a
  for k in 0..lanes { difference[k] -= b[k] }
  difference
}

inline fn turned(re: Row, im: Row, turn: Turn) -> (Row, Row) {
  var x = re, y = im
  for k in 0..lanes {
    x[k] = re[k] * turn.cos - im[k] * turn.sin
    y[k] = re[k] * turn.sin + im[k] * turn.cos
  }

  (x, y)
}

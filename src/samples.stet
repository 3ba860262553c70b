// Turns raw samples, which are signed, 16-bit and little-endian, into one channel at 8,000 Hz.
import math { pi }
import ./spectrum { sample_rate }

pub type Rate = Int where sample_rate <= it <= 192_000, "has to be from 8000 to 192000"
pub type Channels = Int where 1 <= it <= 8, "has to be from 1 to 8"

pub data Format { rate: Rate, channels: Channels }

// The size of one sample of every channel.
pub fn Format.sample_bytes(self) -> Size { 2 * @channels }

// Fills `mono` with the average of the channels.
pub simd fn mix_down(raw: [u8], channels: Channels, edit mono: [F32]) {
  require raw.size == mono.size * 2 * channels

  // The usual counts are spelled out so that their loops are vectorized.
  match channels {
    1 => for i in 0..mono.size { mono[i] = F32(sample_at(raw, 2 * i)) }
    2 => for i in 0..mono.size {
      mono[i] = F32(sample_at(raw, 4 * i) + sample_at(raw, 4 * i + 2)) / 2.0
    }
    else => for i in 0..mono.size {
      var sum = i32(0)
      for channel in 0..channels { sum += sample_at(raw, 2 * (i * channels + channel)) }
      mono[i] = F32(sum) / F32(channels)
    }
  }
}

inline fn sample_at(raw: [u8], at: Int) -> i32 { i32(i16.wrap(raw.load_le16(at))) }

// A low-pass filter at 4,000 Hz. An output sample can fall at `phases` different places between two
// input samples, and each place has its own row of `taps` weights.
pub type Resampler { rate: Rate, phases: Size, taps: Size, weights: List<F32> }

const taps_at_once = 16

pub fn Resampler.new(rate: Rate) -> Resampler {
  phases = sample_rate / rate.gcd(sample_rate)
  taps = (16 * rate / sample_rate).round_up(taps_at_once)
  ratio = F64(rate) / F64(sample_rate)
  weights = List.filled_by(phases * taps, i => {
    distance = F64(i % taps - (taps / 2 - 1)) - F64(i / taps) / F64(phases)
    hann = (pi * distance / F64(taps)).cos().powi(2)
    F32(sinc(distance / ratio) / ratio * hann)
  })

  Resampler { rate, phases, taps, weights }
}

fn sinc(x: F64) -> F64 {
  if x == 0.0 { 1.0 } else { (pi * x).sin() / (pi * x) }
}

// Returns the range of input samples that `count` output samples are made from. Positions are
// counted from the start of the sound, and are negative in the silence before it.
pub fn Resampler.input_range(self, first: Int, count: Size) -> (Int, Int) {
  if @rate == sample_rate { return (first, first + count) }
  start = (first * @rate).floor_div(sample_rate) - (@taps / 2 - 1)
  (start, ((first + count) * @rate).floor_div(sample_rate) + @taps / 2 + 1)
}

// `input` holds the samples that input_range asks for.
pub simd fn Resampler.resample(self, take input: List<F32>, first: Int, count: Size) -> List<F32> {
  if @rate == sample_rate { return input }

  // The position is kept as a whole sample and a phase, so that no error builds up over a day.
  phase_size = sample_rate / @phases
  (step, phase_step) = (@rate / sample_rate, @rate % sample_rate / phase_size)
  var at: Size = 0, phase = (first * @rate).floor_mod(sample_rate) / phase_size
  var output = List.filled(count, F32(0))
  for edit sample in output {
    sample = dot(input[at..at + @taps], @weights.chunk(phase, @taps))
    at += step
    phase += phase_step
    if phase >= @phases {
      phase -= @phases
      at += 1
    }
  }

  output
}

inline fn dot(xs: [F32], ys: [F32]) -> F32 {
  require xs.size == ys.size, xs.size % taps_at_once == 0

  var sums = [F32(0); taps_at_once]
  for group in 0..xs.size / taps_at_once {
    at = group * taps_at_once
    for k in 0..taps_at_once { sums[k] += xs[at + k] * ys[at + k] }
  }

  var eight = [F32(0); 8], four = [F32(0); 4]
  for k in 0..8 { eight[k] = sums[k] + sums[k + 8] }
  for k in 0..4 { four[k] = eight[k] + eight[k + 4] }
  (four[0] + four[2]) + (four[1] + four[3])
}

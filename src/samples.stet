// Turns raw samples, which are signed, 16-bit and little-endian, into tiles of one channel at 8,000
// Hz.
import hint
import math { pi }
import ./spectrum { sample_rate }
import ./tiles { Row, Tile, hop, lanes, plus, tile_samples, times, zeros }

pub type Rate = Int where sample_rate <= it <= 192_000, "has to be from 8000 to 192000"
pub type Channels = Int where 1 <= it <= 8, "has to be from 1 to 8"

pub data Format { rate: Rate, channels: Channels }

// The size of one sample of every channel.
pub fn Format.sample_bytes(self) -> Size { 2 * @channels }

// Fills `mono` with the average of the channels.
simd fn mix_down(raw: [u8], channels: Channels, edit mono: List<F32>) {
  mono.grow_to(raw.size / (2 * channels), 0.0)
  mono.truncate(raw.size / (2 * channels))

  // The usual counts are spelled out so that their loops are vectorized.
  match channels {
    1 => for i in 0..mono.size { mono[i] = F32(sample_at(raw, 2 * i)) }
    2 => for i in 0..mono.size { mono[i] = average_of_two(raw, 4 * i) }
    else => for i in 0..mono.size {
      var sum = i32(0)
      for channel in 0..channels { sum += sample_at(raw, 2 * (i * channels + channel)) }
      mono[i] = F32(sum) / F32(channels)
    }
  }
}

inline fn average_of_two(raw: [u8], at: Int) -> F32 {
  F32(sample_at(raw, at) + sample_at(raw, at + 2)) / 2.0
}

inline fn sample_at(raw: [u8], at: Int) -> i32 { i32(i16.wrap(raw.load_le16(at))) }

// Does what mix_down and tiles.fill do, in one pass.
simd fn fill_from_mono(edit rows: [Row], stride: Size, raw: [u8]) {
  hint.no_inline()
  tiles.side_by_side(edit rows, stride, at => {
    bytes = raw[2 * at..][..2 * lanes]
    var row = zeros
    for k in 0..lanes { row[k] = F32(sample_at(bytes, 2 * k)) }
    row
  })
}

simd fn fill_from_stereo(edit rows: [Row], stride: Size, raw: [u8]) {
  hint.no_inline()
  tiles.side_by_side(edit rows, stride, at => {
    bytes = raw[4 * at..][..4 * lanes]
    var row = zeros
    for k in 0..lanes { row[k] = average_of_two(bytes, 4 * k) }
    row
  })
}

// A low-pass filter at 4,000 Hz. An output sample can fall at `phases` different places between two
// input samples, and each place has its own row of `taps` weights.
pub type Resampler { format: Format, method: Method, phases: Size, taps: Size, weights: List<F32> }

type Method = unchanged | in_stretches | sample_by_sample

const taps_at_once = 16

pub fn Resampler.new(format: Format) -> Resampler {
  rate = format.rate
  phases = sample_rate / rate.gcd(sample_rate)
  taps = (16 * rate / sample_rate).round_up(taps_at_once)
  ratio = F64(rate) / F64(sample_rate)
  weights = List.filled_by(phases * taps, i => {
    distance = F64(i % taps - (taps / 2 - 1)) - F64(i / taps) / F64(phases)
    hann = (pi * distance / F64(taps)).cos().powi(2)
    F32(sinc(distance / ratio) / ratio * hann)
  })

  Resampler { format, method: method_for(rate), phases, taps, weights }
}

fn method_for(rate: Rate) -> Method {
  if rate == sample_rate { return :unchanged }
  if rate * stretch_samples % sample_rate == 0 { :in_stretches } else { :sample_by_sample }
}

fn sinc(x: F64) -> F64 {
  if x == 0.0 { 1.0 } else { (pi * x).sin() / (pi * x) }
}

// Calls `visit` for each of `count` output samples, with where its taps begin and their weights.
// The position is kept as a whole sample and a phase, so that no error builds up over a day.
inline fn Resampler.each_place(self, first: Int, count: Size, visit: fn(Size, Size, [F32])) {
  phase_size = sample_rate / @phases
  (step, phase_step) = (@format.rate / sample_rate, @format.rate % sample_rate / phase_size)
  var at: Size = 0, phase = (first * @format.rate).floor_mod(sample_rate) / phase_size
  for number in 0..count {
    visit(number, at, @weights.chunk(phase, @taps))
    is_past_sample = Int(phase + phase_step >= @phases)
    at += step + is_past_sample
    phase += phase_step - is_past_sample * @phases
  }
}

simd fn Resampler.resample(self, input: [F32], first: Int, edit output: [F32]) {
  @each_place(first, output.size, (number, at, weights) => {
    output[number] = dot(input[at..at + @taps], weights)
  })
}

// At all the usual rates, five hops are a whole number of input samples. So stretches that begin
// five hops apart need the same weights, and 16 of them are filtered side by side.
const stretch_hops = 5
const stretch_samples = stretch_hops * hop

// `input` has the stretches side by side. They come out as tiles, in the order of time.
simd fn Resampler.resample_stretches(self, input: [Row], first: Int, edit output: [Tile]) {
  require output.size == stretch_hops

  hint.no_inline()
  @each_place(first, stretch_samples, (number, at, weights) => {
    output[number / hop][number % hop] = dots(input[at..at + @taps], weights)
  })

  // So far, lane k of tile t has hop 5k + t, and it should have hop 16t + k.
  for n in 0..hop {
    rows = [output[0][n], output[1][n], output[2][n], output[3][n], output[4][n]]
    for t in 0..stretch_hops {
      var row = zeros
      for k in 0..lanes {
        row[k] = rows[(lanes * t + k) % stretch_hops][(lanes * t + k) / stretch_hops]
      }

      output[t][n] = row
    }
  }
}

// Gives what `dot` would for each lane.
inline fn dots(rows: [Row], weights: [F32]) -> Row {
  require rows.size == weights.size, rows.size >= taps_at_once

  var sums = [zeros; taps_at_once]
  for k in 0..taps_at_once { sums[k] = times(rows[k], weights[k]) }
  for group in 1..rows.size / taps_at_once {
    (xs, ys) = (rows.chunk(group, taps_at_once), weights.chunk(group, taps_at_once))
    for k in 0..taps_at_once { sums[k] = plus(sums[k], times(xs[k], ys[k])) }
  }

  for k in 0..8 { sums[k] = plus(sums[k], sums[k + 8]) }
  for k in 0..4 { sums[k] = plus(sums[k], sums[k + 4]) }
  plus(plus(sums[0], sums[2]), plus(sums[1], sums[3]))
}

inline fn dot(xs: [F32], ys: [F32]) -> F32 {
  require xs.size == ys.size, xs.size % taps_at_once == 0

  var sums = [F32(0); taps_at_once]
  for group in 0..xs.size / taps_at_once {
    at = group * taps_at_once
    for k in 0..taps_at_once { sums[k] += xs[at + k] * ys[at + k] }
  }

  var eight = [F32(0); 8], four = [F32(0); 4]
  for k in 0..8 { eight[k] = sums[k] + sums[k + 8] }
  for k in 0..4 { four[k] = eight[k] + eight[k + 4] }
  (four[0] + four[2]) + (four[1] + four[3])
}

pub fn Resampler.tiles_at_once(self) -> Size {
  if @method is :in_stretches { stretch_hops } else { 1 }
}

// Returns the range of the input's bytes that `count` tiles are made from, if they begin with
// output sample `first`. Positions are negative in the silence before the sound.
pub fn Resampler.byte_range(self, first: Int, count: Size) -> (Int, Int) {
  (end, size) = (first + count * tile_samples, @format.sample_bytes())
  if @method is :unchanged { return (first * size, end * size) }

  // Samples are read 16 at a time, so the range goes a little past the last tap.
  from = (first * @format.rate).floor_div(sample_rate) - (@taps / 2 - 1)
  to = (end * @format.rate).floor_div(sample_rate) + @taps / 2 + lanes
  (from * size, to * size)
}

// Room to work in.
pub type Decoder { mono: List<F32> = [], rows: List<Row> = [] }

pub fn Decoder.new() -> Decoder { Decoder {} }

// `raw` has the bytes that byte_range asks for.
pub fn Decoder.decode(edit self, resampler: Resampler, raw: [u8], first: Int, edit output: [Tile]) {
  require output.size == resampler.tiles_at_once()

  channels = resampler.format.channels
  match resampler.method {
    :unchanged => fill(edit output[0], hop, raw, channels, edit @mono)
    :in_stretches => {
      stride = resampler.format.rate * stretch_samples / sample_rate
      @rows.grow_to((stride + resampler.taps).round_up(lanes), zeros)
      fill(edit @rows, stride, raw, channels, edit @mono)
      resampler.resample_stretches(@rows, first, edit output)
    }
    :sample_by_sample => {
      var signal = [F32(0); tile_samples]
      mix_down(raw, channels, edit @mono)
      resampler.resample(@mono, first, edit signal)
      tiles.fill(edit output[0], hop, signal)
    }
  }
}

fn fill(edit rows: [Row], stride: Size, raw: [u8], channels: Channels, edit mono: List<F32>) {
  match channels {
    1 => fill_from_mono(edit rows, stride, raw)
    2 => fill_from_stereo(edit rows, stride, raw)
    else => {
      mix_down(raw, channels, edit mono)
      tiles.fill(edit rows, stride, mono)
    }
  }
}

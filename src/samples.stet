// Turns raw samples, which are signed, 16-bit and little-endian, into tiles of one channel at 8,000
// Hz.
import math { pi }
import ./spectrum { sample_rate }
import ./tiles { Row, Square, Tile, hop, lanes, plus, tile_samples, times, zeros }

pub type Rate = Int where sample_rate <= it <= 192_000, "has to be from 8000 to 192000"
pub type Channels = Int where 1 <= it <= 8, "has to be from 1 to 8"

pub data Format { rate: Rate, channels: Channels }

// The size of one sample of every channel.
pub fn Format.sample_bytes(self) -> Size { 2 * @channels }

// Fills `mono` with the average of the channels.
simd fn mix_down(raw: [u8], channels: Channels, edit mono: List<F32>) {
  mono.grow_to(raw.size / (2 * channels), 0.0)
  mono.truncate(raw.size / (2 * channels))

  // The usual counts are spelled out so that their loops are vectorized.
  match channels {
    1 => for i in 0..mono.size { mono[i] = F32(sample_at(raw, 2 * i)) }
    2 => for i in 0..mono.size { mono[i] = average_of_two(raw.load_le32(4 * i)) }
    else => for i in 0..mono.size {
      var sum = i32(0)
      for channel in 0..channels { sum += sample_at(raw, 2 * (i * channels + channel)) }
      mono[i] = F32(sum) / F32(channels)
    }
  }
}

inline fn sample_at(raw: [u8], at: Int) -> i32 { i32(i16.wrap(raw.load_le16(at))) }
inline fn first_of_two(word: u32) -> i32 { i32.wrap(word <<% 16) >> 16 }
inline fn second_of_two(word: u32) -> i32 { i32.wrap(word) >> 16 }

// The last bit of the float 6,291,456 is worth a half. So adding samples to its bits converts and
// halves them, exactly. The first is made positive by adding 32,768, which flips its top bit.
inline fn average_of_two(word: u32) -> F32 {
  F32.from_bits(((word & 0xffff) ^ 0x4ac0_8000) +% u32.wrap(second_of_two(word)))
    - (6_291_456.0 + 16_384.0)
}

// These two do what mix_down and tiles.fill do, in one pass.
simd fn fill_from_mono(edit rows: [Row], stride: Stride, raw: [u8]) {
  for number in 0..rows.size / (2 * lanes) {
    words = words_side_by_side(raw[64 * number..], 2 * stride)
    edit part = rows.chunk(number, 2 * lanes)
    for n in 0..lanes {
      for k in 0..lanes { part[2 * n][k] = F32(first_of_two(words[n][k])) }
      for k in 0..lanes { part[2 * n + 1][k] = F32(second_of_two(words[n][k])) }
    }
  }
}

simd fn fill_from_stereo(edit rows: [Row], stride: Stride, raw: [u8]) {
  for number in 0..rows.size / lanes {
    words = words_side_by_side(raw[64 * number..], 4 * stride)
    edit part = rows.chunk(number, lanes)
    for n in 0..lanes {
      for k in 0..lanes { part[n][k] = average_of_two(words[n][k]) }
    }
  }
}

// The samples from one lane's stretch to the next. The most is five hops at the highest rate.
type Stride = Int where hop <= it <= 15_360

// Lane k gets the 16 words that begin at byte k * stride.
inline fn words_side_by_side(raw: [u8], stride: Size) -> Square<u32> {
  require raw.size >= (lanes - 1) * stride + 4 * lanes

  var square = [[u32(0); lanes]; lanes]
  for lane in 0..lanes {
    for k in 0..lanes { square[lane][k] = raw.load_le32(lane * stride + 4 * k) }
  }

  tiles.transposed(square)
}

// A low-pass filter at 4,000 Hz. An output sample can fall at `phases` different places between two
// input samples, and each place has its own row of `taps` weights.
pub type Resampler {
  pub readonly format: Format,
  method: Method,
  phases: Size,
  taps: Size,
  weights: List<F32>,
}
  claim (@method is :unchanged) == (@format.rate == sample_rate)

type Method = unchanged | in_stretches | sample_by_sample

const taps_at_once = 16

pub fn Resampler.new(format: Format) -> Resampler {
  rate = format.rate
  phases = sample_rate / rate.gcd(sample_rate)
  taps = (16 * rate / sample_rate).round_up(taps_at_once)
  ratio = F64(rate) / F64(sample_rate)
  weights = List.filled_by(phases * taps, i => {
    distance = F64(i % taps - (taps / 2 - 1)) - F64(i / taps) / F64(phases)
    hann = (pi * distance / F64(taps)).cos().powi(2)
    F32(sinc(distance / ratio) / ratio * hann)
  })

  Resampler { format, method: method_for(rate), phases, taps, weights }
}

fn method_for(rate: Rate) -> Method {
  if rate == sample_rate { return :unchanged }
  if rate * half_stretch % sample_rate == 0 { :in_stretches } else { :sample_by_sample }
}

fn sinc(x: F64) -> F64 {
  if x == 0.0 { 1.0 } else { (pi * x).sin() / (pi * x) }
}

// Calls `visit` for each of `count` output samples, with where its taps begin and their weights.
// The position is kept as a whole sample and a phase, so that no error builds up over a day.
inline fn Resampler.each_place(self, first: Int, count: Size, visit: fn(Size, Size, [F32])) {
  phase_size = sample_rate / @phases
  (step, phase_step) = (@format.rate / sample_rate, @format.rate % sample_rate / phase_size)
  var at: Size = 0, phase = (first * @format.rate).floor_mod(sample_rate) / phase_size
  for number in 0..count {
    visit(number, at, @weights.chunk(phase, @taps))
    is_past_sample = Int(phase + phase_step >= @phases)
    at += step + is_past_sample
    phase += phase_step - is_past_sample * @phases
  }
}

simd fn Resampler.resample(self, input: [F32], first: Int, edit output: [F32]) {
  @each_place(first, output.size, (number, at, weights) => {
    output[number] = dot(input[at..at + @taps], weights)
  })
}

// At all the usual rates, 320 output samples are a whole number of input samples. So stretches of
// five hops all need the same weights, and so do their two halves. Sixteen are filtered side by
// side.
const stretch_hops = 5
const stretch_samples = stretch_hops * hop
const half_stretch = stretch_samples / 2

// `input` has the stretches side by side. So does `output`, which has a tile for each of their
// hops.
simd fn Resampler.resample_stretches(self, input: [Row], first: Int, edit output: [Tile]) {
  require output.size == stretch_hops

  half_input = @format.rate * half_stretch / sample_rate
  @each_place(first, half_stretch, (number, at, weights) => {
    (early, late) = (input[at..][..weights.size], input[at + half_input..][..weights.size])
    (even, odd) = (half_dots(early, late, weights, 0), half_dots(early, late, weights, 1))
    for i in 0..2 {
      sample = number + i * half_stretch
      output[sample / hop][sample % hop] = plus(even[i], odd[i])
    }
  })
}

// Does half of what `dot` does, in each lane of two lists of rows: it adds the even or the odd
// taps.
inline fn half_dots(early: [Row], late: [Row], weights: [F32], parity: Size) -> [Row; 2] {
  require early.size == weights.size, late.size == weights.size, weights.size >= taps_at_once

  var sums = [[zeros; 8]; 2]
  for k in 0..8 {
    tap = 2 * k + parity
    (sums[0][k], sums[1][k]) = (times(early[tap], weights[tap]), times(late[tap], weights[tap]))
  }

  for group in 1..weights.size / taps_at_once {
    for k in 0..8 {
      tap = group * taps_at_once + 2 * k + parity
      sums[0][k] = plus(sums[0][k], times(early[tap], weights[tap]))
      sums[1][k] = plus(sums[1][k], times(late[tap], weights[tap]))
    }
  }

  [total(sums[0]), total(sums[1])]
}

inline fn total(s: [Row; 8]) -> Row {
  plus(plus(plus(s[0], s[4]), plus(s[2], s[6])), plus(plus(s[1], s[5]), plus(s[3], s[7])))
}

// Lane k of tile t has hop 5k + t, and it should have hop 16t + k. The number of rows is passed in
// so that the loop isn't unrolled.
simd fn into_time_order(edit output: [Tile], row_count: Size) {
  require output.size == stretch_hops, row_count <= hop

  for n in 0..row_count {
    rows = [output[0][n], output[1][n], output[2][n], output[3][n], output[4][n]]
    for t in 0..stretch_hops {
      var row = zeros
      for k in 0..lanes {
        row[k] = rows[(lanes * t + k) % stretch_hops][(lanes * t + k) / stretch_hops]
      }

      output[t][n] = row
    }
  }
}

inline fn dot(xs: [F32], ys: [F32]) -> F32 {
  require xs.size == ys.size, xs.size % taps_at_once == 0

  var sums = [F32(0); taps_at_once]
  for group in 0..xs.size / taps_at_once {
    at = group * taps_at_once
    for k in 0..taps_at_once { sums[k] += xs[at + k] * ys[at + k] }
  }

  var eight = [F32(0); 8], four = [F32(0); 4]
  for k in 0..8 { eight[k] = sums[k] + sums[k + 8] }
  for k in 0..4 { four[k] = eight[k] + eight[k + 4] }
  (four[0] + four[2]) + (four[1] + four[3])
}

pub fn Resampler.tiles_at_once(self) -> Size {
  if @method is :in_stretches { stretch_hops } else { 1 }
}

// Returns the range of the input's bytes that `count` tiles are made from, if they begin with
// output sample `first`. Positions are negative in the silence before the sound.
pub fn Resampler.byte_range(self, first: Int, count: Size) -> (Int, Int) {
  claim result.1
    >= ((first + count * tile_samples) * @format.rate).floor_div(sample_rate)
      * @format.sample_bytes()

  (end, size) = (first + count * tile_samples, @format.sample_bytes())
  if @method is :unchanged { return (first * size, end * size) }

  // Samples are read up to 32 at a time, so the range goes a little past the last tap.
  from = (first * @format.rate).floor_div(sample_rate) - (@taps / 2 - 1)
  to = (end * @format.rate).floor_div(sample_rate) + @taps / 2 + 2 * lanes
  (from * size, to * size)
}

// Room to work in.
pub type Decoder { mono: List<F32> = [], rows: List<Row> = [] }

pub fn Decoder.new() -> Decoder { Decoder {} }

// `raw` has the bytes that byte_range asks for.
pub fn Decoder.decode(edit self, resampler: Resampler, raw: [u8], first: Int, edit output: [Tile]) {
  require output.size == resampler.tiles_at_once()

  channels = resampler.format.channels
  match resampler.method {
    :unchanged => fill(edit output[0], hop, raw, channels, edit @mono)
    :in_stretches => {
      stride = resampler.format.rate * stretch_samples / sample_rate
      @rows.grow_to((stride + resampler.taps).round_up(2 * lanes), zeros)
      fill(edit @rows, stride, raw, channels, edit @mono)
      resampler.resample_stretches(@rows, first, edit output)
      into_time_order(edit output, hop)
    }
    :sample_by_sample => {
      var signal = [F32(0); tile_samples]
      mix_down(raw, channels, edit @mono)
      resampler.resample(@mono, first, edit signal)
      tiles.fill(edit output[0], hop, signal)
    }
  }
}

fn fill(edit rows: [Row], stride: Stride, raw: [u8], channels: Channels, edit mono: List<F32>) {
  match channels {
    1 => fill_from_mono(edit rows, stride, raw)
    2 => fill_from_stereo(edit rows, stride, raw)
    else => {
      mix_down(raw, channels, edit mono)
      tiles.fill(edit rows, stride, mono)
    }
  }
}

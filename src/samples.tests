import random
import ./plain

// Decodes as many tiles as are done at once. `input` returns the bytes of a range of samples.
fn decoded(format: Format, first: Int, input: fn(Int, Int) -> List<u8>) -> List<F32> {
  resampler = Resampler(format)
  var decoder = Decoder(), output = List.filled(resampler.tiles_at_once(), [zeros; hop])
  (start, end) = resampler.byte_range(first, output.size)
  raw = input(start / format.sample_bytes(), end / format.sample_bytes())
  decoder.decode(resampler, raw, first, edit output)
  List.filled_by(output.size * 2048, i => output[i / 2048][i % 128][i / 128 % 16])
}

fn averages(raw: [u8], channels: Channels) -> List<F32> {
  count = min(raw.size / (2 * channels), 2048)
  all = decoded(Format { rate: 8000, channels }, 0, (_, end) => {
    concat([raw[..2 * channels * count], List.filled(2 * channels * (end - count), u8(0))])
  })

  copy all[..count]
}

test "samples are signed and little-endian" {
  expect averages([1, 2, 0xff, 0xff, 0, 0x80, 0xff, 0x7f], 1) == [513.0, -1.0, -32768.0, 32767.0]
}

test "channels are averaged" (values: List<i16>, channels: Channels) {
  var raw = List<u8>()
  for value in values { raw.put_le16(u16.wrap(value)) }
  expected = List.filled_by(min(values.size / channels, 2048), i => {
    F32(values.chunk(i, channels).sum(value => Int(value))) / F32(channels)
  })

  expect averages(raw, channels) == expected
}

fn tone(hertz: Int, rate: Int, sample: Int) -> F32 {
  F32((2.0 * pi * F64((hertz * sample).floor_mod(rate)) / F64(rate)).sin())
}

fn resampled_tone(hertz: Int, rate: Rate, first: Int) -> List<F32> {
  cycle = List.filled_by(rate / rate.gcd(hertz), i => {
    u16.wrap((tone(hertz, rate, i) * 32_000.0).round().to_int_clamped())
  })

  samples = decoded(Format { rate, channels: 1 }, first, (start, end) => {
    var raw = List<u8>()
    for i in start..end { raw.put_le16(cycle[i.floor_mod(cycle.size)]) }
    raw
  })

  samples.map(sample => sample / 32_000.0)
}

test "each way of decoding rounds as the plain version does" {
  (rate, channels) = each((8000, 2), (8001, 2), (8025, 1), (12_000, 5), (44_100, 2), (192_000, 1))
  format = Format { rate, channels }
  var rng = random.new(rate)
  raw = List.filled_by(3 * rate * channels, _ => u8(rng.below(256)))
  samples = decoded(format, 301, (start, end) => copy raw[2 * channels * start..2 * channels * end])
  expect samples == plain.signal(raw, format, 301, samples.size)
}

test "a tone keeps its pitch, strength and timing, even a day in" {
  rate = each(8000, 8001, 11_025, 16_000, 22_050, 44_100, 48_000, 192_000)
  hertz = each(170, 1001, 3000)
  first = each(-77, 0, 86_400 * 8000 + 13)
  for i, sample in resampled_tone(hertz, rate, first) {
    expect (sample - tone(hertz, 8000, first + i)).abs() < 0.02
  }
}

test "a tone that's too high doesn't come back as a low one" {
  rate = each(22_050, 44_100, 48_000)
  expect resampled_tone(each(5000, 7000, 10_500), rate, 0).all(sample => sample.abs() < 0.01)
}

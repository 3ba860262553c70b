fn mixed(raw: [u8], channels: Channels) -> List<F32> {
  var mono = List.filled(raw.size / (2 * channels), F32(0))
  mix_down(raw[..mono.size * 2 * channels], channels, edit mono)
  mono
}

test "samples are signed and little-endian" {
  expect mixed([1, 2, 0xff, 0xff, 0, 0x80, 0xff, 0x7f], 1) == [513.0, -1.0, -32768.0, 32767.0]
}

test "channels are averaged" (values: List<i16>, channels: Channels) {
  var raw = List<u8>()
  for value in values { raw.put_le16(u16.wrap(value)) }
  expected = List.filled_by(values.size / channels, i => {
    F32(values.chunk(i, channels).sum(value => Int(value))) / F32(channels)
  })

  expect mixed(raw, channels) == expected
}

fn tone(hertz: Int, rate: Int, sample: Int) -> F32 {
  F32((2.0 * pi * F64((hertz * sample).floor_mod(rate)) / F64(rate)).sin())
}

fn resampled_tone(hertz: Int, rate: Rate, first: Int) -> List<F32> {
  resampler = Resampler(rate)
  (start, end) = resampler.input_range(first, 200)
  resampler.resample(List.filled_by(end - start, i => tone(hertz, rate, start + i)), first, 200)
}

test "a tone keeps its pitch, strength and timing, even a day in" {
  rate = each(8000, 8001, 11_025, 16_000, 22_050, 44_100, 48_000, 192_000)
  hertz = each(170, 1001, 3000)
  first = each(-77, 0, 86_400 * 8000 + 13)
  for i, sample in resampled_tone(hertz, rate, first) {
    expect (sample - tone(hertz, 8000, first + i)).abs() < 0.02
  }
}

test "a tone that's too high doesn't come back as a low one" {
  rate = each(22_050, 44_100, 48_000)
  expect resampled_tone(each(5000, 7000, 10_500), rate, 0).all(sample => sample.abs() < 0.01)
}

// Makes up songs, speech and hiss for the tests. A seed gives the same piece at any rate.
//
// The songs are meant to be easy to confuse: they share a scale and a few tempos, and each repeats
// its verse and its chorus.
import math { tau }
import random

const scale = [0, 2, 4, 5, 7, 9, 11]
const top_hertz = 3800.0

pub data Tape { rate: Int, samples: List<F32> }

pub fn silence(seconds: F64, rate: Int = 8000) -> Tape {
  Tape { rate, samples: List.filled(sample_at(seconds, rate), F32(0)) }
}

pub fn song(seed: Int, seconds: F64, rate: Int = 8000) -> Tape {
  var tape = silence(seconds, rate), rng = random.new(seed)
  beat = 60.0 / F64(80 + 4 * rng.below(16))
  key = rng.below(12)
  instruments = List.filled_by(3, _ => List.filled_by(8, i => rng.float() / F64(i + 1)))
  decay = 1.0 + 5.0 * rng.float()
  var bar = 0
  while F64(bar) * 4.0 * beat < seconds {
    // Verse, chorus, verse, chorus and bridge, with eight bars each.
    var score = random.stream(seed, 1 + [0, 1, 0, 1, 2][bar / 8 % 5] * 8 + bar % 8)
    root = score.below(7)
    for step in 0..8 {
      at = (F64(bar) * 4.0 + F64(step) / 2.0) * beat + 0.01 * rng.float()
      if step % 2 == 0 {
        tape.add_tone(at, beat, pitch(key, root), instruments[0], 2500.0, decay)
      }

      if step % 4 == 0 {
        for degree in [root + 7, root + 9, root + 11] {
          tape.add_tone(at, 2.0 * beat, pitch(key, degree), instruments[1], 1500.0, decay / 2.0)
        }
      }

      if score.chance(0.8) {
        hertz = pitch(key, 14 + score.below(10))
        tape.add_tone(at, beat, hertz, instruments[2], 2500.0 + 1500.0 * rng.float(), decay)
      }

      tape.add_burst(at, 0.06, if step % 4 == 2 { 4000.0 } else { 800.0 }, rng.below(1 << 30))
    }

    bar += 1
  }

  tape
}

// One pure note at a time, twice a second.
pub fn solo(seed: Int, seconds: F64) -> Tape {
  var tape = silence(seconds), rng = random.new(seed), at = 0.0
  while at < seconds {
    tape.add_tone(at, 0.4, pitch(0, 14 + rng.below(14)), [1.0], 6000.0, 8.0)
    at += 0.5
  }

  tape
}

// Syllables whose pitch glides, each with two formants, and with consonants and pauses between.
pub fn speech(seed: Int, seconds: F64, rate: Int = 8000) -> Tape {
  var tape = silence(seconds, rate), rng = random.new(seed), at = 0.0
  while at < seconds {
    length = 0.1 + 0.2 * rng.float()
    hertz = 110.0 + 70.0 * rng.float()
    formants = [300.0 + 500.0 * rng.float(), 900.0 + 1600.0 * rng.float()]
    harmonics = List.filled_by(20, i => {
      formants.sum(formant => 1.0 / (1.0 + ((F64(i + 1) * hertz - formant) / 120.0).powi(2)))
    })

    glide = rng.float() - 0.5
    tape.add_tone(at, length, hertz, harmonics, 5000.0, 3.0, glide)
    at += length
    if rng.chance(0.4) {
      tape.add_burst(at, 0.07, 1500.0, rng.below(1 << 30))
      at += 0.07
    }

    if rng.chance(0.15) { at += 0.3 }
  }

  tape
}

pub fn Tape.seconds(self) -> F64 { F64(@samples.size) / F64(@rate) }

pub fn Tape.part(self, from: F64, to: F64) -> Tape {
  Tape { rate: @rate, samples: copy @samples[sample_at(from, @rate)..sample_at(to, @rate)] }
}

// Whatever would run past the end of this tape is left off.
pub fn Tape.mix_in(edit self, at: F64, other: Tape, gain: F32 = 1.0) {
  require other.rate == @rate

  for i, edit sample in @stretch(at, other.samples.size) { sample += gain * other.samples[i] }
}

pub fn Tape.turn_down(edit self, at: F64, seconds: F64, gain: F32) {
  for edit sample in @stretch(at, sample_at(seconds, @rate)) { sample *= gain }
}

// The songs' level is about 2,000, on the same scale.
pub fn Tape.add_hiss(edit self, level: F32, seed: Int) {
  var rng = random.new(seed)
  for edit sample in @samples {
    (a, b) = rng.float32_pair()
    sample += (a - b) * 2.45 * level
  }
}

// Returns 16-bit samples, which clip if they're too loud.
pub fn Tape.raw(self, channels: Int = 1) -> List<u8> {
  var raw = List<u8>()
  for sample in @samples {
    for _ in 0..channels { raw.put_le16(u16.wrap(sample.to_int_clamped(-32768, 32767))) }
  }

  raw
}

fn sample_at(seconds: F64, rate: Int) -> Size {
  (seconds * F64(rate)).round().to_int(0, 1 << 40) else panic("a time is out of range")
}

fn pitch(key: Int, degree: Int) -> F64 {
  65.406 * (F64(key + 12 * (degree / 7) + scale[degree % 7]) / 12.0).exp2()
}

fn Tape.stretch(self, at: F64, size: Size) -> edit [F32] {
  @samples[min(sample_at(at, @rate), @samples.size)..].first_items(size)
}

const sines: List<F64> = List.filled_by(256, i => (tau * F64(i) / 256.0).sin())

// `decay` is how fast it dies away, and `glide` how fast its pitch rises, both for each second.
fn Tape.add_tone(
  edit self,
  at: F64,
  seconds: F64,
  hertz: F64,
  harmonics: [F64],
  level: F64,
  decay: F64,
  glide: F64 = 0.0,
) {
  var wave = [0.0; 257]
  for h, weight in harmonics {
    if F64(h + 1) * hertz > top_hertz { break }
    for i in 0..257 { wave[i] += weight * sines[i * (h + 1) % 256] }
  }

  rate = F64(@rate)
  size = sample_at(seconds, @rate)
  (fade, bend, ramp) = ((-decay / rate).exp(), (glide / rate).exp(), 1.0 / (0.01 * rate))
  var phase = 0.0, step = 256.0 * hertz / rate, gain = level
  for i, edit sample in @stretch(at, size) {
    whole = phase.to_int_clamped(0, 255)
    value = wave[whole] + (phase - F64(whole)) * (wave[whole + 1] - wave[whole])
    sample += F32(value * gain * min(F64(min(i, size - i)) * ramp, 1.0))
    phase += step
    if phase >= 256.0 { phase -= 256.0 }
    step *= bend
    gain *= fade
  }
}

// The noise has 8,000 values a second whatever the rate, so that it's the same noise.
fn Tape.add_burst(edit self, at: F64, seconds: F64, level: F64, seed: Int) {
  var rng = random.new(seed)
  noise = List.filled_by(sample_at(seconds, 8000) + 1, _ => 2.0 * rng.float() - 1.0)
  rate = @rate
  size = sample_at(seconds, rate)
  for i, edit sample in @stretch(at, size) {
    sample += F32(noise[i * 8000 / rate] * level * F64(size - i) / F64(size))
  }
}

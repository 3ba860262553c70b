// Measures how strong each pitch is at each moment, by a short-time Fourier transform.
//
// A tile's 16 frames are transformed side by side. A frame's 512 real samples are treated as 256
// complex ones, which take four radix-4 passes. Every sum has to round as it does in plain.tests,
// which rules out a fused multiply-add.
import math { tau }
import ./tiles { Row, Tile, hop, lanes, minus, plus, shifted, times, zeros }

pub const sample_rate = 8000  // All sound is brought to this rate first.
pub const frame_size = 512    // 64 ms, and a frame starts every 16 ms.
pub const bins = 237          // They're 15.625 Hz apart. The search for peaks needs no more.

// The power of each bin in 16 frames.
pub type Spectra = [Row; bins]

data Point { re: Row, im: Row }
type Four = [Point; 4]

// The first pass leaves four transforms of 64 points. The spare point keeps the four from
// competing for the same places in the cache.
type Quarter = [Point; 65]

data Turn { cos: F32, sin: F32 }
type Turns = [Turn; 3]

// The window's weights for a butterfly's samples, two in each of the frame's hops, and its turns.
data FirstStep { weights: [[F32; 2]; 4], turns: Turns }

const turns: List<Turn> =
  List.filled_by(frame_size, i => Turn { cos: F32(angle(i).cos()), sin: F32(-angle(i).sin()) })

fn angle(step: Int) -> F64 { tau * F64(step) / F64(frame_size) }
inline fn turns_for(step: Int) -> Turns { [turns[step], turns[2 * step], turns[3 * step]] }

// It's halved, which is exact, since separating the even and the odd samples doubles each bin.
fn hann(n: Int) -> [F32; 2] {
  [F32(0.25 - 0.25 * angle(n).cos()), F32(0.25 - 0.25 * angle(n + 1).cos())]
}

const first_steps: List<FirstStep> = List.filled_by(64, j => {
  weights = [hann(2 * j), hann(2 * j + hop), hann(2 * j + 2 * hop), hann(2 * j + 3 * hop)]
  FirstStep { weights, turns: turns_for(2 * j) }
})

const second_steps: List<Turns> = List.filled_by(15, j => turns_for(8 * (j + 1)))

const last_steps: List<[Turn; 4]> =
  List.filled_by(32, i => [turns[i + 1], turns[i + 65], turns[i + 129], turns[i + 193]])

// Room to work in.
pub type Transform { quarters: [Quarter; 4] }

pub fn Transform.new() -> Transform {
  Transform { quarters: [[Point { re: zeros, im: zeros }; 65]; 4] }
}

// Transforms the frames that start in `tile`. The last three run on into `next`.
pub fn Transform.run(edit self, tile: Tile, next: Tile, edit power: Spectra) {
  // The passes are given their tables, so that they don't know their counts and aren't unrolled.
  // Unrolled, they're too long for the processor's cache of instructions.
  first_pass(tile, next, first_steps, edit @quarters)
  for edit quarter in @quarters {
    second_pass(edit quarter, second_steps)
    third_pass(edit quarter[..64])
  }

  last_pass(@quarters, last_steps, edit power)
}

simd fn first_pass(tile: Tile, next: Tile, steps: [FirstStep], edit quarters: [Quarter; 4]) {
  require steps.size <= 64

  for j, step in steps {
    var windowed = [Point { re: zeros, im: zeros }; 4]
    for h in 0..4 {
      windowed[h] = Point {
        re: times(shifted(tile[2 * j], next[2 * j], h), step.weights[h][0]),
        im: times(shifted(tile[2 * j + 1], next[2 * j + 1], h), step.weights[h][1]),
      }
    }

    for i in 0..4 { quarters[i].prefetch(j + 2) }

    four = twisted(butterfly(windowed), step.turns)
    for i in 0..4 { quarters[i][j] = four[i] }
  }
}

simd fn second_pass(edit points: Quarter, steps: [Turns]) {
  require steps.size <= 15

  put(edit points, 0, 16, butterfly_at(points, 0, 16))
  for j, step in steps {
    put(edit points, j + 1, 16, twisted(butterfly_at(points, j + 1, 16), step))
  }
}

simd fn third_pass(edit points: [Point]) {
  for number in 0..points.size / 16 {
    edit part = points.chunk(number, 16)
    put(edit part, 0, 4, butterfly_at(part, 0, 4))
    for j in 1..4 {
      put(edit part, j, 4, twisted(butterfly_at(part, j, 4), turns_for(32 * j)))
    }
  }
}

// Does the fourth pass for the bins b, b + 64, b + 128 and b + 192, and for their mirror images.
simd fn last_pass(quarters: [Quarter; 4], steps: [[Turn; 4]], edit power: Spectra) {
  require steps.size <= 32

  own = last_butterfly(quarters, 0)
  power[0] = powers(own[0], own[0], turns[0]).0
  power[128] = powers(own[2], own[2], turns[128]).0
  (power[64], power[192]) = powers(own[1], own[3], turns[64])
  for i, step in steps {
    bin = i + 1
    (ours, mirrored) = (last_butterfly(quarters, bin), last_butterfly(quarters, 64 - bin))
    (power[bin + 64], power[192 - bin]) = powers(ours[1], mirrored[2], step[1])
    (power[bin + 128], power[128 - bin]) = powers(ours[2], mirrored[1], step[2])
    (power[bin + 192], power[64 - bin]) = powers(ours[3], mirrored[0], step[3])
    lowest = powers(ours[0], mirrored[3], step[0])
    power[bin] = lowest.0
    if 256 - bin < bins { power[256 - bin] = lowest.1 }
  }
}

// The passes leave each bin at the place that has its base-4 digits in reverse.
inline fn last_butterfly(quarters: [Quarter; 4], bin: Size) -> Four {
  butterfly_at(quarters[bin & 3], ((bin & 12) << 2) | ((bin >> 2) & 12), 1)
}

// Separates the transforms of the even and the odd samples. Returns the power in the bin of `a`,
// and in that of `b`, which is as far below 256.
inline fn powers(a: Point, b: Point, turn: Turn) -> (Row, Row) {
  odd = turned(Point { re: plus(a.im, b.im), im: minus(b.re, a.re) }, turn)
  (re, im) = (plus(a.re, b.re), minus(a.im, b.im))
  (norm(plus(re, odd.re), plus(im, odd.im)), norm(minus(re, odd.re), minus(im, odd.im)))
}

inline fn norm(x: Row, y: Row) -> Row {
  var power = zeros
  for k in 0..lanes { power[k] = x[k] * x[k] + y[k] * y[k] }
  power
}

// Transforms the four points that begin at `at`, and are `gap` apart.
inline fn butterfly_at(points: [Point], at: Size, gap: Size) -> Four {
  butterfly([points[at], points[at + gap], points[at + 2 * gap], points[at + 3 * gap]])
}

inline fn butterfly(four: Four) -> Four {
  (a, b, c, d) = (four[0], four[1], four[2], four[3])
  (even_re, even_im) = (plus(a.re, c.re), plus(a.im, c.im))
  (odd_re, odd_im) = (plus(b.re, d.re), plus(b.im, d.im))
  (near_re, near_im) = (minus(a.re, c.re), minus(a.im, c.im))
  (far_re, far_im) = (minus(b.re, d.re), minus(b.im, d.im))
  [
    Point { re: plus(even_re, odd_re), im: plus(even_im, odd_im) },
    Point { re: plus(near_re, far_im), im: minus(near_im, far_re) },
    Point { re: minus(even_re, odd_re), im: minus(even_im, odd_im) },
    Point { re: minus(near_re, far_im), im: plus(near_im, far_re) },
  ]
}

inline fn put(edit points: [Point], at: Size, gap: Size, four: Four) {
  for i in 0..4 { points[at + i * gap] = four[i] }
}

inline fn twisted(four: Four, by_turns: Turns) -> Four {
  [
    four[0],
    turned(four[1], by_turns[0]),
    turned(four[2], by_turns[1]),
    turned(four[3], by_turns[2]),
  ]
}

inline fn turned(point: Point, turn: Turn) -> Point {
  Point {
    re: minus(times(point.re, turn.cos), times(point.im, turn.sin)),
    im: plus(times(point.re, turn.sin), times(point.im, turn.cos)),
  }
}

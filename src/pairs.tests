import random
import ./plain

// Each peak is a tick and a bin.
fn hashes_of<partners>(places: [(Int, Int)]) -> List<u32> {
  var all = List<Hashes<partners>>()
  hash_all(places.map(((tick, bin)) => Peak(tick, u8(bin))), 1, edit all)
  all[0].map(row => row[0]).filter(hash => hash != missing)
}

fn hashes(places: [(Int, Int)]) -> List<u32> { hashes_of<9>(places) }

test "a hash depends on the pitches and the gap, and not on the time" (later: u32) {
  pair = hashes([(0, 100), (80, 120)])
  expect pair.size == 1
  expect hashes([(later, 100), (Int(later) + 80, 120)]) == pair
  expect hashes([(0, 101), (80, 121)]) != pair
  expect hashes([(0, 100), (80, 121)]) != pair
  expect hashes([(0, 100), (88, 120)]) != pair
}

test "a gap is rounded to the nearest frame" {
  expect hashes([(0, 100), (76, 120)]) == hashes([(0, 100), (83, 120)])
  expect hashes([(0, 100), (83, 120)]) != hashes([(0, 100), (84, 120)])
}

test "every pair within reach has a hash of its own, and no other pair has one" {
  var seen = Set<u32>()
  for first in [99, 100] {
    for gap in 0..70 {
      for bin in 0..256 {
        found = hashes([(0, first), (8 * gap, bin)])
        expect found.size == Int(4 <= gap <= 67 and (bin - first).abs() <= 63)
        seen.extend(found)
      }
    }
  }

  expect seen.size == 2 * 64 * 127
}

test "the nearest partners are taken" {
  places = [(0, 100), (8, 90), (40, 200), (48, 110), (56, 120), (64, 130)]
  expect hashes_of<2>(places) == hashes([(0, 100), (48, 110), (56, 120)])
  expect hashes_of<2>(places).size == 2
}

fn expect_plain_hashes<partners>(peaks: [Peak], count: Size) {
  var all = List<Hashes<partners>>()
  hash_all(peaks, count, edit all)
  expect all.size == count.ceil_div(16)
  for first in 0..16 * all.size {
    var expected = List<u32>()
    if first < count {
      plain.each_hash(peaks, first, partners, hash => expected.push(hash))
    }

    expected.grow_to(partners, missing)
    found = all[first / 16].map(row => row[first % 16])
    expect found.sorted() == expected.sorted()
    expect found.is_sorted_by(hash => hash == missing)
  }
}

test "hashing 16 peaks at a time agrees with the plain version" (seed: u32) {
  var rng = random.new(seed), tick = rng.below(1 << 40)
  usual_gap = [8, 60, 600][rng.below(3)]
  peaks = List
    .filled_by(rng.below(100), _ => {
      // The long silences would look short, if a time were cut to 23 bits.
      tick += rng.below(usual_gap) + if rng.chance(0.05) { 1 << 23 } else { 0 }
      Peak(tick, u8(rng.below(256)))
    })
    .sorted()

  count = rng.below(peaks.size + 1)
  expect_plain_hashes<stored_partners>(peaks, count)
  expect_plain_hashes<sought_partners>(peaks, count)
}

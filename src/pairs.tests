// Each peak is a tick and a bin.
fn hashes(places: [(Int, Int)], partners: Size = 9) -> List<Hash> {
  var found = List<Hash>()
  each_hash(places.map(((tick, bin)) => Peak(tick, u8(bin))), 0, partners, hash => found.push(hash))
  found
}

test "a hash depends on the pitches and the gap, and not on the time" (later: u32) {
  pair = hashes([(0, 100), (80, 120)])
  expect pair.size == 1
  expect hashes([(later, 100), (Int(later) + 80, 120)]) == pair
  expect hashes([(0, 101), (80, 121)]) != pair
  expect hashes([(0, 100), (80, 121)]) != pair
  expect hashes([(0, 100), (88, 120)]) != pair
}

test "a gap is rounded to the nearest frame" {
  expect hashes([(0, 100), (76, 120)]) == hashes([(0, 100), (83, 120)])
  expect hashes([(0, 100), (83, 120)]) != hashes([(0, 100), (84, 120)])
}

test "every pair within reach has a hash of its own, and no other pair has one" {
  var seen = Set<Hash>()
  for first in [99, 100] {
    for gap in 0..70 {
      for bin in 0..256 {
        found = hashes([(0, first), (8 * gap, bin)])
        expect found.size == Int(4 <= gap <= 67 and (bin - first).abs() <= 63)
        seen.extend(found)
      }
    }
  }

  expect seen.size == 2 * 64 * 127
}

test "the nearest partners are taken" {
  places = [(0, 100), (8, 90), (40, 200), (48, 110), (56, 120), (64, 130)]
  expect hashes(places, 2) == hashes([(0, 100), (48, 110), (56, 120)])
  expect hashes(places, 2).size == 2
}

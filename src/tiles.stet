// Lays sound out for vector code, which works on 16 frames side by side, one in each lane.
pub const lanes = 16
pub const hop = 128  // A frame starts every 128 samples.

pub type Row = [F32; lanes]

// Sixteen hops that follow each other. Row n has sample n of each.
pub type Tile = [Row; hop]

pub const tile_samples = lanes * hop
pub const zeros: Row = [0.0; lanes]

pub simd fn fill(edit tile: Tile, signal: [F32]) {
  require signal.size == tile_samples

  for first in 0..hop by lanes {
    var rows = [zeros; lanes]
    for lane in 0..lanes {
      for k in 0..lanes { rows[lane][k] = signal[lane * hop + first + k] }
    }

    turned = transposed(rows)
    for n in 0..lanes { tile[first + n] = turned[n] }
  }
}

pub inline fn transposed<T: Plain>(rows: [[T; lanes]; lanes]) -> [[T; lanes]; lanes] {
  riffled(riffled(riffled(riffled(rows))))
}

// Interleaves each row in the top half with one in the bottom half.
inline fn riffled<T: Plain>(rows: [[T; lanes]; lanes]) -> [[T; lanes]; lanes] {
  var mixed = rows
  for i in 0..lanes {
    (a, b, from) = (rows[i / 2], rows[i / 2 + 8], i % 2 * 8)
    for k in 0..lanes {
      mixed[i][k] = if k % 2 == 0 { a[from + k / 2] } else { b[from + k / 2] }
    }
  }

  mixed
}

// Returns the 16 values that begin at lane `start` of `row`, and run on into `next`.
pub inline fn shifted(row: Row, next: Row, start: Size) -> Row {
  var moved = zeros
  for k in 0..lanes {
    moved[k] = if start + k < lanes { row[(start + k) % lanes] } else { next[(start + k) % lanes] }
  }

  moved
}

pub inline fn plus(a: Row, b: Row) -> Row {
  var sum = a
  for k in 0..lanes { sum[k] += b[k] }
  sum
}

pub inline fn minus(a: Row, b: Row) -> Row {
  var difference = a
  for k in 0..lanes { difference[k] -= b[k] }
  difference
}

pub inline fn times(row: Row, factor: F32) -> Row {
  var product = row
  for k in 0..lanes { product[k] *= factor }
  product
}

pub inline fn larger(a: Row, b: Row) -> Row {
  var top = a
  for k in 0..lanes {
    top[k] = if a[k] > b[k] { a[k] } else { b[k] }
  }

  top
}

// Lays sound out for vector code, which works on 16 frames side by side, one in each lane.
pub const lanes = 16
pub const hop = 128  // A frame starts every 128 samples.

pub type Row = [F32; lanes]

// Sixteen hops that follow each other. Row n has sample n of each.
pub type Tile = [Row; hop]

pub const tile_samples = lanes * hop
pub const zeros: Row = [0.0; lanes]

// Puts 16 stretches of a signal side by side, the first in lane 0. They begin `stride` samples
// apart. Only whole sixteens of rows are filled.
pub simd fn fill(edit rows: [Row], stride: Size, signal: [F32]) {
  for number in 0..rows.size / lanes {
    var square = [zeros; lanes]
    for lane in 0..lanes {
      square[lane].copy_from(signal[lane * stride + number * lanes..][..lanes])
    }

    turned = transposed(square)
    edit part = rows.chunk(number, lanes)
    for n in 0..lanes { part[n] = turned[n] }
  }
}

pub type Square<T> = [[T; lanes]; lanes]

pub inline fn transposed<T: Plain>(rows: Square<T>) -> Square<T> {
  riffled(riffled(riffled(riffled(rows))))
}

// Interleaves each row in the top half with one in the bottom half.
inline fn riffled<T: Plain>(rows: Square<T>) -> Square<T> {
  var mixed = rows
  for i in 0..lanes {
    (a, b, from) = (rows[i / 2], rows[i / 2 + 8], i % 2 * 8)
    for k in 0..lanes {
      mixed[i][k] = if k % 2 == 0 { a[from + k / 2] } else { b[from + k / 2] }
    }
  }

  mixed
}

// Returns the 16 values that begin at lane `start` of `row`, and run on into `next`.
pub inline fn shifted(row: Row, next: Row, start: Size) -> Row {
  claim if start <= lanes {
    every k in 0..lanes {
      identical(result[k], if start + k < lanes { row[start + k] } else { next[start + k - lanes] })
    }
  }

  var moved = zeros
  for k in 0..lanes {
    moved[k] = if start + k < lanes { row[(start + k) % lanes] } else { next[(start + k) % lanes] }
  }

  moved
}

pub inline fn plus(a: Row, b: Row) -> Row {
  var sum = a
  for k in 0..lanes { sum[k] += b[k] }
  sum
}

pub inline fn minus(a: Row, b: Row) -> Row {
  var difference = a
  for k in 0..lanes { difference[k] -= b[k] }
  difference
}

pub inline fn times(row: Row, factor: F32) -> Row {
  var product = row
  for k in 0..lanes { product[k] *= factor }
  product
}

pub inline fn larger(a: Row, b: Row) -> Row {
  claim every k in 0..lanes {
    identical(result[k], if a[k] > b[k] { a[k] } else { b[k] })
  }

  var top = a
  for k in 0..lanes {
    top[k] = if a[k] > b[k] { a[k] } else { b[k] }
  }

  top
}

test "parts that don't fit together are refused" {
  // 20 frames have two buckets.
  expect from_parts([0, 5, 20], [0, 1, 2], [3, 19]) is not none
  expect from_parts([], [0, 1, 2], [3, 19]) is none
  expect from_parts([1, 5, 20], [0, 1, 2], [3, 19]) is none
  expect from_parts([0, 25, 20], [0, 1, 2], [3, 19]) is none
  expect from_parts([0, 5, 20], [0, 2], [3, 19]) is none
  expect from_parts([0, 5, 20], [1, 1, 2], [3, 19]) is none
  expect from_parts([0, 5, 20], [0, 3, 2], [3, 19]) is none
  expect from_parts([0, 5, 20], [0, 1, 1], [3, 19]) is none
  expect from_parts([0, 5, 20], [0, 1, 2], [3, 20]) is none
}

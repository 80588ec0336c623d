const candidates: List<List<Int>> = [[0, 1], [1], [0, 2], [0]]

test "a filling has one allowed song for each slot, and none twice" {
  expect is_filling(candidates[..3], [0, 1, 2])
  expect not is_filling(candidates[..3], [0, 1, 0])
  expect not is_filling(candidates[..3], [2, 1, 0])
  expect not is_filling(candidates[..3], [0, 1])
}

test "a crowd has fewer songs than slots, with no song left out and no slot counted twice" {
  expect is_crowd(candidates, [0, 1, 3], [0, 1])
  expect not is_crowd(candidates, [0, 1], [0, 1])
  expect not is_crowd(candidates, [0, 1, 2], [0, 1])
  expect not is_crowd(candidates, [1, 1], [1])
}

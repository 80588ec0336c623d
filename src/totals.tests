test "matches trying every subset" (drawn: [u8; 6], count: u8) {
  lengths = drawn.map(length => Seconds(length))
  wanted = Int(count) % 8
  var sums = Set<Int>()
  for mask in 0..64 {
    chosen = [0, 1, 2, 3, 4, 5].filter(i => ((mask >> i) & 1) == 1)
    if chosen.size == wanted { sums.add(chosen.sum(i => lengths[i])) }
  }

  for least in -3..lengths.sum() + 3 {
    expect can_add_up(lengths, wanted, least, least + 1) == (sums.has(least) or sums.has(least + 1))
  }
}

test "a song that's required, or is a slot's only choice, has to be counted" {
  puzzle = Puzzle {
    keys: [0, 1, 2, 3],
    durations: [185, 180, 190, 200],
    candidates: [[0, 1, 2, 3], [0, 1, 2, 3]],
    follows: [false, true],
    least: 380,
    most: 380,
  }

  expect may_reach_window(puzzle)
  expect not may_reach_window(Puzzle { ..puzzle, required: [0] })
  expect not may_reach_window(Puzzle { ..puzzle, candidates: [[0], [0, 1, 2, 3]] })
}

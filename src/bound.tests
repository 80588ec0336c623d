import ./small_puzzles

test "never rules out a setlist, even one that's exactly at the limit" {
  set_time_limit(120s)
  for seed in 0..500 {
    puzzle = small_puzzles.draw(seed)
    lengths = small_puzzles.all_orders(puzzle).map(order => puzzle.total(order))
    (some(shortest), some(longest)) = (lengths.min(), lengths.max()) else continue
    expect extreme_picks(Puzzle { ..puzzle, most: shortest }, :shortest, 50) is not none
    expect extreme_picks(Puzzle { ..puzzle, least: longest }, :longest, 50) is not none
  }
}

test "prices show that the shortest songs can't be neighbors" {
  puzzle = Puzzle {
    keys: [0, 0, 1],
    durations: [100, 100, 101],
    candidates: [[0, 1, 2], [0, 1, 2]],
    follows: [false, true],
    least: 0,
    most: 200,
  }

  expect extreme_picks(puzzle, :shortest, 0) is not none
  expect extreme_picks(puzzle, :shortest, 50) is none
}

test "wrong tolls make a bound more hopeful, and never too strict" (seed: u32, tolls: [u8; 7]) {
  puzzle = small_puzzles.draw(seed)
  fillings = small_puzzles.all_orders(puzzle.without_keys())
  shortest = fillings.map(picks => puzzle.total(picks)).min() else return
  costs = puzzle.durations.map(duration => Int(duration))
  expect least_cost(puzzle, costs, Prices.new(puzzle), tolls.map(toll => Int(toll))) <= shortest
  expect extreme_total(puzzle, :shortest) == shortest
}

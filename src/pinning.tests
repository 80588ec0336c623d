import ./small_puzzles

// Splits on every open slot, and expects each dead end's charges to pass the check.
fn all_solutions(puzzle: Puzzle, limits: [Limit]) -> List<List<Int>> {
  match examine(puzzle, limits) {
    :solved(picks) => [picks]
    :impossible(prices) => {
      expect charges.conflict(puzzle, limits, prices) is not none
      []
    }
    :open(tally) => {
      all_solutions(puzzle, limits + [Limit { tally, side: :at_least, bound: 1 }])
        + all_solutions(puzzle, limits + [Limit { tally, side: :at_most, bound: 0 }])
    }
  }
}

test "pins alone find every solution, and show why each other filling isn't one" {
  set_time_limit(120s)
  for seed in 0..100 {
    var puzzle = small_puzzles.draw(seed)
    if seed % 2 == 0 { puzzle.durations[0] = 86_400 }
    limits = limit.window(0, puzzle.candidates.size, puzzle.least, puzzle.most)
    expect all_solutions(puzzle, limits) == small_puzzles.all_solutions(puzzle)
  }
}

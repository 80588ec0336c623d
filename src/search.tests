import ./small_puzzles

test "finds a solution exactly when trying everything does" {
  var solved = 0
  for seed in 0..2000 {
    puzzle = small_puzzles.draw(seed)
    solutions = small_puzzles.all_solutions(puzzle)
    if solve(puzzle) is some(picks) {
      expect solutions.has(picks)
      solved += 1
    } else {
      expect solutions.is_empty()
    }
  }

  expect 500 < solved < 1500  // Both answers are well tried.
}

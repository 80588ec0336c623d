import ./small_puzzles

// With no moves for repairs, the bounds and splits have to do it all.
test "finds a solution exactly when trying everything does" {
  set_time_limit(120s)
  moves = each(0, 20)
  var solved = 0, rng = random.new(0)
  for seed in 0..2000 {
    puzzle = small_puzzles.draw(seed)
    solutions = small_puzzles.all_solutions(puzzle)
    if branch_and_bound(puzzle, moves, edit rng) is some(picks) {
      expect solutions.has(picks)
      solved += 1
    } else {
      expect solutions.is_empty()
    }
  }

  expect 500 < solved < 1500  // Both answers are well tried.
}

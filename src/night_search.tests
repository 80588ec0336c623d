import ./open_puzzles { with_open_window }
import ./small_puzzles
import ./times

// With no moves for repairs, the bounds and splits have to do it all.
test "a night is solved exactly when trying everything solves it" {
  set_time_limit(120s)
  moves = each(0, 20)
  var solved = 0
  for seed in 0..2000 {
    var rng = random.new(seed)
    puzzle = small_puzzles.draw(seed)
    count = puzzle.candidates.size
    first_set = rng.between(1, count)
    least = puzzle.least * first_set / count
    most = least + rng.below(100)
    solutions = small_puzzles.all_solutions(puzzle)
      .filter(picks => least <= puzzle.total(picks[..first_set]) <= most)

    limits =
      limit.window(0, count, puzzle.least, puzzle.most) + limit.window(0, first_set, least, most)
    if branch_and_bound(with_open_window(puzzle), limits, moves, edit rng) is some(picks) {
      expect solutions.has(picks)
      solved += 1
    } else {
      expect solutions.is_empty()
    }
  }

  expect 300 < solved < 1500  // Both answers are well tried.
}

// The night's window is near the sum of the sets' ends, on one side or the other.
test "a tight night is solved exactly when trying everything solves it" {
  set_time_limit(120s)
  var solved = 0
  for seed in 0..2000 {
    var rng = random.new(seed)
    puzzle = with_open_window(small_puzzles.draw(seed))
    limits = small_puzzles.tight_limits(puzzle, edit rng)
    solutions = small_puzzles.all_orders(puzzle)
      .filter(picks => limits.all(limit => limit.excess(puzzle, picks) <= 0))
    if branch_and_bound(puzzle, limits, 0, edit rng) is some(picks) {
      expect solutions.has(picks)
      solved += 1
    } else {
      expect solutions.is_empty()
    }
  }

  expect 300 < solved < 1500
}

fn four_sets(take durations: List<times.Seconds>) -> Puzzle { open_puzzles.of(durations, [10; 4]) }

fn four_windows(least: Int, most: Int) -> List<Limit> {
  [0, 10, 20, 30].flat_map(from => limit.window(from, from + 10, least, most))
}

test "sets that each need two medleys can't share seven, though fractions of them would do" {
  set_time_limit(120s)
  var rng = random.new(0)
  medleys = each(7, 8)
  puzzle =
    four_sets(List.filled_by(80, song => if song < medleys { 900 + song } else { 160 + song % 23 }))
  picks = solve(puzzle, four_windows(2700, 3600), edit rng)
  expect (picks is not none) == (medleys == 8)
}

test "sets of whole minutes can't each end just after their windows begin" {
  set_time_limit(120s)
  var rng = random.new(0)
  most = each(4 * 2460 - 1, 4 * 2460)
  puzzle = four_sets(List.filled_by(80, song => 60 * (2 + song % 5)))
  picks = solve(puzzle, four_windows(2410, 2700) + limit.window(0, 40, 0, most), edit rng)
  expect (picks is not none) == (most == 4 * 2460)
}

test "a window that falls between the longest nights is seen without trying each order" {
  set_time_limit(120s)
  var rng = random.new(0)

  // The songs that are left out may be the two shortest, or else 7 seconds more at the least.
  puzzle =
    four_sets(List.filled_by(42, song => if song < 2 { 100 + song } else { 104 + song * song }))
  longest = puzzle.durations[2..].sum(duration => Int(duration))
  under = each(6, 7)
  limits = four_windows(0, 86_400) + limit.window(0, 40, longest - under, longest - 1)
  expect (solve(puzzle, limits, edit rng) is not none) == (under == 7)
}

// Fractions of these songs can be too small to tell from rounding.
test "the search ends when some songs are hours longer than others" {
  set_time_limit(120s)
  for seed in 0..1000 {
    var rng = random.new(seed), puzzle = small_puzzles.draw(seed)
    for edit duration in puzzle.durations { duration = 43_000 * rng.below(3) + rng.between(1, 4) }
    orders = small_puzzles.all_orders(puzzle)
    near = rng.choice(orders) else continue
    first = puzzle.total(near[..1]) + rng.between(-1, 1)
    total = puzzle.total(near) + rng.between(-1, 1)
    limits = limit.window(0, 1, first, 86_400) + limit.window(0, near.size, total, total)
    solutions =
      orders.filter(picks => puzzle.total(picks[..1]) >= first and puzzle.total(picks) == total)
    found = branch_and_bound(with_open_window(puzzle), limits, 0, edit rng)
    expect if found is some(picks) { solutions.has(picks) } else { solutions.is_empty() }
  }
}

test "the search of a tight night ends when some songs are hours longer than others" {
  set_time_limit(120s)
  for seed in 0..1000 {
    var rng = random.new(seed), puzzle = with_open_window(small_puzzles.draw(seed))
    for edit duration in puzzle.durations { duration = 14_000 * rng.below(3) + rng.between(1, 4) }
    limits = small_puzzles.tight_limits(puzzle, edit rng)
    solutions = small_puzzles.all_orders(puzzle)
      .filter(picks => limits.all(limit => limit.excess(puzzle, picks) <= 0))
    found = branch_and_bound(puzzle, limits, 0, edit rng)
    expect if found is some(picks) { solutions.has(picks) } else { solutions.is_empty() }
  }
}

test "a repair meets the ends of eight short sets to the second" {
  var rng = random.new(each(0..5))
  puzzle = open_puzzles.of(List.filled_by(120, _ => rng.between(150, 330)), [5; 8])
  windows = List.filled_by(8, set => limit.window(5 * set, 5 * set + 5, 1150, 1450))
  limits = windows.flat_map(own => own) + limit.window(0, 40, 0, 8 * 1150)
  start = puzzle.slots()
  expect repaired(puzzle, limits, start, 40_000, repair.usual_temperature, edit rng) is not none
}

import ./open_puzzles { with_open_window }
import ./small_puzzles
import ./times
import ./windows { Length, Span }

// Sets of one size, which all have this window.
fn equal_sets(count: Size, size: Int, least: Int, most: Int) -> List<Span> {
  List.filled_by(count, set => Span { from: set * size, to: (set + 1) * size, least, most })
}

fn four_sets(take durations: List<times.Seconds>) -> Puzzle { open_puzzles.of(durations, [10; 4]) }

fn four_windows(least: Int, most: Int, night: Length = Length {}) -> Windows {
  Windows { sets: equal_sets(4, 10, least, most), night }
}

// The slots after the first set, if there are any, are a second set that may be of any length.
fn with_the_rest(puzzle: Puzzle, first: Span, night: Length) -> Windows {
  rest = Span { from: first.to, to: puzzle.candidates.size, least: 0, most: 1_000_000 }
  Windows { sets: [first, rest].filter(set => set.size() > 0), night }
}

// Checks the search against trying everything, and returns whether there's a solution. A tight
// night is searched as a plain one too.
fn check_search(puzzle: Puzzle, windows: Windows, moves: Int, edit rng: Rng) -> Bool {
  solutions = small_puzzles.all_within(puzzle, windows)
  var layouts: List<Layout?> = [Layout.if_tight(windows), none]
  layouts.dedup()
  for layout in layouts {
    search = Search.new(with_open_window(puzzle), windows, aim_for(windows, layout), moves)
    found = branch_and_bound(search, layout, edit rng)
    expect if found is some(picks) { solutions.has(picks) } else { solutions.is_empty() }
  }

  not solutions.is_empty()
}

// With no moves for repairs, the bounds and splits have to do it all.
test "a night is solved exactly when trying everything solves it" {
  set_time_limit(120s)
  moves = each(0, 20)
  var solved = 0
  for seed in 0..2000 {
    var rng = random.new(seed)
    puzzle = small_puzzles.draw(seed)
    count = puzzle.candidates.size
    first_set = rng.between(1, count)
    least = puzzle.least * first_set / count
    first = Span { from: 0, to: first_set, least, most: least + rng.below(100) }
    windows = with_the_rest(puzzle, first, Length { least: puzzle.least, most: puzzle.most })
    solved += Int(check_search(puzzle, windows, moves, edit rng))
  }

  expect 300 < solved < 1500  // Both answers are well tried.
}

// The night's window is near the sum of the sets' ends, on one side or the other.
test "a tight night is solved exactly when trying everything solves it" {
  set_time_limit(120s)
  var solved = 0
  for seed in 0..2000 {
    var rng = random.new(seed)
    puzzle = small_puzzles.draw(seed)
    solved += Int(check_search(puzzle, small_puzzles.tight_windows(puzzle, edit rng), 0, edit rng))
  }

  expect 300 < solved < 1500
}

test "sets that each need two medleys can't share seven, though fractions of them would do" {
  set_time_limit(120s)
  var rng = random.new(0)
  medleys = each(7, 8)
  puzzle =
    four_sets(List.filled_by(80, song => if song < medleys { 900 + song } else { 160 + song % 23 }))
  picks = solve(puzzle, four_windows(2700, 3600), edit rng)
  expect (picks is not none) == (medleys == 8)
}

test "sets of whole minutes can't each end just after their windows begin" {
  set_time_limit(120s)
  var rng = random.new(0)
  most = each(4 * 2460 - 1, 4 * 2460)
  puzzle = four_sets(List.filled_by(80, song => 60 * (2 + song % 5)))
  picks = solve(puzzle, four_windows(2410, 2700, Length { least: 0, most }), edit rng)
  expect (picks is not none) == (most == 4 * 2460)
}

test "a window that falls between the longest nights is seen without trying each order" {
  set_time_limit(120s)
  var rng = random.new(0)

  // The songs that are left out may be the two shortest, or else 7 seconds more at the least.
  puzzle =
    four_sets(List.filled_by(42, song => if song < 2 { 100 + song } else { 104 + song * song }))
  longest = puzzle.durations[2..].sum(duration => Int(duration))
  under = each(6, 7)
  windows = four_windows(0, 86_400, Length { least: longest - under, most: longest - 1 })
  expect (solve(puzzle, windows, edit rng) is not none) == (under == 7)
}

// Fractions of these songs can be too small to tell from rounding.
test "the search ends when some songs are hours longer than others" {
  set_time_limit(120s)
  for seed in 0..1000 {
    var rng = random.new(seed), puzzle = small_puzzles.draw(seed)
    for edit duration in puzzle.durations { duration = 43_000 * rng.below(3) + rng.between(1, 4) }
    near = rng.choice(small_puzzles.all_orders(puzzle)) else continue
    first = Span {
      from: 0,
      to: 1,
      least: puzzle.total(near[..1]) + rng.between(-1, 1),
      most: 86_400,
    }

    total = puzzle.total(near) + rng.between(-1, 1)
    windows = with_the_rest(puzzle, first, Length { least: total, most: total })
    _ = check_search(puzzle, windows, 0, edit rng)
  }
}

test "the search of a tight night ends when some songs are hours longer than others" {
  set_time_limit(120s)
  for seed in 0..1000 {
    var rng = random.new(seed), puzzle = small_puzzles.draw(seed)
    for edit duration in puzzle.durations { duration = 14_000 * rng.below(3) + rng.between(1, 4) }
    _ = check_search(puzzle, small_puzzles.tight_windows(puzzle, edit rng), 0, edit rng)
  }
}

test "a repair meets the ends of eight short sets to the second" {
  var rng = random.new(each(0..5))
  puzzle = open_puzzles.of(List.filled_by(120, _ => rng.between(150, 330)), [5; 8])
  windows = Windows {
    sets: equal_sets(8, 5, 1150, 1450),
    night: Length { least: 0, most: 8 * 1150 },
  }

  aim = Aim { ..aim_for(windows, Layout.if_tight(windows)), temperature: repair.usual_temperature }
  expect branching.repaired(puzzle, windows.limits(), puzzle.slots(), 40_000, aim, edit rng)
    is not none
}

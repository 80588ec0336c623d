import ./open_puzzles
import ./small_puzzles
import ./times { Seconds }
import ./tonality { KeyIndex }

// With no moves for repairs, the bounds and splits have to do it all.
test "a set is solved exactly when trying everything solves it" {
  set_time_limit(120s)
  moves = each(0, 20)
  var solved = 0, rng = random.new(0)
  for seed in 0..2000 {
    puzzle = small_puzzles.draw(seed)
    solutions = small_puzzles.all_solutions(puzzle)
    if branch_and_bound(puzzle, moves, edit rng) is some(picks) {
      expect solutions.has(picks)
      solved += 1
    } else {
      expect solutions.is_empty()
    }
  }

  expect 500 < solved < 1500  // Both answers are well tried.
}

// A split that made no progress would keep this from ending.
test "a set of mostly rounded lengths is solved exactly when trying everything solves it" {
  set_time_limit(120s)
  var solved = 0, with_unrounded_songs = 0, rng = random.new(0)
  for seed in 0..2000 {
    var puzzle = small_puzzles.draw(seed)
    for edit duration in puzzle.durations {
      duration = 30 * rng.between(1, 3) + if rng.chance(0.3) { rng.between(1, 2) } else { 0 }
    }

    puzzle.least = 60 * puzzle.candidates.size + rng.below(3)
    puzzle.most = puzzle.least
    with_unrounded_songs += Int(not rounding.unrounded_songs(puzzle).is_empty())
    solutions = small_puzzles.all_solutions(puzzle)
    if branch_and_bound(puzzle, 0, edit rng) is some(picks) {
      expect solutions.has(picks)
      solved += 1
    } else {
      expect solutions.is_empty()
    }
  }

  expect solved > 200 and with_unrounded_songs > 500
}

fn thirty_free_slots(
  take keys: List<KeyIndex>,
  take durations: List<Seconds>,
  least: Int,
  most: Int,
) -> Puzzle {
  Puzzle { ..open_puzzles.of(durations, [30], keys), least, most }
}

test "rounded lengths can't make an odd total, and that's seen without trying them all" {
  var rng = random.new(0)
  keys: List<KeyIndex> = List.filled_by(300, song => song % 24)
  durations: List<Seconds> =
    List.filled_by(300, song => if song == 0 { 203 } else { 10 * rng.between(15, 30) })
  expect solve(thirty_free_slots(keys, durations, 7005, 7005), edit rng) is none
  expect solve(thirty_free_slots(keys, durations, 7003, 7003), edit rng) is some(picks)
    and picks.has(0)
}

test "two lengths that aren't rounded can't both be had if they fit the same one slot" {
  var rng = random.new(0)
  durations: List<Seconds> = List.filled_by(300, song => match song {
    0 => 184
    1 => 346
    else => 15 * rng.between(10, 24)
  })

  // Eight songs run 37:35 only if they include both of the first two.
  keys: List<KeyIndex> = List.filled_by(300, song => song % 24)
  all: List<Int> = List.filled_by(300, song => song)
  free_slots = each(1, 2)
  puzzle = Puzzle {
    keys,
    durations,
    candidates: List.filled_by(8, slot => if slot < free_slots { all } else { copy all[2..] }),
    follows: List.filled_by(8, slot => slot > 0),
    least: 2255,
    most: 2255,
  }

  expect (solve(puzzle, edit rng) is not none) == (free_slots == 2)
}

test "a catalog that's nearly all in one key needs another key for every second slot" {
  var rng = random.new(0)
  others = each(14, 15)
  keys: List<KeyIndex> = List.filled_by(300, song => if song < others { 1 + song } else { 0 })
  picks = solve(thirty_free_slots(keys, List.filled(300, 200), 0, 9000), edit rng)
  expect (picks is not none) == (others == 15)
}

test "when the short songs are all in one key, only half of the set can be short" {
  var rng = random.new(0)
  most = each(15 * 150 + 15 * 250 - 1, 15 * 150 + 15 * 250)
  keys: List<KeyIndex> = List.filled_by(300, song => if song < 100 { 0 } else { 1 + song % 23 })
  durations: List<Seconds> = keys.map(key => if key == 0 { 150 } else { 250 })
  picks = solve(thirty_free_slots(keys, durations, 0, most), edit rng)
  expect (picks is not none) == (most == 6000)
}

test "a puzzle whose songs are all required has only their total" {
  var rng = random.new(0)
  total = each(379, 380, 381)
  puzzle = Puzzle {
    keys: [0, 1, 2],
    durations: [180, 200, 199],
    candidates: [[0, 1, 2], [0, 1, 2]],
    follows: [false, true],
    required: [0, 1],
    least: total,
    most: total,
  }

  expect (branch_and_bound(puzzle, 0, edit rng) is not none) == (total == 380)
}

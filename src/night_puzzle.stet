// Several sets as one puzzle. Their slots are joined end to end, and their windows become limits.
import ./limit { Limit }
import ./puzzle { Puzzle }

pub data NightPuzzle { puzzle: Puzzle, windows: List<Limit> }

// `puzzles` has one for each set of the plan, and just these sets are joined.
pub fn NightPuzzle.of(puzzles: [Puzzle], sets: [Int]) -> NightPuzzle {
  var puzzle = Puzzle { ..puzzles[0], candidates: [], follows: [], least: 0, most: Int.max_value() }
  var windows = List<Limit>()
  for set in sets {
    own = puzzles[set]
    from = puzzle.candidates.size
    windows.append(limit.window(from, from + own.candidates.size, own.least, own.most))
    puzzle.candidates.extend(own.candidates)
    puzzle.follows.extend(own.follows)
  }

  NightPuzzle { puzzle, windows }
}

// The picks for each set of the plan. Those that weren't joined have none.
pub fn split(puzzles: [Puzzle], sets: [Int], picks: [Int]) -> List<List<Int>> {
  var by_set = List.filled(puzzles.size, List<Int>()), from = 0
  for set in sets {
    to = from + puzzles[set].candidates.size
    by_set[set].extend(picks[from..to])
    from = to
  }

  by_set
}

// Several sets as one puzzle. Their slots are joined end to end, and their windows become limits.
part proofs/night_puzzle

import ./filling
import ./limit { Limit }
import ./puzzle { Puzzle }

pub data NightPuzzle { puzzle: Puzzle, windows: List<Limit> }

// `picks` has a list for each set of the plan. Those for these sets solve them, and share no song.
pub spec fn solves(puzzles: [Puzzle], sets: [Int], picks: [List<Int>]) -> Bool {
  picks.size == puzzles.size and every i in 0..sets.size {
    0 <= sets[i] < puzzles.size
      and puzzles[sets[i]].is_solved_by(picks[sets[i]])
      and every j in 0..i {
        0 <= sets[j] < puzzles.size
          and every song in picks[sets[i]] { not picks[sets[j]].has(song) }
      }
  }
}

// The set at `i` in `sets` runs straight on from the one before it there.
fn is_in_a_row(runs_on: [Bool], sets: [Int], i: Int) -> Bool {
  i > 0 and runs_on[sets[i]] and sets[i - 1] == sets[i] - 1
}

// The picks of these sets, end to end.
pub spec fn joined(sets: [Int], picks: [List<Int>]) -> [Int] {
  last = sets.last() else return []
  before = joined(sets[..sets.size - 1], picks)
  if 0 <= last < picks.size { before + picks[last] } else { before }
}

// The puzzles are of one catalog, and each begins afresh, whatever was played before it.
pub spec fn can_be_joined(puzzles: [Puzzle]) -> Bool {
  every own in puzzles {
    own.keys == puzzles[0].keys
      and own.durations == puzzles[0].durations
      and own.required.size == 0
      and own.follows.size == own.candidates.size
      and own.follows.get(0) != true
  }
}

// `puzzles` and `runs_on` have one for each set of the plan, and just these sets are joined.
pub fn NightPuzzle.of(puzzles: [Puzzle], runs_on: [Bool], sets: [Int]) -> NightPuzzle {
  proved require can_be_joined(puzzles)
  claim result.puzzle.durations == puzzles[0].durations
  claim every picks: List<List<Int>> {
    if solves(puzzles, sets, picks) {
      result.puzzle.allows(joined(sets, picks))
        and every window in result.windows { window.is_kept_by(result.puzzle, joined(sets, picks)) }
    }
  }

  var puzzle = Puzzle { ..puzzles[0], candidates: [], follows: [], least: 0, most: Int.max_value() }
  var windows = List<Limit>()
  for i, set in sets {
    // The picks of the sets so far, end to end, keep the rules and the windows so far.
    invariant every picks: List<List<Int>> {
      if solves(puzzles, sets, picks) {
        puzzle.allows(joined(sets[..i], picks))
          and every window in windows { fits(window, puzzles[0], joined(sets[..i], picks)) }
      }
    }

    spec before = puzzle
    own = puzzles[set]
    from = puzzle.candidates.size
    windows.append(limit.window(from, from + own.candidates.size, own.least, own.most))
    puzzle.candidates.extend(own.candidates)
    puzzle.follows.extend(own.follows)
    puzzle.follows[from] = is_in_a_row(runs_on, sets, i)
    prove every picks: List<List<Int>> {
      if solves(puzzles, sets, picks) {
        puzzle.allows(joined(sets[..i + 1], picks))
          and every window in windows { fits(window, puzzles[0], joined(sets[..i + 1], picks)) }
      }
    } by {
      spec first = joined(sets[..i], picks)
      prove joined(sets[..i + 1], picks) == first + picks[set]
      prove every song in picks[set] { not first.has(song) } by {
        a_song_of_no_set_is_not_joined(sets[..i], picks, song)
      }

      allowed_picks_can_be_joined(before, own, puzzle, first, picks[set])
    }
  }

  prove every picks: List<List<Int>> {
    if solves(puzzles, sets, picks) {
      every window in windows { window.is_kept_by(puzzle, joined(sets, picks)) }
    }
  } by {
    spec all = joined(sets, picks)
    prove every window in windows { window.is_kept_by(puzzle, all) } by {
      a_window_that_fits_is_kept(window, puzzles[0], puzzle, all)
    }
  }

  NightPuzzle { puzzle, windows }
}

// The picks for each set of the plan. Those that weren't joined have none.
pub fn split(puzzles: [Puzzle], sets: [Int], picks: [Int]) -> List<List<Int>> {
  var by_set = List.filled(puzzles.size, List<Int>()), from = 0
  for set in sets {
    to = from + puzzles[set].candidates.size
    by_set[set].extend(picks[from..to])
    from = to
  }

  by_set
}

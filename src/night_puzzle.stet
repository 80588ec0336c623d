// Several sets as one puzzle. Their slots are joined end to end, and its own window is left open,
// since each set keeps its own.
part proofs/night_puzzle

import ./filling
import ./puzzle { Puzzle }
import ./windows { Length, Span, Windows }

pub data NightPuzzle { puzzle: Puzzle, windows: Windows }

// `picks` has a list for each set of the plan. Those for these sets solve them, share no song, and
// change key where one runs straight on from another.
pub spec fn solves(puzzles: [Puzzle], runs_on: [Bool], sets: [Int], picks: [List<Int>]) -> Bool {
  picks.size == puzzles.size and every i in 0..sets.size {
    0 <= sets[i] < puzzles.size
      and puzzles[sets[i]].is_solved_by(picks[sets[i]])
      and (every j in 0..i {
        0 <= sets[j] < puzzles.size
          and every song in picks[sets[i]] { not picks[sets[j]].has(song) }
      })
      and if i > 0 and sets[i - 1] == sets[i] - 1 and runs_on.get(sets[i]) == true {
        sets[i] > 0 and change_key(puzzles[0], picks[sets[i] - 1], picks[sets[i]])
      } else {
        true
      }
  }
}

// There are picks on both sides, and the two that meet are in different keys.
pub spec fn change_key(puzzle: Puzzle, picks: [Int], next: [Int]) -> Bool {
  (some(last), some(first)) = (picks.last(), next.first()) else return false
  puzzle.key_of(last) != puzzle.key_of(first)
}

// The picks of these sets, end to end.
pub spec fn joined(sets: [Int], picks: [List<Int>]) -> [Int] {
  last = sets.last() else return []
  before = joined(sets[..sets.size - 1], picks)
  if 0 <= last < picks.size { before + picks[last] } else { before }
}

// The puzzles are of one catalog, and none has a rule about what was played before it.
pub spec fn can_be_joined(puzzles: [Puzzle]) -> Bool {
  every own in puzzles {
    own.keys == puzzles[0].keys
      and own.durations == puzzles[0].durations
      and own.required.size == 0
      and own.follows.size == own.candidates.size
      and own.follows.get(0) != true
  }
}

// `puzzles` and `runs_on` have one for each set of the plan, and just these sets are joined.
pub fn NightPuzzle.of(
  puzzles: [Puzzle],
  runs_on: [Bool],
  sets: [Int],
  night: Length,
) -> NightPuzzle {
  proved require can_be_joined(puzzles)
  claim result.puzzle.durations == puzzles[0].durations
  claim every picks: List<List<Int>> {
    if solves(puzzles, runs_on, sets, picks)
        and night.allows(result.puzzle.length(joined(sets, picks))) {
      result.puzzle.allows(joined(sets, picks))
        and result.windows.are_kept_by(result.puzzle, joined(sets, picks))
    }
  }

  var puzzle = Puzzle { ..puzzles[0], candidates: [], follows: [], least: 0, most: Int.max_value() }
  var spans = List<Span>()
  for i, set in sets {
    invariant puzzle.candidates.size == (spans.last()?.to else 0)

    // The picks of the sets so far, end to end, keep the rules and the windows so far.
    invariant every picks: List<List<Int>> {
      if solves(puzzles, runs_on, sets, picks) {
        puzzle.allows(joined(sets[..i], picks))
          and every span in spans { span.is_kept_by(puzzles[0], joined(sets[..i], picks)) }
      }
    }

    spec before = puzzle
    own = puzzles[set]
    from = puzzle.candidates.size
    spans.push(Span { from, to: from + own.candidates.size, least: own.least, most: own.most })
    puzzle.candidates.extend(own.candidates)

    // Leaving a set out doesn't put the ones on either side of it in a row.
    is_in_a_row = runs_on[set] and i > 0 and sets[i - 1] == set - 1
    puzzle.follows.push(is_in_a_row)
    puzzle.follows.extend(own.follows[1..])
    prove every picks: List<List<Int>> {
      if solves(puzzles, runs_on, sets, picks) {
        puzzle.allows(joined(sets[..i + 1], picks))
          and every span in spans { span.is_kept_by(puzzles[0], joined(sets[..i + 1], picks)) }
      }
    } by {
      spec first = joined(sets[..i], picks)
      prove joined(sets[..i + 1], picks) == first + picks[set]
      prove every song in picks[set] { not first.has(song) } by {
        a_song_of_no_set_is_not_joined(sets[..i], picks, song)
      }

      allowed_picks_can_be_joined(before, own, puzzle, is_in_a_row, first, picks[set])
    }
  }

  NightPuzzle { puzzle, windows: Windows { sets: spans, night } }
}

// The picks for each set of the plan. Those that weren't joined have none.
pub fn split(puzzles: [Puzzle], sets: [Int], picks: [Int]) -> List<List<Int>> {
  var by_set = List.filled(puzzles.size, List<Int>()), from = 0
  for set in sets {
    to = from + puzzles[set].candidates.size
    by_set[set].extend(picks[from..to])
    from = to
  }

  by_set
}

// How short and how long a puzzle's setlists can be. The search drops a puzzle whose bound is
// outside the window, so a bound may be too hopeful, but must never be too strict.
import ./assignment
import ./puzzle { Puzzle }

// Multiplying by the sign turns a search for the longest set into one for the shortest.
pub table Extreme | sign: Int {
  shortest        | 1
  longest         | -1
}

// Taken off a required song's cost, this outweighs any set's length.
const required_bonus = 1 << 40

// The shortest or longest way to fill the slots if keys didn't matter. Returns none if even that
// misses the window, or if there's no way.
pub fn extreme_picks(puzzle: Puzzle, extreme: Extreme) -> List<Int>? {
  var costs = puzzle.durations.map(duration => extreme.sign * duration)
  for song in puzzle.required { costs[song] -= required_bonus }

  picks = assignment.cheapest(
    puzzle.candidates,
    costs.size,
    (_, song) => costs[song],
  ) catch _crowded {
    return none
  }

  bound = picks.sum(song => costs[song]) + puzzle.required.size * required_bonus
  if bound > limit(puzzle, extreme) { none } else { picks }
}

// The most that a setlist can cost.
fn limit(puzzle: Puzzle, extreme: Extreme) -> Int {
  match extreme {
    :shortest => puzzle.most
    :longest => -puzzle.least
  }
}

// Finds picks that keep every rule, or shows that there are none, by branch and bound. A puzzle
// that can't be settled at once is split in two, in a way that loses none of its setlists.
import ./bound
import ./puzzle { Puzzle }

type Outcome = solved(List<Int>) | impossible | split(Puzzle, Puzzle)

pub fn solve(puzzle: Puzzle) -> List<Int>? {
  var open: List<Puzzle> = [puzzle]
  while open.pop() is some(next) {
    match examine(next) {
      :solved(picks) => return picks
      :impossible => {}
      :split(first, second) => open.append([second, first])
    }
  }

  none
}

fn examine(puzzle: Puzzle) -> Outcome {
  picks = bound.extreme_picks(puzzle, :shortest) else return :impossible
  if bound.extreme_picks(puzzle, :longest) is none { return :impossible }

  if puzzle.miss(puzzle.total(picks)) > 0 {
    // If they're all required, no other total is possible.
    song = picks.first_where(song => not puzzle.required.has(song)) else return :impossible
    return split_on_song(puzzle, song)
  }

  slot = puzzle.clashes(picks).first() else return :solved(picks)
  split_on_key(puzzle, slot, puzzle.keys[picks[slot]])
}

// The song is either left out or played. Its slot is left open, since the total doesn't depend on
// it.
fn split_on_song(puzzle: Puzzle, song: Int) -> Outcome {
  var left_out = puzzle, played = puzzle
  for edit songs in left_out.candidates { songs.retain(other => other != song) }
  played.required.push(song)
  :split(left_out, played)
}

// Either the slot isn't in this key, or it is and the slot before it isn't.
fn split_on_key(puzzle: Puzzle, slot: Int, key: Int) -> Outcome {
  var out_of_key = puzzle, in_key = puzzle
  out_of_key.candidates[slot].retain(song => puzzle.keys[song] != key)
  in_key.candidates[slot].retain(song => puzzle.keys[song] == key)
  in_key.candidates[slot - 1].retain(song => puzzle.keys[song] != key)
  :split(out_of_key, in_key)
}

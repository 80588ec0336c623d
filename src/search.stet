// Finds picks that keep every rule, or shows that there are none, by branch and bound. A puzzle
// that can't be settled at once is narrowed or split in two, losing none of its setlists.
import random { Rng }
import ./assignment
import ./bound { Extreme }
import ./puzzle { Puzzle }
import ./repair
import ./rounding
import ./totals

const moves_per_slot = 1000
const pricing_rounds = 300

// In up to this many slots, trying each unrounded song in each slot beats trying each set of them.
const few_slots = 3

type Outcome = solved(List<Int>) | impossible | narrowed(Puzzle) | split(Puzzle, Puzzle)

// The random numbers decide which solution is found, and never whether one is.
pub fn solve(puzzle: Puzzle, edit rng: Rng) -> List<Int>? {
  claim (result is not none) == puzzle.is_solvable()
  claim if result is some(picks) { puzzle.is_solved_by(picks) }

  start = try assignment.at_random(puzzle.candidates, puzzle.keys.size, edit rng)
  moves = moves_per_slot * start.size
  picks = repair.improve(puzzle, start, moves, edit rng)
  if puzzle.is_solution(picks) { return picks }

  found = try branch_and_bound(puzzle, moves, edit rng)
  if puzzle.is_solution(found) { found } else { panic("the search broke a rule") }
}

fn branch_and_bound(puzzle: Puzzle, moves: Int, edit rng: Rng) -> List<Int>? {
  claim if result is none { not puzzle.is_solvable() }

  var open: List<Puzzle> = [puzzle]
  while open.pop() is some(next) {
    invariant if puzzle.is_solvable() {
      any branch in open { branch.is_solvable() }
    }

    match examine(next, moves, edit rng) {
      :solved(picks) => return picks
      :impossible => {}
      :narrowed(rest) => open.push(rest)
      :split(first, second) => open.append([second, first])
    }
  }

  none
}

// It doesn't give up on a puzzle that has a solution, or split it into two that have none.
spec fn loses_nothing(outcome: Outcome, puzzle: Puzzle) -> Bool {
  match outcome {
    :solved(_) => true
    :impossible => not puzzle.is_solvable()
    :narrowed(rest) => if puzzle.is_solvable() { rest.is_solvable() }
    :split(first, second) => if puzzle.is_solvable() { first.is_solvable() or second.is_solvable() }
  }
}

fn examine(puzzle: Puzzle, moves: Int, edit rng: Rng) -> Outcome {
  claim loses_nothing(result, puzzle)

  if is_ruled_out(puzzle) { return :impossible }

  // An attempt is slow, and isn't needed to leave out a song that plainly can't be played.
  unrounded_split = split_on_unrounded_song(puzzle)
  if unrounded_split is some(:split(left_out, played)) and is_ruled_out(played) {
    return :narrowed(left_out)
  }

  picks = best_attempt(puzzle, moves, edit rng) else return :impossible
  if puzzle.miss(puzzle.total(picks)) > 0 {
    if unrounded_split is some(split) { return split }

    // `totals` is blind to the slots' conditions, so settle the strictest slots first.
    undecided = puzzle.slots().filter(slot => not puzzle.required.has(picks[slot]))
    slot = undecided.min_by(slot => puzzle.candidates[slot].size)
      else panic("if every song is required, totals finds that no other total is possible")
    return split_on_song(puzzle, picks[slot])
  }

  slot = puzzle.clashes(picks).first() else return :solved(picks)
  split_on_key(puzzle, slot, puzzle.keys[picks[slot]])
}

// The quick tests, which ignore keys.
fn is_ruled_out(puzzle: Puzzle) -> Bool {
  claim if result { not puzzle.is_solvable() }

  not totals.may_reach_window(puzzle)
    or bound.extreme_picks(puzzle, :shortest, 0) is none
    or bound.extreme_picks(puzzle, :longest, 0) is none
}

// Repairs the shortest and longest fillings, first without pricing the keys, which is slow. Returns
// the picks with the least flaws, or none if a bound rules the puzzle out.
fn best_attempt(puzzle: Puzzle, moves: Int, edit rng: Rng) -> List<Int>? {
  claim if result is none { not puzzle.is_solvable() }

  var attempts = List<List<Int>>()
  for rounds in [0, pricing_rounds] {
    for extreme in Extreme.all {
      if attempts.any(attempt => bound.is_met_by(puzzle, extreme, attempt)) { continue }

      start = try bound.extreme_picks(puzzle, extreme, rounds)
      attempts.push(repair.improve(puzzle, start, moves, edit rng))
    }
  }

  attempts.min_by(attempt => repair.flaws(puzzle, attempt)) else panic("the first is always tried")
}

// Splitting on rounded songs would try one after another of the same length, and learn nothing.
fn split_on_unrounded_song(puzzle: Puzzle) -> Outcome? {
  claim if result is some(outcome) { loses_nothing(outcome, puzzle) }

  unrounded = rounding.unrounded_songs(puzzle)
  song = try unrounded.first()
  slots = puzzle.slots().filter(slot => puzzle.candidates[slot].any(other => unrounded.has(other)))
  if slots.size > few_slots or slots.size >= unrounded.size { return split_on_song(puzzle, song) }

  // Once these few slots are settled, `totals` no longer counts on the other unrounded songs.
  slot = puzzle.candidates.find_where(songs => songs.has(song)) else panic("a slot offered it")
  split_on_slot(puzzle, slot, song)
}

// The song is either left out or played. Its slot is left open, since the total doesn't depend on
// it.
fn split_on_song(puzzle: Puzzle, song: Int) -> Outcome {
  claim loses_nothing(result, puzzle)

  var left_out = puzzle, played = puzzle
  for edit songs in left_out.candidates { songs.retain(other => other != song) }
  played.required.push(song)
  prove every picks: List<Int> {
    if puzzle.is_solved_by(picks) {
      if picks.has(song) { played.is_solved_by(picks) } else { left_out.is_solved_by(picks) }
    }
  }

  :split(left_out, played)
}

// The slot either has another song or has this one.
fn split_on_slot(puzzle: Puzzle, slot: Int, song: Int) -> Outcome {
  claim loses_nothing(result, puzzle)

  var left_out = puzzle, played = puzzle
  left_out.candidates[slot].retain(other => other != song)
  played.candidates[slot].retain(other => other == song)
  :split(left_out, played)
}

// Either the slot isn't in this key, or it is and the slot before it isn't.
fn split_on_key(puzzle: Puzzle, slot: Int, key: Int) -> Outcome {
  proved require slot > 0 and puzzle.follows.get(slot) == true
  claim loses_nothing(result, puzzle)

  var out_of_key = puzzle, in_key = puzzle
  out_of_key.candidates[slot].retain(song => puzzle.keys[song] != key)
  in_key.candidates[slot].retain(song => puzzle.keys[song] == key)
  in_key.candidates[slot - 1].retain(song => puzzle.keys[song] != key)
  :split(out_of_key, in_key)
}

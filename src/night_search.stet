// Finds picks that keep a puzzle's rules and a list of limits, or shows that there are none, by
// branch and bound. The limits stand in for the puzzle's window, which should be wide open.
import random { Rng }
import ./assignment
import ./charges
import ./filling
import ./limit { Limit, rules_out }
import ./puzzle { Puzzle }
import ./relaxation { Relaxation, Share }
import ./repair
import ./splitting { Splitter }

const first_moves_per_slot = 1000
const later_moves_per_slot = 100
const first_branches = 100

// A filling that's rounded from shares is nearly right, and a hotter repair would undo it.
const later_temperature = 2.0

// The random numbers decide which solution is found, and never whether one is.
pub fn solve(puzzle: Puzzle, limits: [Limit], edit rng: Rng) -> List<Int>? {
  claim if result is none { rules_out(puzzle, limits) }

  luck = puzzle.candidates.map(_ => puzzle.keys.map(_ => rng.below(1_000_000)))
  start = assignment.cheapest(
    puzzle.candidates,
    puzzle.keys.size,
    (slot, song) => luck[slot][song],
  ).picks catch crowded {
    proof filling.a_crowd_leaves_no_filling(puzzle.candidates, crowded.slots, crowded.songs)
    return none
  }

  picks = repair.improve(puzzle, start, first_moves_per_slot * start.size, edit rng, limits)
  if is_solution(puzzle, limits, picks) { return picks }

  branch_and_bound(puzzle, limits, later_moves_per_slot * start.size, edit rng)
}

fn is_solution(puzzle: Puzzle, limits: [Limit], picks: [Int]) -> Bool {
  puzzle.is_solution(picks) and limits.all(limit => limit.excess(puzzle, picks) <= 0)
}

// A bad early split can hold a search up, so it starts again with twice as many branches to spend.
fn branch_and_bound(puzzle: Puzzle, limits: [Limit], moves: Int, edit rng: Rng) -> List<Int>? {
  claim if result is none { rules_out(puzzle, limits) }

  var search = Search { puzzle, limits, splitter: Splitter.new(puzzle, limits), moves }
  var branches = first_branches
  loop {
    invariant identical(search.puzzle, puzzle)

    search.branches_left = branches
    match search.explore(limits, Relaxation.new(puzzle, edit rng), edit rng) {
      :solved(picks) => return picks
      :impossible(_) => return none
      :unsettled => branches += max(branches - search.branches_left, 1)
    }
  }
}

type Search {
  puzzle: Puzzle,
  limits: List<Limit>,
  splitter: Splitter,
  moves: Int,
  branches_left: Int = 0,
}

// If it's impossible, these are some of the limits, and can't all be kept.
type Outcome = solved(List<Int>) | impossible(List<Limit>) | unsettled

// `limits` are the search's own, and those of the splits that led here.
fn Search.explore(
  edit self,
  limits: [Limit],
  take relaxation: Relaxation,
  edit rng: Rng,
) -> Outcome {
  claim identical(@puzzle, old @puzzle)
  claim if result is :impossible(conflict) {
    rules_out(@puzzle, conflict) and every limit in conflict { limits.has(limit) }
  }

  if @branches_left == 0 { return :unsettled }
  @branches_left -= 1

  shares = match relaxation.solve(@puzzle, limits) {
    :shared(shares) => shares
    :impossible(prices) => {
      conflict = charges.conflict(@puzzle, limits, prices) else return :unsettled
      @splitter.learn(conflict.filter(limit => not @limits.has(limit)))
      return :impossible(conflict)
    }
    :lost => return :unsettled
  }

  start = rounded(@puzzle, shares)
  picks = repair.improve(@puzzle, start, @moves, edit rng, @limits, later_temperature)
  if is_solution(@puzzle, @limits, picks) { return :solved(picks) }

  (tally, value) = @splitter.choose(@puzzle, shares) else return :unsettled
  below = value.floor().to_int() else return :unsettled
  down = Limit { tally, side: :at_most, bound: below }
  up = Limit { tally, side: :at_least, bound: below + 1 }
  (first, second) = if value - value.floor() < 0.5 { (down, up) } else { (up, down) }

  // If one side is impossible for reasons that have nothing to do with the split, so is the other.
  one = @explore(limits + [first], copy relaxation, edit rng)
  :impossible(one_conflict) = one else return one
  if not one_conflict.has(first) { return one }

  other = @explore(limits + [second], relaxation, edit rng)
  :impossible(other_conflict) = other else return other
  if not other_conflict.has(second) { return other }

  :impossible(limits.filter(limit => one_conflict.has(limit) or other_conflict.has(limit)))
}

// The filling that has the most in common with the shares.
fn rounded(puzzle: Puzzle, shares: [Share]) -> List<Int> {
  var costs = List.filled(puzzle.candidates.size, List.filled(puzzle.keys.size, 1000))
  for Share { slot, song, amount } in shares {
    costs[slot][song] = (1000.0 * (1.0 - amount)).to_int_clamped(0, 1000)
  }

  found = assignment.cheapest(
    puzzle.candidates,
    puzzle.keys.size,
    (slot, song) => costs[slot][song],
  ) catch _crowded {
    panic("slots that fractions can fill, whole songs can")
  }

  found.picks
}

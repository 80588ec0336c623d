// Searches a night by branch and bound. Each branch is filled with fractions of songs. If that's
// impossible, so is the branch. If they can't be repaired into whole songs, it's split in two.
import random { Rng }
import ./assignment
import ./charges
import ./limit { Limit, Tally, rules_out }
import ./pinning
import ./puzzle { Puzzle }
import ./relaxation { Relaxation, Share }
import ./repair { Aim }
import ./splitting { Splitter }
import ./windows { Windows }

// A filling that's rounded from shares is nearly right, and a hotter repair would undo it.
const temperature = 2.0

pub fn aim(windows: Windows) -> Aim { Aim { limits: windows.limits(), temperature } }

// It keeps what its splitter has learned from one run to the next.
pub type Search {
  pub readonly puzzle: Puzzle,
  pub readonly limits: List<Limit>,
  splitter: Splitter,
  aim: Aim,    // of each branch's repair
  moves: Int,  // for each branch's repair
  branches_left: Int = 0,
}

pub fn Search.new(puzzle: Puzzle, windows: Windows, aim: Aim, moves: Int) -> Search {
  claim if result.is_hopeless() { windows.rule_out(puzzle) }

  Search {
    puzzle,
    limits: windows.limits(),
    splitter: Splitter.new(puzzle, windows.sets),
    aim,
    moves,
  }
}

pub spec fn Search.is_hopeless(self) -> Bool { rules_out(@puzzle, @limits) }

pub spec fn Search.asks_the_same_as(self, other: Search) -> Bool {
  identical(@puzzle, other.puzzle) and @limits == other.limits
}

// It's unsettled if the branches ran out.
pub type Outcome = solved(List<Int>) | impossible(List<Limit>) | unsettled

// A split asks whether the tally is over `below`.
pub type Finding =
  | solved(List<Int>)
  | impossible(List<Limit>)
  | split(tally: Tally, below: Int, is_nearer_below: Bool)

// A guide looks at each branch's shares before the search does, and may settle it or split it.
pub trait Guide {
  // Returns none if it has nothing to add.
  examine(
    edit self,
    puzzle: Puzzle,
    limits: [Limit],
    shares: [Share],
    splitter: Splitter,
  ) -> Finding?
    claim if result is some(:impossible(conflict)) { is_conflict(puzzle, limits, conflict) }
}

type NoGuide {}

NoGuide is Guide {
  fn examine(
    edit self,
    _puzzle: Puzzle,
    _limits: [Limit],
    _shares: [Share],
    _splitter: Splitter,
  ) -> Finding? {
    none
  }
}

pub fn Search.run(edit self, branches: Int, edit rng: Rng) -> Outcome {
  claim @asks_the_same_as(old self)
  claim if result is :impossible(_) { @is_hopeless() }

  var guide = NoGuide {}
  @run_with(edit guide, branches, edit rng)
}

pub fn Search.run_with(edit self, edit guide: any Guide, branches: Int, edit rng: Rng) -> Outcome {
  claim @asks_the_same_as(old self)
  claim if result is :impossible(_) { @is_hopeless() }

  @branches_left = branches
  @explore(@limits, Relaxation.new(@puzzle, edit rng), edit guide, edit rng)
}

// `limits` are the search's own, and those of the splits that led here.
fn Search.explore(
  edit self,
  limits: [Limit],
  take relaxation: Relaxation,
  edit guide: any Guide,
  edit rng: Rng,
) -> Outcome {
  claim @asks_the_same_as(old self)
  claim if result is :impossible(conflict) { is_conflict(@puzzle, limits, conflict) }

  if @branches_left == 0 { return :unsettled }
  @branches_left -= 1

  finding = @examine(limits, edit relaxation, edit guide, edit rng) else {
    relaxation = Relaxation.new(@puzzle, edit rng)
    examine_exactly(@puzzle, limits)
  }

  (first, second) = match finding {
    :solved(picks) => return :solved(picks)
    :impossible(conflict) => {
      @splitter.learn(conflict.filter(limit => not @limits.has(limit)))
      return :impossible(conflict)
    }
    :split(tally, below, is_nearer_below) => {
      down = Limit { tally, side: :at_most, bound: below }
      up = Limit { tally, side: :at_least, bound: below + 1 }
      if is_nearer_below { (down, up) } else { (up, down) }
    }
  }

  // If one side is impossible for reasons that have nothing to do with the split, so is the other.
  one = @explore(limits + [first], copy relaxation, edit guide, edit rng)
  :impossible(one_conflict) = one else return one
  if not one_conflict.has(first) { return one }

  other = @explore(limits + [second], relaxation, edit guide, edit rng)
  :impossible(other_conflict) = other else return other
  if not other_conflict.has(second) { return other }

  :impossible(limits.filter(limit => one_conflict.has(limit) or other_conflict.has(limit)))
}

// Returns none if rounding errors have hidden the answer.
fn Search.examine(
  self,
  limits: [Limit],
  edit relaxation: Relaxation,
  edit guide: any Guide,
  edit rng: Rng,
) -> Finding? {
  claim if result is some(:impossible(conflict)) { is_conflict(@puzzle, limits, conflict) }

  shares = match relaxation.solve(@puzzle, limits) {
    :shared(shares) => shares
    :impossible(prices) => return :impossible(try charges.conflict(@puzzle, limits, prices))
    :lost => return none
  }

  if guide.examine(@puzzle, limits, shares, @splitter) is some(finding) { return finding }

  start = rounded(@puzzle, shares)
  if repaired(@puzzle, @limits, start, @moves, @aim, edit rng) is some(picks) {
    return :solved(picks)
  }

  (tally, value) = try @splitter.choose(@puzzle, limits, shares)
  :split(tally, try value.floor().to_int(), value - value.floor() < 0.5)
}

fn examine_exactly(puzzle: Puzzle, limits: [Limit]) -> Finding {
  claim if result is :impossible(conflict) { is_conflict(puzzle, limits, conflict) }

  match pinning.examine(puzzle, limits) {
    :open(tally) => :split(tally, 0, false)
    :solved(picks) => :solved(picks)
    :impossible(prices) => :impossible(
      charges.conflict(puzzle, limits, prices) else panic("exact prices pass the check")
    )
  }
}

// These are some of the limits, and can't all be kept.
pub spec fn is_conflict(puzzle: Puzzle, limits: [Limit], conflict: [Limit]) -> Bool {
  rules_out(puzzle, conflict) and every limit in conflict { limits.has(limit) }
}

// Returns picks that keep the rules and the limits, if a repair of these comes across some.
pub fn repaired(
  puzzle: Puzzle,
  limits: [Limit],
  start: [Int],
  moves: Int,
  aim: Aim,
  edit rng: Rng,
) -> List<Int>? {
  picks = repair.improve(puzzle, start, moves, edit rng, aim)
  is_solution = puzzle.is_solution(picks) and limits.all(limit => limit.excess(puzzle, picks) <= 0)
  if is_solution { picks } else { none }
}

// The filling that has the most in common with the shares.
fn rounded(puzzle: Puzzle, shares: [Share]) -> List<Int> {
  var costs = List.filled(puzzle.candidates.size, List.filled(puzzle.keys.size, 1000))
  for Share { slot, song, amount } in shares {
    costs[slot][song] = (1000.0 * (1.0 - amount)).to_int_clamped(0, 1000)
  }

  found = assignment.cheapest(
    puzzle.candidates,
    puzzle.keys.size,
    (slot, song) => costs[slot][song],
  ) catch _crowded {
    panic("slots that fractions can fill, whole songs can")
  }

  found.picks
}

// Finds picks that keep a puzzle's rules and a night's windows, or shows that there are none, by
// branch and bound. The windows stand in for the puzzle's window, which should be wide open.
import random { Rng }
import ./assignment
import ./charges
import ./layout { Layout }
import ./limit { Limit, Tally, rules_out }
import ./pinning
import ./puzzle { Puzzle }
import ./relaxation { Relaxation, Share }
import ./repair { Aim }
import ./scarcity
import ./sharing { Placing }
import ./splitting { Splitter }
import ./tightness
import ./windows { Windows }

const first_moves_per_slot = 1000
const later_moves_per_slot = 100
const first_branches = 100
const sharing_steps_per_branch = 100_000

// With this many seconds of play, the plain splits usually settle even a tight layout at once.
const least_plain_play = 30

// A filling that's rounded from shares is nearly right, and a hotter repair would undo it.
const later_temperature = 2.0

// When sets have to be met to the second, missing one narrowly is little better than missing it
// widely, and one that's met shouldn't be given up lightly. So any miss costs this many seconds
// more.
const tight_miss_penalty = 40

// A set that misses has to keep changing songs until it happens on the right total.
const tight_temperature = 4.0

// The random numbers decide which solution is found, and never whether one is.
pub fn solve(puzzle: Puzzle, windows: Windows, edit rng: Rng) -> List<Int>? {
  claim if result is none { windows.rule_out(puzzle) }

  start = try assignment.at_random(puzzle.candidates, puzzle.keys.size, edit rng)
  layout = Layout.if_tight(windows)
  aim = aim_for(windows, layout)

  // A random filling is far from right, so its repair starts hotter than the later ones.
  first_aim = Aim { ..aim, temperature: repair.usual_temperature }
  moves = first_moves_per_slot * start.size
  if repaired(puzzle, windows.limits(), start, moves, first_aim, edit rng) is some(picks) {
    return picks
  }

  branch_and_bound(puzzle, windows, layout, aim, later_moves_per_slot * start.size, edit rng)
}

fn aim_for(windows: Windows, layout: Layout?) -> Aim {
  tight = layout else return Aim { limits: windows.limits(), temperature: later_temperature }
  Aim {
    limits: tight.narrowed_windows() + windows.on_whole_night(),
    temperature: tight_temperature,
    limit_penalty: tight_miss_penalty,
  }
}

// Returns picks that keep the rules and the limits, if a repair of these comes across some.
fn repaired(
  puzzle: Puzzle,
  limits: [Limit],
  start: [Int],
  moves: Int,
  aim: Aim,
  edit rng: Rng,
) -> List<Int>? {
  picks = repair.improve(puzzle, start, moves, edit rng, aim)
  is_solution = puzzle.is_solution(picks) and limits.all(limit => limit.excess(puzzle, picks) <= 0)
  if is_solution { picks } else { none }
}

// A bad early split can hold a search up, so it starts again with twice as many branches to spend.
fn branch_and_bound(
  puzzle: Puzzle,
  windows: Windows,
  if_tight: Layout?,
  aim: Aim,
  moves: Int,
  edit rng: Rng,
) -> List<Int>? {
  claim if result is none { windows.rule_out(puzzle) }

  limits = windows.limits()

  // Splitting for a tight layout is usually far quicker, but not always, so the two take turns.
  plain = Search { puzzle, limits, splitter: Splitter.new(puzzle, windows.sets), aim, moves }
  var searches: List<Search> = [plain]
  if if_tight is some(layout) {
    tight = Search { ..plain, layout, odd_songs: scarcity.odd_songs(puzzle) }
    searches.insert(if layout.play() < least_plain_play { 0 } else { 1 }, tight)
  }

  var branches = first_branches
  loop {
    for edit search in searches {
      search.branches_left = branches
      search.steps_left = search.odd_songs.map(_ => sharing_steps_per_branch * branches)
      match search.explore(limits, Relaxation.new(puzzle, edit rng), edit rng) {
        :solved(picks) => return picks
        :impossible(_) => return none
        :unsettled => {}
      }
    }

    branches *= 2
  }
}

type Search {
  puzzle: Puzzle,
  limits: List<Limit>,
  splitter: Splitter,
  aim: Aim,
  moves: Int,
  layout: Layout? = none,  // if it's given, the splits for it come before the splitter's
  odd_songs: List<List<Int>> = [],
  branches_left: Int = 0,
  steps_left: List<Int> = [],  // for each list of odd songs
}

// It's unsettled if the branches ran out.
type Outcome = solved(List<Int>) | impossible(List<Limit>) | unsettled

// `limits` are the search's own, and those of the splits that led here.
fn Search.explore(
  edit self,
  limits: [Limit],
  take relaxation: Relaxation,
  edit rng: Rng,
) -> Outcome {
  claim identical(@puzzle, old @puzzle)
  claim if result is :impossible(conflict) { is_conflict(@puzzle, limits, conflict) }

  if @branches_left == 0 { return :unsettled }
  @branches_left -= 1

  finding = @examine(limits, edit relaxation, edit rng) else {
    relaxation = Relaxation.new(@puzzle, edit rng)
    examine_exactly(@puzzle, limits)
  }

  (first, second) = match finding {
    :solved(picks) => return :solved(picks)
    :impossible(conflict) => {
      @splitter.learn(conflict.filter(limit => not @limits.has(limit)))
      return :impossible(conflict)
    }
    :split(tally, below, is_nearer_below) => {
      down = Limit { tally, side: :at_most, bound: below }
      up = Limit { tally, side: :at_least, bound: below + 1 }
      if is_nearer_below { (down, up) } else { (up, down) }
    }
  }

  // If one side is impossible for reasons that have nothing to do with the split, so is the other.
  one = @explore(limits + [first], copy relaxation, edit rng)
  :impossible(one_conflict) = one else return one
  if not one_conflict.has(first) { return one }

  other = @explore(limits + [second], relaxation, edit rng)
  :impossible(other_conflict) = other else return other
  if not other_conflict.has(second) { return other }

  :impossible(limits.filter(limit => one_conflict.has(limit) or other_conflict.has(limit)))
}

// A split asks whether the tally is over `below`.
type Finding =
  | solved(List<Int>)
  | impossible(List<Limit>)
  | split(tally: Tally, below: Int, is_nearer_below: Bool)

// Returns none if rounding has hidden the answer.
fn Search.examine(
  edit self,
  limits: [Limit],
  edit relaxation: Relaxation,
  edit rng: Rng,
) -> Finding? {
  claim if result is some(:impossible(conflict)) { is_conflict(@puzzle, limits, conflict) }

  shares = match relaxation.solve(@puzzle, limits) {
    :shared(shares) => shares
    :impossible(prices) => return :impossible(try charges.conflict(@puzzle, limits, prices))
    :lost => return none
  }

  if @examine_layout(limits, shares) is some(finding) { return finding }

  start = rounded(@puzzle, shares)
  if repaired(@puzzle, @limits, start, @moves, @aim, edit rng) is some(picks) {
    return :solved(picks)
  }

  (tally, value) = try @splitter.choose(@puzzle, limits, shares)
  :split(tally, try value.floor().to_int(), value - value.floor() < 0.5)
}

// Returns none if there's no tight layout, or it has nothing to add.
fn Search.examine_layout(edit self, limits: [Limit], shares: [Share]) -> Finding? {
  claim if result is some(:impossible(conflict)) { is_conflict(@puzzle, limits, conflict) }

  layout = try @layout

  // The longest list that's settled says most about where the songs go.
  var placings = List<Placing>()
  for list, odd in @odd_songs {
    // allow(slow-guard): checking the layout takes far less time than sharing the songs out
    match scarcity.share(@puzzle, limits, layout, odd, edit @steps_left[list]) {
      :shared(found) => placings = found
      :impossible(conflict) => return :impossible(conflict)
      :unsettled => break
    }
  }

  var splits = tightness.splits(@puzzle, layout, shares, placings)

  // Rounding could otherwise have a split made again and again.
  splits.retain(split => not limits.any(limit => limit.tally == split.tally))
  split = try splits.min_by(split => -@splitter.blame_for(split.tally))
  :split(split.tally, 0, split.is_zero_first)
}

fn examine_exactly(puzzle: Puzzle, limits: [Limit]) -> Finding {
  claim if result is :impossible(conflict) { is_conflict(puzzle, limits, conflict) }

  match pinning.next_step(puzzle, limits) {
    :open(tally) => :split(tally, 0, false)
    :solved(picks) => :solved(picks)
    :impossible(prices) => :impossible(
      charges.conflict(puzzle, limits, prices) else panic("exact prices pass the check")
    )
  }
}

// These are some of the limits, and can't all be kept.
spec fn is_conflict(puzzle: Puzzle, limits: [Limit], conflict: [Limit]) -> Bool {
  rules_out(puzzle, conflict) and every limit in conflict { limits.has(limit) }
}

// The filling that has the most in common with the shares.
fn rounded(puzzle: Puzzle, shares: [Share]) -> List<Int> {
  var costs = List.filled(puzzle.candidates.size, List.filled(puzzle.keys.size, 1000))
  for Share { slot, song, amount } in shares {
    costs[slot][song] = (1000.0 * (1.0 - amount)).to_int_clamped(0, 1000)
  }

  found = assignment.cheapest(
    puzzle.candidates,
    puzzle.keys.size,
    (slot, song) => costs[slot][song],
  ) catch _crowded {
    panic("slots that fractions can fill, whole songs can")
  }

  found.picks
}

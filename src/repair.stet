// Mends a filling of the slots by simulated annealing. It usually finds a setlist at once, but it
// can't show that there's none.
import bitset { BitSet }
import random { Rng }
import ./limit { Limit }
import ./puzzle { Puzzle }

// A clash of keys counts as much as missing the window by this many seconds.
const clash_penalty = 30

pub const usual_temperature = 8.0

// Going past one of the limits counts as missing the window, and costs `limit_penalty` besides.
pub data Aim {
  limits: List<Limit> = [],
  // In seconds: roughly how much worse a move may make things at first. It falls to nothing.
  temperature: F64 = usual_temperature,
  limit_penalty: Int = 0,
}

// Every slot has one of its candidates and no song is repeated, but other rules may be broken.
type Draft { picks: List<Int>, holders: List<Int?>, total: Int, clashes: Int, gauges: List<Gauge> }

type Gauge { limit: Limit, excess: Int }
type Change { slot: Int, song: Int }
type Leeway { penalty: F64, may_leave_window: Bool, limit_penalty: Int = 0 }

// How far picks are from a setlist: the seconds outside the window, and then the clashes of keys.
pub fn flaws(puzzle: Puzzle, picks: [Int]) -> (Int, Int) {
  (puzzle.miss(puzzle.total(picks)), puzzle.clashes(picks).size)
}

// Returns the picks with the least flaws that it comes across. It never drops a required song.
pub fn improve(
  puzzle: Puzzle,
  start: [Int],
  moves: Int,
  edit rng: Rng,
  aim: Aim = Aim {},
) -> List<Int> {
  allowed = puzzle.candidates.map(songs => BitSet.of(songs.map(song => Size(song))))
  var draft = Draft.new(puzzle, start, aim.limits)
  var best = draft.picks, best_flaws = draft.flaws(puzzle)
  for move in 0..moves {
    if best_flaws == (0, 0) { break }

    changes = draft.propose(puzzle, allowed, edit rng) else continue
    temperature = aim.temperature * F64(moves - move) / F64(moves)
    leeway = Leeway {
      penalty: -temperature * (1.0 - rng.float()).ln(),
      // A window near the shortest or longest total is hard to get back into, so that comes last.
      may_leave_window: move >= moves / 2,
      limit_penalty: aim.limit_penalty,
    }

    draft.try_changes(puzzle, changes, leeway)
    if draft.flaws(puzzle) < best_flaws { (best, best_flaws) = (draft.picks, draft.flaws(puzzle)) }
  }

  best
}

fn Draft.new(puzzle: Puzzle, picks: [Int], limits: [Limit]) -> Draft {
  var holders: List<Int?> = List.filled(puzzle.keys.size, none)
  for slot, song in picks { holders[song] = slot }
  Draft {
    picks,
    holders,
    total: puzzle.total(picks),
    clashes: puzzle.clashes(picks).size,
    gauges: limits.map(limit => Gauge { limit, excess: limit.excess(puzzle, picks) }),
  }
}

fn Draft.miss(self, puzzle: Puzzle) -> Int {
  puzzle.miss(@total) + @gauges.sum(gauge => max(gauge.excess, 0))
}

fn Draft.flaws(self, puzzle: Puzzle) -> (Int, Int) { (@miss(puzzle), @clashes) }

fn Draft.penalty(self, puzzle: Puzzle, limit_penalty: Int) -> Int {
  broken = @gauges.count(gauge => gauge.excess > 0)
  @miss(puzzle) + clash_penalty * @clashes + limit_penalty * broken
}

// Draws another song for a slot. Returns none if the draw is of no use.
fn Draft.propose(self, puzzle: Puzzle, allowed: [BitSet], edit rng: Rng) -> List<Change>? {
  slot = @choose_slot(puzzle, edit rng)
  old_song = @picks[slot]

  // In a large catalog, a draw from the candidates would seldom just reorder the set.
  song = try rng.choice(if rng.chance(0.5) { @picks } else { puzzle.candidates[slot] })
  if song == old_song or not allowed[slot].has(song) { return none }

  // A slot that loses its song takes the old one in exchange if it can, or else a free one.
  change = Change { slot, song }
  if @holders[song] is some(loser) and allowed[loser].has(old_song) {
    return [change, Change { slot: loser, song: old_song }]
  }

  if puzzle.required.has(old_song) { return none }
  loser = @holders[song] else return [change]
  spare = try rng.choice(puzzle.candidates[loser])
  if @holders[spare] is none { [change, Change { slot: loser, song: spare }] } else { none }
}

// Makes the changes, and takes them back if they make things worse by more than the leeway.
fn Draft.try_changes(edit self, puzzle: Puzzle, changes: [Change], leeway: Leeway) {
  must_stay_inside = @miss(puzzle) == 0 and not leeway.may_leave_window
  before = @penalty(puzzle, leeway.limit_penalty)
  undo = changes.map(change => Change { slot: change.slot, song: @picks[change.slot] })
  @apply(puzzle, changes)
  is_too_costly = F64(@penalty(puzzle, leeway.limit_penalty) - before) > leeway.penalty
  if is_too_costly or (must_stay_inside and @miss(puzzle) > 0) { @apply(puzzle, undo) }
}

// Favors the slots whose keys clash.
fn Draft.choose_slot(self, puzzle: Puzzle, edit rng: Rng) -> Int {
  var slot = rng.below(@picks.size)
  if @clashes > 0 and rng.chance(0.5) {
    while clashes_around(puzzle, @picks, slot) == 0 { slot = (slot + 1) % @picks.size }
  }

  slot
}

fn Draft.apply(edit self, puzzle: Puzzle, changes: [Change]) {
  for change in changes { @holders[@picks[change.slot]] = none }
  for Change { slot, song } in changes {
    @total += puzzle.durations[song] - puzzle.durations[@picks[slot]]
    for edit gauge in @gauges {
      gauge.excess -= gauge.limit.weight(puzzle, slot, @picks[slot])
      gauge.excess += gauge.limit.weight(puzzle, slot, song)
    }

    @clashes -= clashes_around(puzzle, @picks, slot)
    @picks[slot] = song
    @clashes += clashes_around(puzzle, @picks, slot)
    @holders[song] = slot
  }
}

fn clashes_around(puzzle: Puzzle, picks: [Int], slot: Int) -> Int {
  Int(puzzle.clashes_at(picks, slot))
    + Int(slot + 1 < picks.size and puzzle.clashes_at(picks, slot + 1))
}

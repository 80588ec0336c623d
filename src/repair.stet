// Mends a filling of the slots by simulated annealing. It usually finds a setlist at once, but it
// can't show that there's none.
import bitset { BitSet }
import random { Rng }
import ./puzzle { Puzzle }

// A clash of keys counts as much as missing the window by this many seconds.
const clash_penalty = 30

// In seconds: roughly how much worse a move may make things at first. It falls to nothing.
const first_temperature = 8.0

// Every slot has one of its candidates and no song is repeated, but other rules may be broken.
type Draft { picks: List<Int>, holders: List<Int?>, total: Int, clashes: Int }

// How far picks are from a setlist: the seconds outside the window, and then the clashes of keys.
pub fn flaws(puzzle: Puzzle, picks: [Int]) -> (Int, Int) {
  (puzzle.miss(puzzle.total(picks)), puzzle.clashes(picks).size)
}

// Returns the picks with the least flaws that it comes across. It never drops a required song.
pub fn improve(puzzle: Puzzle, start: [Int], moves: Int, edit rng: Rng) -> List<Int> {
  allowed = puzzle.candidates.map(songs => BitSet.of(songs.map(song => Size(song))))
  var draft = Draft.new(puzzle, start)
  var best = draft.picks, best_flaws = draft.flaws(puzzle)
  for move in 0..moves {
    if best_flaws == (0, 0) { break }

    temperature = first_temperature * F64(moves - move) / F64(moves)
    draft.try_move(puzzle, allowed, -temperature * (1.0 - rng.float()).ln(), edit rng)
    if draft.flaws(puzzle) < best_flaws { (best, best_flaws) = (draft.picks, draft.flaws(puzzle)) }
  }

  best
}

fn Draft.new(puzzle: Puzzle, picks: [Int]) -> Draft {
  var holders: List<Int?> = List.filled(puzzle.keys.size, none)
  for slot, song in picks { holders[song] = slot }
  Draft { picks, holders, total: puzzle.total(picks), clashes: puzzle.clashes(picks).size }
}

fn Draft.flaws(self, puzzle: Puzzle) -> (Int, Int) { (puzzle.miss(@total), @clashes) }

fn Draft.penalty(self, puzzle: Puzzle) -> Int { puzzle.miss(@total) + clash_penalty * @clashes }

// Gives a random slot another song, and keeps that unless the penalty grows by more than `leeway`.
fn Draft.try_move(edit self, puzzle: Puzzle, allowed: [BitSet], leeway: F64, edit rng: Rng) {
  slot = rng.below(@picks.size)
  old_song = @picks[slot]
  song = rng.choice(puzzle.candidates[slot]) else panic("the slot has a song, so it has candidates")
  if song == old_song { return }

  // A slot that loses its song takes the old one in exchange if it can, or else a free one.
  var changes: List<(Int, Int)> = [(slot, song)]
  var drops_old_song = true
  if @holders[song] is some(loser) {
    drops_old_song = not allowed[loser].has(old_song)
    spare = if drops_old_song { rng.choice(puzzle.candidates[loser]) else return } else { old_song }
    if drops_old_song and @holders[spare] is not none { return }
    changes.push((loser, spare))
  }

  if drops_old_song and puzzle.required.has(old_song) { return }

  before = @penalty(puzzle)
  undo = changes.map(((changed, _)) => (changed, @picks[changed]))
  @apply(puzzle, changes)
  if F64(@penalty(puzzle) - before) > leeway { @apply(puzzle, undo) }
}

// Each change is a slot and its new song.
fn Draft.apply(edit self, puzzle: Puzzle, changes: [(Int, Int)]) {
  for (slot, _) in changes { @holders[@picks[slot]] = none }
  for (slot, song) in changes {
    @total += puzzle.durations[song] - puzzle.durations[@picks[slot]]
    @clashes -= clashes_around(puzzle, @picks, slot)
    @picks[slot] = song
    @clashes += clashes_around(puzzle, @picks, slot)
    @holders[song] = slot
  }
}

fn clashes_around(puzzle: Puzzle, picks: [Int], slot: Int) -> Int {
  Int(puzzle.clashes_at(picks, slot))
    + Int(slot + 1 < picks.size and puzzle.clashes_at(picks, slot + 1))
}

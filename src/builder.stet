// Builds a setlist, or finds what's in the way. The rules are tried a few at a time, so that a
// refusal names no more of them than it has to.
import random { Rng }
import ./assignment
import ./bound
import ./catalog { Song }
import ./plan { Plan }
import ./puzzle { Puzzle }
import ./search
import ./setlist { Setlist }

// Slots are positions in the plan. Totals include the gaps.
pub type Refusal =
  | no_song(slot: Int)         // nothing in the catalog meets its condition
  | crowded(slots: List<Int>)  // fewer songs fit them than there are slots
  | too_long(at_least: Int)
  | too_short(at_most: Int)
  | key_clash(slots: List<Int>)  // however they're filled, two neighbors share a key
  | no_such_total                // there are shorter sets and longer ones, but none in the window
  | keys_or_window               // each can be kept, but not both

// The seed chooses among the setlists that are possible.
pub fn build(plan: Plan, songs: [Song], seed: Int) -> Setlist fails Refusal {
  claim if succeeds {
    identical(result.plan, plan) and every song in result.songs { songs.has(song) }
  }

  // A slot is never blamed for having no song when the catalog has one for it.
  claim if fails :no_song(slot) {
    every song in songs { not plan.slots[slot].condition.accepts(song) }
  }

  var rng = random.new(seed)
  puzzle = Puzzle.of(plan, songs)
  check_slots(puzzle)
  check_lengths(puzzle, plan.total_gaps())
  check_keys(puzzle, edit rng)
  if search.solve(puzzle.without_keys(), edit rng) is none { fail Refusal.no_such_total }

  picks = search.solve(puzzle, edit rng) else fail Refusal.keys_or_window
  Setlist.checked(plan, picks.map(pick => songs[pick])) else panic("the search broke a rule")
}

fn check_slots(puzzle: Puzzle) {
  claim if fails :no_song(slot) {
    0 <= slot < puzzle.candidates.size and puzzle.candidates[slot].is_empty()
  }

  if puzzle.candidates.find_where(songs => songs.is_empty()) is some(slot) {
    fail Refusal.no_song(slot)
  }

  _ = assignment.cheapest(puzzle.candidates, puzzle.keys.size, (_, _) => 0) catch crowded {
    fail Refusal.crowded(crowded.slots)
  }
}

fn check_lengths(puzzle: Puzzle, gaps: Int) {
  shortest = bound.extreme_total(puzzle, :shortest)
  if shortest > puzzle.most { fail Refusal.too_long(shortest + gaps) }
  longest = bound.extreme_total(puzzle, :longest)
  if longest < puzzle.least { fail Refusal.too_short(longest + gaps) }
}

// Blames a set of slots that clash by themselves, and wouldn't without any one of them.
fn check_keys(puzzle: Puzzle, edit rng: Rng) {
  untimed = puzzle.without_window()
  if search.solve(untimed, edit rng) is not none { return }

  var blamed = puzzle.slots()
  for slot in reverse 0..puzzle.candidates.size {
    others = blamed.filter(other => other != slot)
    if search.solve(untimed.with_only(others), edit rng) is none { blamed = others }
  }

  fail Refusal.key_clash(blamed)
}

// Chooses where the night's search splits a puzzle that fractions of songs can solve. Real songs
// give every tally a whole number, so one that comes to 2.4 is either at most 2 or at least 3. This
// only guides the search, and no choice here can lose a night.
import ./limit { Limit, Measure, Tally }
import ./puzzle { Puzzle }
import ./relaxation { Share }

// A tally, and about how many seconds turn on rounding it up or down.
type Option { tally: Tally, stake: Int }

pub type Splitter { options: List<Option> }

// What it may cost, in seconds, to settle a slot's key.
const key_stake = 10

// Of the gaps between songs' lengths, this many are tried in each run of slots.
const gaps_per_run = 8

const longest_step = 120

pub fn Splitter.new(puzzle: Puzzle, limits: [Limit]) -> Splitter {
  var options = List<Option>()
  for Tally { from, to, .. } in Set.of(limits.map(limit => limit.tally)) {
    lengths = lengths_offered(puzzle, from, to)
    for (measure, stake) in roundings(lengths) + gaps(lengths) {
      options.push(Option { tally: Tally { from, to, measure }, stake })
    }
  }

  for slot, songs in puzzle.candidates {
    keys: List<(Measure, Int)> =
      Set.of(songs.map(song => puzzle.keys[song])).map(key => (Measure.key(key), key_stake))
    for (measure, stake) in keys + gaps(lengths_offered(puzzle, slot, slot + 1)) {
      options.push(Option { tally: Tally { from: slot, to: slot + 1, measure }, stake })
    }
  }

  Splitter { options: options.sorted_by(option => -option.stake) }
}

// The length of each song that these slots may have, shortest first.
fn lengths_offered(puzzle: Puzzle, from: Int, to: Int) -> List<Int> {
  songs = Set.of(puzzle.candidates[from..to].flat_map(songs => songs))
  songs.map(song => Int(puzzle.durations[song])).sorted()
}

// Where most lengths are rounded, a set can only last about a whole number of steps.
fn roundings(lengths: [Int]) -> List<(Measure, Int)> {
  var found = List<(Measure, Int)>(), most_rounded = lengths.size / 2
  for size in reverse 2..longest_step + 1 {
    var counts = List.filled(size, 0)
    for length in lengths { counts[length % size] += 1 }
    remainder = counts.find_max_by(count => count) else panic("there are at least two")
    if counts[remainder] <= most_rounded { continue }

    most_rounded = counts[remainder]
    found.push((:steps(size, (size + size / 2 - remainder) % size), 2 * size))
  }

  found
}

// Where some songs are far longer than the rest, it matters how many of them are played.
fn gaps(lengths: [Int]) -> List<(Measure, Int)> {
  all: List<(Measure, Int)> = List.filled_by(
    lengths.size - 1,
    i => (Measure.longer_than(lengths[i]), lengths[i + 1] - lengths[i]),
  )
  copy all.filter(gap => gap.1 > 0).sorted_by(gap => -gap.1).first_items(gaps_per_run)
}

// Returns a tally that the shares make fractional, and its value. It's none if they're whole songs.
pub fn Splitter.choose(self, puzzle: Puzzle, shares: [Share]) -> (Tally, F64)? {
  for Option { tally, .. } in @options {
    value = value_of(tally, puzzle, shares)
    if is_fractional(value) { return (tally, value) }
  }

  share = try shares.filter(share => is_fractional(share.amount)).max_by(share => share.amount)
  (Tally { from: share.slot, to: share.slot + 1, measure: :song(share.song) }, share.amount)
}

fn value_of(tally: Tally, puzzle: Puzzle, shares: [Share]) -> F64 {
  limit = Limit { tally, side: :at_most, bound: 0 }
  shares.sum(share => share.amount * F64(limit.weight(puzzle, share.slot, share.song)))
}

fn is_fractional(value: F64) -> Bool {
  (value - value.round()).abs() > 100.0 * relaxation.tolerance
}

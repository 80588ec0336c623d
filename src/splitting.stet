// Chooses where the night's search splits a puzzle that fractions of songs can solve. Real songs
// give every tally a whole number, so one that comes to 2.4 is either at most 2 or at least 3. This
// only guides the search, and no choice here can lose a night.
import ./limit { Limit, Measure, Tally }
import ./puzzle { Puzzle }
import ./relaxation { Share }
import ./rounding { Rounding }
import ./windows { Span }

// A measure, and about how many seconds turn on rounding its tally up or down.
type Option { measure: Measure, stake: Int }

pub type Splitter {
  tallies: List<Tally>,            // those with most at stake come first
  blame: Map<Tally, F64> = Map(),  // how much splits on each have helped to rule branches out
}

// What it may cost, in seconds, to settle a slot's key.
const key_stake = 10

// A key that over a third of the songs are in leaves few ways to order a set, so it matters more.
const main_key_stake = 100
const main_key_count_stake = 30

// A set's tally counts for more than a slot's, which reordering the set can often get round.
const set_factor = 10

// Rounding that every song shares only trims the ends of the windows, so it goes first.
const trimming_stake = 1000

// Of the jumps from one song's length to the next longest, this many are tried in each set or slot.
// The whole night tries them all, since its length only turns on which songs are played.
const jumps_per_run = 8

// With no such limit, a branch can creep through a wide window one step at a time.
const splits_per_tally = 4

pub fn Splitter.new(puzzle: Puzzle, sets: [Span]) -> Splitter {
  var runs = Set.of([(0, puzzle.candidates.size)])
  for set in sets { runs.add((set.from, set.to)) }

  main_keys = Set.of(puzzle.keys)
    .filter(key => 3 * puzzle.keys.count(other => other == key) > puzzle.keys.size)
  var staked = List<(Int, Tally)>()
  for (from, to) in runs {
    songs = Set.of(puzzle.candidates[from..to].flat_map(songs => songs)).keys()
    jump_count = if to - from == puzzle.candidates.size { songs.size } else { jumps_per_run }
    options = main_keys.map(key => Option { measure: :key(key), stake: main_key_count_stake })
      + roundings(puzzle, songs)
      + length_jumps(puzzle, songs, jump_count)
    for Option { measure, stake } in options {
      staked.push((set_factor * stake, Tally { from, to, measure }))
    }
  }

  for slot, songs in puzzle.candidates {
    keys = Set.of(songs.map(song => puzzle.keys[song]))
    options = keys.map(key => Option {
      measure: :key(key),
      stake: if main_keys.has(key) { main_key_stake } else { key_stake },
    })

    for Option { measure, stake } in options + length_jumps(puzzle, songs, jumps_per_run) {
      staked.push((stake, Tally { from: slot, to: slot + 1, measure }))
    }
  }

  Splitter { tallies: staked.sorted_by(((stake, _)) => -stake).map(((_, tally)) => tally) }
}

// Where most lengths are rounded, a set lasts a whole number of steps, and whatever its odd songs
// add.
fn roundings(puzzle: Puzzle, songs: [Int]) -> List<Option> {
  var options = List<Option>()
  for Rounding { step, usual, odd } in rounding.usual_roundings(
    puzzle,
    songs,
    songs.size.ceil_div(3),
  ) {
    rounded = songs.size - odd.size
    stake = if odd.is_empty() { trimming_stake } else { 2 * step * rounded / songs.size }
    options.push(Option { measure: :steps(step, (step + step / 2 - usual) % step), stake })
    options.append(odd.map(song => Option { measure: :song(song), stake: stake / 2 }))
  }

  options
}

// Where some songs are far longer than the rest, it matters how many of them are played.
fn length_jumps(puzzle: Puzzle, songs: [Int], count: Size) -> List<Option> {
  lengths = Set.of(songs.map(song => Int(puzzle.durations[song]))).keys().sorted()
  options: List<Option> = List.filled_by(lengths.size - 1, i => Option {
    measure: :longer_than(lengths[i]),
    stake: lengths[i + 1] - lengths[i],
  })

  copy options.sorted_by(option => -option.stake).first_items(count)
}

// Notes that these splits, between them, ruled a branch out.
pub fn Splitter.learn(edit self, splits: [Limit]) {
  for limit in splits {
    @blame.get_or_insert(limit.tally, 0.0) += 1.0 / F64(splits.size)
  }
}

pub fn Splitter.blame_for(self, tally: Tally) -> F64 { @blame.get(tally) else 0.0 }

// Returns a tally that the shares make fractional, and its value, or none if there's none left.
pub fn Splitter.choose(self, puzzle: Puzzle, limits: [Limit], shares: [Share]) -> (Tally, F64)? {
  blamed = @blame.entry_list().sorted_by(entry => -entry.value).map(entry => entry.key)
  picks = shares
    .sorted_by(share => -share.amount)
    .map(share => Tally { from: share.slot, to: share.slot + 1, measure: :song(share.song) })
  for tally in blamed + @tallies + picks {
    limit = Limit { tally, side: :at_most, bound: 0 }
    value = shares.sum(share => share.amount * F64(limit.weight(puzzle, share.slot, share.song)))
    is_fractional = (value - value.round()).abs() > 10.0 * relaxation.tolerance
    if is_fractional and limits.count(made => made.tally == tally) < splits_per_tally {
      return (tally, value)
    }
  }

  none
}

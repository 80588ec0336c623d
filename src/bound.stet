// How short and how long a puzzle's setlists can be. The search drops a puzzle whose bound is
// outside the window, so a bound may be too hopeful, but must never be too strict.
part proofs/bound

import ./assignment
import ./filling as fillings { fills }
import ./puzzle { Puzzle }
import ./sums
import ./tonality

// Multiplying by the sign turns a search for the longest set into one for the shortest.
pub table Extreme | sign: Int {
  shortest        | 1
  longest         | -1
}

// Costs are whole numbers, so that bounds are exact, in units that are small enough for fine
// prices.
const second = 1 << 16

// Taken off a required song's cost, this outweighs any set's length.
const required_bonus = 1 << 44

// The length of the shortest or longest filling, whatever its keys. There has to be a filling.
pub fn extreme_total(puzzle: Puzzle, extreme: Extreme) -> Int {
  claim any picks: List<Int> {
    fills(puzzle.candidates, picks) and puzzle.length(picks) == result
  }

  claim every picks: List<Int> {
    if fills(puzzle.candidates, picks) {
      extreme.sign * result <= extreme.sign * puzzle.length(picks)
    }
  }

  costs = puzzle.durations.map(duration => extreme.sign * duration)
  found = assignment.cheapest(
    puzzle.candidates,
    costs.size,
    (_, song) => costs[song],
  ) catch _crowded {
    panic("the slots can't be filled")
  }

  total = puzzle.total(found.picks)
  if least_cost(puzzle, costs, Prices.new(puzzle), found.tolls) != extreme.sign * total {
    panic("the tolls don't show that the filling is the cheapest")
  }

  prove every picks: List<Int> {
    if fills(puzzle.candidates, picks) {
      extreme.sign * total <= extreme.sign * puzzle.length(picks)
    }
  } by {
    prove picks.sum(song => item(costs, song)) == extreme.sign * puzzle.length(picks)
    prove spent(puzzle, Prices.new(puzzle), picks, picks.size) == 0
  }

  total
}

// Returns a filling of the slots that's near the shortest or the longest, though its keys may
// clash, or none if every setlist is past that end of the window. With no rounds, keys are ignored.
//
// The rounds are Lagrangian relaxation. Each pair of neighboring slots is given one use of each
// key, and buys more or sells it at a price. A real setlist never has to buy, so at any prices it
// costs no more than its length. If even the cheapest filling is then over the limit, there's no
// setlist. Each round raises the prices where keys clash, to look for prices that show this.
pub fn extreme_picks(puzzle: Puzzle, extreme: Extreme, rounds: Int) -> List<Int>? {
  claim if result is none {
    every picks: List<Int> { not puzzle.is_solved_by(picks) }
  }

  var prices = Prices.new(puzzle)
  var filling = try cheapest(puzzle, extreme, prices)
  for _ in 0..rounds {
    if is_met_by(puzzle, extreme, filling.picks) { break }
    prices.adjust(puzzle, filling)
    filling = try cheapest(puzzle, extreme, prices)
  }

  filling.picks
}

// `slack` is how far its cost is under the limit.
type Filling { picks: List<Int>, slack: Int }

fn cheapest(puzzle: Puzzle, extreme: Extreme, prices: Prices) -> Filling? {
  proved require prices.suit(puzzle)
  claim if result is none {
    every picks: List<Int> { not puzzle.is_solved_by(picks) }
  }

  costs = song_costs(puzzle, extreme)
  found = assignment.cheapest(
    puzzle.candidates,
    costs.size,
    (slot, song) => costs[song] + prices.for_slot(slot, puzzle.keys[song]),
  ) catch crowded {
    proof fillings.a_crowd_leaves_no_filling(puzzle.candidates, crowded.slots, crowded.songs)
    return none
  }

  picks = found.picks

  // The most that a setlist can cost, at these prices.
  budget =
    limit(puzzle, extreme) * second - puzzle.required.size * required_bonus + prices.amounts.sum()
  cost = picks.sum(song => costs[song])
    + puzzle.slots().sum(slot => prices.for_slot(slot, puzzle.keys[picks[slot]]))
  if cost <= budget { return Filling { picks, slack: budget - cost } }

  // A puzzle is only dropped on evidence that no filling costs less than this one.
  if least_cost(puzzle, costs, prices, found.tolls) != cost {
    panic("the tolls don't show that the filling is the cheapest")
  }

  // A setlist would be within the budget, and would cost at least as much.
  prove every other: List<Int> {
    if puzzle.is_solved_by(other) { cost <= budget }
  } by {
    a_setlist_never_buys(puzzle, prices, other)
  }

  none
}

// By song, its signed length, less the bonus if it's required.
fn song_costs(puzzle: Puzzle, extreme: Extreme) -> List<Int> {
  claim every picks: List<Int> {
    if puzzle.allows(picks) {
      picks.sum(song => item(result, song))
        == extreme.sign * puzzle.length(picks) * second - puzzle.required.size * required_bonus
    }
  }

  var costs = puzzle.durations.map(duration => extreme.sign * duration * second)
  prove every picks: List<Int> {
    picks.sum(song => item(costs, song)) == extreme.sign * puzzle.length(picks) * second
  } by {
    scaled_lengths(puzzle, costs, extreme.sign * second, picks)
  }

  for song in puzzle.required { costs[song] -= required_bonus }
  costs
}

// No filling costs less than this, whatever the tolls. Each slot takes the song that's cheapest
// with its toll, as if songs could be shared, and then every toll is paid back, though a real
// filling pays each at most once.
fn least_cost(puzzle: Puzzle, costs: [Int], prices: Prices, tolls: [Int]) -> Int {
  require every toll in tolls { toll >= 0 }
  claim every picks: List<Int> {
    if fills(puzzle.candidates, picks) {
      result <= picks.sum(song => item(costs, song)) + spent(puzzle, prices, picks, picks.size)
    }
  }

  var total = 0
  for slot, songs in puzzle.candidates {
    invariant every picks: List<Int> {
      if fills(puzzle.candidates, picks) {
        total
          <= picks[..slot].sum(song => item(costs, song))
            + spent(puzzle, prices, picks, slot)
            + picks[..slot].sum(song => item(tolls, song))
      }
    }

    var least = Int.max_value()
    for i, song in songs {
      invariant every seen in songs[..i] {
        least <= item(costs, seen) + prices.price(slot, puzzle.key_of(seen)) + item(tolls, seen)
      }

      least = min(least, costs[song] + prices.for_slot(slot, puzzle.keys[song]) + tolls[song])
    }

    total += least
  }

  prove every picks: List<Int> {
    if fills(puzzle.candidates, picks) { picks.sum(song => item(tolls, song)) <= tolls.sum() }
  } by {
    each_toll_is_paid_once(picks, tolls)
  }

  total - tolls.sum()
}

// The most that a setlist's signed length can be.
fn limit(puzzle: Puzzle, extreme: Extreme) -> Int {
  match extreme {
    :shortest => puzzle.most
    :longest => -puzzle.least
  }
}

// Whether these picks show that no prices could rule the puzzle out at this end of the window.
pub fn is_met_by(puzzle: Puzzle, extreme: Extreme, picks: [Int]) -> Bool {
  puzzle.clashes(picks).is_empty() and extreme.sign * puzzle.total(picks) <= limit(puzzle, extreme)
}

// Both lists are by `place`.
type Prices { amounts: List<Size>, trends: List<F64> }

// A price is 0 unless its slot follows another, since other neighbors may share a key.
spec fn Prices.suit(self, puzzle: Puzzle) -> Bool {
  @amounts.size == (puzzle.candidates.size + 1) * tonality.count and every i, amount in @amounts {
    amount == 0 or puzzle.follows.get(i / tonality.count) == true
  }
}

// Where to find the price of a key for a slot and the one before it.
fn place(slot: Int, key: Int) -> Int { slot * tonality.count + key }

fn Prices.new(puzzle: Puzzle) -> Prices {
  claim result.suit(puzzle) and every amount in result.amounts { amount == 0 }

  size = place(puzzle.candidates.size + 1, 0)
  Prices { amounts: List.filled(size, 0), trends: List.filled(size, 0.0) }
}

fn Prices.for_slot(self, slot: Int, key: Int) -> Int {
  claim result == @price(slot, key)

  @amounts[place(slot, key)] + @amounts[place(slot + 1, key)]
}

// How much of its last change a price carries on, which keeps prices from zigzagging.
const momentum = 0.7

// This only keeps sums from overflowing. Any prices that aren't negative give a true bound.
const max_price = 1 << 36

// One step of the subgradient method, aimed a little past the limit.
fn Prices.adjust(edit self, puzzle: Puzzle, filling: Filling) {
  claim if (old self).suit(puzzle) { @suit(puzzle) }

  var excess = List.filled(@amounts.size, -1.0)
  for slot in puzzle.slots() {
    if not puzzle.follows[slot] { continue }
    for song in filling.picks[slot - 1..slot + 1] { excess[place(slot, puzzle.keys[song])] += 1.0 }
  }

  var norm = 0.0
  for i, edit trend in @trends {
    trend = momentum * trend + excess[i]
    if @amounts[i] == 0 and trend < 0.0 { trend = 0.0 }
    norm += trend * trend
  }

  step = F64(filling.slack + second) / norm.max_ignoring_nan(1.0)
  for i, edit amount in @amounts {
    if puzzle.follows.get(i / tonality.count) != true { continue }
    amount = (F64(amount) + step * @trends[i]).to_int_clamped(0, max_price)
  }
}

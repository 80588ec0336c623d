// How short and how long a puzzle's setlists can be. The search drops a puzzle whose bound is
// outside the window, so a bound may be too hopeful, but must never be too strict.
import ./assignment
import ./puzzle { Puzzle }
import ./tonality

// Multiplying by the sign turns a search for the longest set into one for the shortest.
pub table Extreme | sign: Int {
  shortest        | 1
  longest         | -1
}

// Costs are whole numbers, so that bounds are exact, in units that are small enough for fine
// prices.
const second = 1 << 16

// Taken off a required song's cost, this outweighs any set's length.
const required_bonus = 1 << 44

// Returns a filling of the slots that's near the shortest or the longest, though its keys may
// clash, or none if every setlist is past that end of the window. With no rounds, keys are ignored.
//
// The rounds are Lagrangian relaxation. Each pair of neighboring slots is given one use of each
// key, and buys more or sells it at a price. A real setlist never has to buy, so at any prices it
// costs no more than its length. If even the cheapest filling is then over the limit, there's no
// setlist. Each round raises the prices where keys clash, to look for prices that show this.
pub fn extreme_picks(puzzle: Puzzle, extreme: Extreme, rounds: Int) -> List<Int>? {
  var prices = Prices.new(puzzle)
  var filling = try cheapest(puzzle, extreme, prices)
  for _ in 0..rounds {
    if is_met_by(puzzle, extreme, filling.picks) { break }
    prices.adjust(puzzle, filling)
    filling = try cheapest(puzzle, extreme, prices)
  }

  filling.picks
}

// `slack` is how far its cost is under the limit.
type Filling { picks: List<Int>, slack: Int }

fn cheapest(puzzle: Puzzle, extreme: Extreme, prices: Prices) -> Filling? {
  var costs = puzzle.durations.map(duration => extreme.sign * duration * second)
  for song in puzzle.required { costs[song] -= required_bonus }

  picks = assignment.cheapest(
    puzzle.candidates,
    costs.size,
    (slot, song) => costs[song] + prices.for_slot(slot, puzzle.keys[song]),
  ) catch _crowded {
    return none
  }

  cost = picks.sum(song => costs[song])
    + puzzle.required.size * required_bonus
    + puzzle.slots().sum(slot => prices.for_slot(slot, puzzle.keys[picks[slot]]))
    - prices.amounts.sum()
  slack = limit(puzzle, extreme) * second - cost
  if slack < 0 { none } else { Filling { picks, slack } }
}

// The most that a setlist's signed length can be.
fn limit(puzzle: Puzzle, extreme: Extreme) -> Int {
  match extreme {
    :shortest => puzzle.most
    :longest => -puzzle.least
  }
}

// Whether these picks show that no prices could rule the puzzle out at this end of the window.
pub fn is_met_by(puzzle: Puzzle, extreme: Extreme, picks: [Int]) -> Bool {
  puzzle.clashes(picks).is_empty() and extreme.sign * puzzle.total(picks) <= limit(puzzle, extreme)
}

// Both lists are by `place`. A price is 0 unless its slot follows another.
type Prices { amounts: List<Size>, trends: List<F64> }

// Where to find the price of a key for a slot and the one before it.
fn place(slot: Int, key: Int) -> Int { slot * tonality.count + key }

fn Prices.new(puzzle: Puzzle) -> Prices {
  size = place(puzzle.candidates.size + 1, 0)
  Prices { amounts: List.filled(size, 0), trends: List.filled(size, 0.0) }
}

fn Prices.for_slot(self, slot: Int, key: Int) -> Int {
  @amounts[place(slot, key)] + @amounts[place(slot + 1, key)]
}

// How much of its last change a price carries on, which keeps prices from zigzagging.
const momentum = 0.7

// This only keeps sums from overflowing. Any prices that aren't negative give a true bound.
const max_price = 1 << 36

// One step of the subgradient method, aimed a little past the limit.
fn Prices.adjust(edit self, puzzle: Puzzle, filling: Filling) {
  var excess = List.filled(@amounts.size, -1.0)
  for slot in puzzle.slots() {
    if not puzzle.follows[slot] { continue }
    for song in filling.picks[slot - 1..slot + 1] { excess[place(slot, puzzle.keys[song])] += 1.0 }
  }

  var norm = 0.0
  for i, edit trend in @trends {
    trend = momentum * trend + excess[i]
    if @amounts[i] == 0 and trend < 0.0 { trend = 0.0 }
    norm += trend * trend
  }

  step = F64(filling.slack + second) / norm.max_ignoring_nan(1.0)
  for i, edit amount in @amounts {
    amount = (F64(amount) + step * @trends[i]).to_int_clamped(0, max_price)
  }
}

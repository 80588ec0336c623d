// Fills the slots with fractions of songs, so as to keep a puzzle's rules and a list of limits, by
// the dual simplex method. If even fractions can't, it says what to charge for each limit.
//
// The method isn't proved, and it rounds, so `charges.conflict` checks what it says.
import random { Rng }
import ./charges { Charge }
import ./limit { Limit }
import ./puzzle { Puzzle }
import ./tonality

// How much of a slot a song has, from 0 to 1.
pub data Share { slot: Int, song: Int, amount: F64 }

// It's `lost` if rounding errors have made it go in circles.
pub type Answer = shared(List<Share>) | impossible(List<Charge>) | lost

// An amount that's nearer than this to a bound is taken to be at it.
pub const tolerance = 1.0e-6

// Dividing by less than this would magnify the rounding too much.
const least_pivot = 1.0e-8

// So would raising anything by more than this, which no real answer needs.
const longest_move = 1.0e5

const pivots_per_slot = 100

// Prices are whole numbers, so that the check is exact. The highest is about this.
const top_price = 1 << 32

// There's an equation for each slot, whose shares add up to 1, and then one for each limit that's
// just met. Between pivots there are as many shares as equations, so the equations decide them.
// Every song has a random cost in each slot, and the shares are always the cheapest that would do.
pub type Relaxation {
  shares: List<Share>,
  inverse: List<List<F64>>,  // by share and equation, how fast the share grows with its right side
  binding: List<Limit>,  // the limits that have an equation
  // The reduced costs: how much it would add to the cost to bring in a share, or to ease off a
  // limit.
  share_costs: List<List<F64>>,  // by slot and song, and infinite if it can't be brought in
  slack_costs: List<F64>,  // by binding limit
}

// A share that's below 0, or a limit with less than no room left. `row` is as in `inverse`.
type Flaw { culprit: Culprit, amount: F64, row: List<F64> }
type Culprit = share(at: Int) | limit(Limit)

// What's raised from 0 to mend a flaw, and how fast the flaw's amount falls as it rises.
type Mend { entering: Entering, rate: F64, cost: F64 }
type Entering = share(slot: Int, song: Int) | slack(at: Int)

// Every slot needs a candidate.
pub fn Relaxation.new(puzzle: Puzzle, edit rng: Rng) -> Relaxation {
  var shares = List<Share>(), share_costs = List<List<F64>>()
  for slot, songs in puzzle.candidates {
    var costs = List.filled(puzzle.keys.size, F64.infinity())
    for song in songs { costs[song] = rng.float() }
    song = songs.min_by(song => costs[song]) else panic("every slot has a song")
    least = replace(edit costs[song], F64.infinity())
    shares.push(Share { slot, song, amount: 1.0 })
    share_costs.push(costs.map(cost => cost - least))
  }

  inverse = puzzle.slots().map(slot => puzzle.slots().map(other => F64(Int(other == slot))))
  Relaxation { shares, inverse, binding: [], share_costs, slack_costs: [] }
}

// It goes on from its last answer, so the limits have to include those of the last call.
pub fn Relaxation.solve(edit self, puzzle: Puzzle, limits: [Limit]) -> Answer {
  var rates = List.filled(puzzle.candidates.size, List.filled(puzzle.keys.size, 0.0))
  for _ in 0..pivots_per_slot * puzzle.candidates.size {
    flaw = @worst_flaw(puzzle, limits)
      else return :shared(@shares.filter(share => share.amount > tolerance))
    @take_out(flaw.culprit)
    @find_rates(puzzle, flaw.row, edit rates)
    mend = @cheapest_mend(flaw, rates) else return :impossible(@charges(flaw.row))
    @reprice(flaw, mend, rates)
    @bring_in(puzzle, flaw, mend)
  }

  :lost
}

// Flaws are compared by their distance, which is the steepest-edge rule.
fn Relaxation.worst_flaw(self, puzzle: Puzzle, limits: [Limit]) -> Flaw? {
  var worst: Flaw? = none, farthest = 0.0
  for at, Share { amount, .. } in @shares {
    if amount >= -tolerance { continue }

    distance = -amount / length(@inverse[at])
    if distance > farthest {
      (worst, farthest) = (Flaw { culprit: :share(at), amount, row: @inverse[at] }, distance)
    }
  }

  for limit in @broken_rules(puzzle) + limits {
    flaw = @flaw_of(puzzle, limit) else continue
    distance = -flaw.amount / length(flaw.row)
    if distance > farthest { (worst, farthest) = (flaw, distance) }
  }

  worst
}

fn Relaxation.flaw_of(self, puzzle: Puzzle, limit: Limit) -> Flaw? {
  var amount = F64(limit.room())
  for share in @shares {
    amount -= F64(limit.weight(puzzle, share.slot, share.song)) * share.amount
  }

  if amount >= -tolerance or @binding.has(limit) { return none }

  var row = List.filled(@shares.size, 0.0)
  for at, share in @shares {
    weight = limit.weight(puzzle, share.slot, share.song)
    if weight != 0 { add_scaled(edit row, @inverse[at], -F64(weight)) }
  }

  row.push(1.0)
  Flaw { culprit: :limit(limit), amount, row }
}

// There are too many rules about songs and keys to try each as a limit.
fn Relaxation.broken_rules(self, puzzle: Puzzle) -> List<Limit> {
  var plays = List.filled(puzzle.keys.size, 0.0)
  var in_key = List.filled(puzzle.candidates.size, [0.0; tonality.count])
  for Share { slot, song, amount } in @shares {
    plays[song] += amount
    in_key[slot][puzzle.keys[song]] += amount
  }

  var broken = List<Limit>()
  for song, amount in plays {
    if amount > 1.0 + tolerance { broken.push(charges.song_rule(puzzle, song)) }
  }

  for slot, follows in puzzle.follows {
    if not follows { continue }
    for key in 0..tonality.count {
      amount = in_key[slot - 1][key] + in_key[slot][key]
      if amount > 1.0 + tolerance { broken.push(charges.key_rule(slot, key)) }
    }
  }

  broken
}

// Leaves one more equation than there are shares.
fn Relaxation.take_out(edit self, culprit: Culprit) {
  match culprit {
    :share(at) => {
      share = @shares.swap_remove(at)
      _ = @inverse.swap_remove(at)
      @share_costs[share.slot][share.song] = 0.0
    }
    :limit(limit) => {
      @binding.push(limit)
      @slack_costs.push(0.0)
      for edit row in @inverse { row.push(0.0) }
    }
  }
}

// By slot and song, how fast the amount with this row falls as that share rises.
fn Relaxation.find_rates(self, puzzle: Puzzle, row: [F64], edit rates: [List<F64>]) {
  var by_song = List.filled(puzzle.keys.size, 0.0)
  for slot, edit own in rates {
    for at, limit in @binding {
      change = Int(slot == limit.tally.from) - Int(slot == limit.tally.to)
      factor = F64(change) * row[rates.size + at]
      if factor == 0.0 { continue }

      songs = if limit.tally.measure is :song(song) { (song, song + 1) } else { (0, own.size) }
      for song in songs.0..songs.1 {
        by_song[song] += factor * F64(limit.weight(puzzle, limit.tally.from, song))
      }
    }

    for song, edit rate in own { rate = row[slot] + by_song[song] }
  }
}

// Returns none if nothing can raise the flaw's amount.
fn Relaxation.cheapest_mend(self, flaw: Flaw, rates: [List<F64>]) -> Mend? {
  least_rate = (-flaw.amount / longest_move).max_ignoring_nan(least_pivot * length(flaw.row))
  var best: Mend? = none, least = F64.infinity()
  for slot, costs in @share_costs {
    for song, rate in rates[slot] {
      if costs[song] < least * -rate and rate < -least_rate {
        least = costs[song].max_ignoring_nan(0.0) / -rate
        best = Mend { entering: :share(slot, song), rate, cost: least }
      }
    }
  }

  for at, rate in flaw.row[rates.size..] {
    if @slack_costs[at] < least * -rate and rate < -least_rate {
      least = @slack_costs[at].max_ignoring_nan(0.0) / -rate
      best = Mend { entering: :slack(at), rate, cost: least }
    }
  }

  best
}

fn Relaxation.reprice(edit self, flaw: Flaw, mend: Mend, rates: [List<F64>]) {
  for slot, edit costs in @share_costs { add_scaled(edit costs, rates[slot], mend.cost) }
  add_scaled(edit @slack_costs, flaw.row[rates.size..], mend.cost)
}

// Raises what enters until the flaw is gone, and moves the other shares to keep the equations.
fn Relaxation.bring_in(edit self, puzzle: Puzzle, flaw: Flaw, mend: Mend) {
  amount = flaw.amount / mend.rate
  new_row = flaw.row.map(x => x / mend.rate)
  column = @column(puzzle, mend.entering)
  for at, edit row in @inverse {
    rate = column.sum(((equation, weight)) => weight * row[equation])
    @shares[at].amount -= rate * amount
    add_scaled(edit row, new_row, -rate)
  }

  match mend.entering {
    :share(slot, song) => {
      @shares.push(Share { slot, song, amount })
      @inverse.push(new_row)
      @share_costs[slot][song] = F64.infinity()
    }
    :slack(at) => {
      _ = @binding.swap_remove(at)
      _ = @slack_costs.swap_remove(at)
      for edit row in @inverse { _ = row.swap_remove(puzzle.candidates.size + at) }
    }
  }
}

// The equations that it's in, and its weight in each.
fn Relaxation.column(self, puzzle: Puzzle, entering: Entering) -> List<(Int, F64)> {
  first = puzzle.candidates.size
  match entering {
    :slack(at) => [(first + at, 1.0)]
    :share(slot, song) => {
      var column: List<(Int, F64)> = [(slot, 1.0)]
      for at, limit in @binding {
        weight = limit.weight(puzzle, slot, song)
        if weight != 0 { column.push((first + at, F64(weight))) }
      }

      column
    }
  }
}

// The row of a flaw that can't be mended has the prices, by Farkas's lemma.
fn Relaxation.charges(self, row: [F64]) -> List<Charge> {
  prices = row[@share_costs.size..]
  highest = prices.max_by(price => price) else return []
  var found = List<Charge>()
  for at, limit in @binding {
    price = (prices[at] / highest * F64(top_price)).round().to_int_clamped(0, top_price)
    if price > 0 { found.push(Charge { limit, price }) }
  }

  found
}

fn add_scaled(edit target: [F64], source: [F64], factor: F64) {
  require target.size == source.size

  if factor.abs() < 1.0e-16 { return }  // Most factors are 0, but for rounding.
  for i, edit x in target { x += factor * source[i] }
}

// Eight sums side by side are much faster than one.
fn length(row: [F64]) -> F64 {
  var sums = [0.0; 8]
  whole = row.size - row.size % 8
  for at in 0..whole by 8 {
    part = row[at..at + 8]
    for lane in 0..8 { sums[lane] += part[lane] * part[lane] }
  }

  (sums.sum() + row[whole..].sum(x => x * x)).sqrt()
}

// Evidence that no picks keep a list of limits. Each limit is given a price, and each song is
// charged for the room that it takes. If even the cheapest song for each slot comes to more than
// all the room is worth, some limit has to be broken. Whoever sets the prices needn't be trusted.
part proofs/charges

import ./filling { fills }
import ./limit { Limit, Tally, rules_out }
import ./puzzle { Puzzle }

pub data Charge { limit: Limit, price: Size }

// No song is played twice.
pub fn song_rule(puzzle: Puzzle, song: Int) -> Limit {
  tally = Tally { from: 0, to: puzzle.candidates.size, measure: :song(song) }
  Limit { tally, side: :at_most, bound: 1 }
}

// This slot and the one before it aren't both in this key.
pub fn key_rule(slot: Int, key: Int) -> Limit {
  Limit {
    tally: Tally { from: slot - 1, to: slot + 1, measure: :key(key) },
    side: :at_most,
    bound: 1,
  }
}

// Whether the limit only restates one of the puzzle's own rules.
fn is_rule(puzzle: Puzzle, limit: Limit) -> Bool {
  claim if result { restates_a_rule(puzzle, limit) }

  slot = limit.tally.from + 1
  match limit.tally.measure {
    :song(song) => limit == song_rule(puzzle, song)
    :key(key) => slot > 0 and puzzle.follows.get(slot) == true and limit == key_rule(slot, key)
    else => false
  }
}

// Returns some of the limits that can't all be kept, or none if the charges don't show that.
pub fn conflict(puzzle: Puzzle, limits: [Limit], charges: [Charge]) -> List<Limit>? {
  claim if result is some(found) {
    rules_out(puzzle, found) and every limit in found { limits.has(limit) }
  }

  used = charges.map(charge => charge.limit).filter(limit => not is_rule(puzzle, limit))
  if not used.all(limit => limits.has(limit)) { return none }

  worth = charges.sum(charge => charge.price * charge.limit.room())
  if least_cost(puzzle, charges) <= worth { return none }

  prove every picks: List<Int> {
    if puzzle.allows(picks) and (every limit in used { limit.is_kept_by(puzzle, picks) }) {
      paid(puzzle, charges, picks, picks.size) <= worth
    }
  } by {
    prove every charge in charges { charge.limit.is_kept_by(puzzle, picks) } by {
      if restates_a_rule(puzzle, charge.limit) { a_rule_is_kept(puzzle, charge.limit, picks) }
    }

    kept_limits_cost_no_more(puzzle, charges, picks)
  }

  used
}

// Each slot takes its cheapest song, as if songs could be shared.
fn least_cost(puzzle: Puzzle, charges: [Charge]) -> Int {
  claim every picks: List<Int> {
    if fills(puzzle.candidates, picks) { result <= paid(puzzle, charges, picks, picks.size) }
  }

  var total = 0
  for slot, songs in puzzle.candidates {
    invariant every picks: List<Int> {
      if fills(puzzle.candidates, picks) { total <= paid(puzzle, charges, picks, slot) }
    }

    costs = costs_in_slot(puzzle, charges, slot)
    var least = Int.max_value()
    for i, song in songs {
      invariant every seen in songs[..i] { least <= cost_of(puzzle, charges, slot, seen) }

      least = min(least, costs[song])
    }

    total += least
  }

  total
}

// By song.
fn costs_in_slot(puzzle: Puzzle, charges: [Charge], slot: Int) -> List<Int> {
  claim every song in 0..result.size { result[song] == cost_of(puzzle, charges, slot, song) }

  var costs = List.filled(puzzle.keys.size, 0)
  for Charge { limit, price } in charges {
    if not limit.tally.covers(slot) { continue }

    // Most charges are for one song, and needn't visit the others.
    if limit.tally.measure is :song(song) {
      costs[song] += price * limit.weight(puzzle, slot, song)
      continue
    }

    for song, edit cost in costs { cost += price * limit.weight(puzzle, slot, song) }
  }

  costs
}

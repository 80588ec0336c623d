// Why picks that keep the limits never cost more than the room is worth.
part of charges

spec fn cost_of(puzzle: Puzzle, charges: [Charge], slot: Int, song: Int) -> Int {
  last = charges.last() else return 0
  cost_of(puzzle, charges[..charges.size - 1], slot, song)
    + last.price * last.limit.weighs(puzzle, slot, song)
}

spec fn worth_of(charges: [Charge]) -> Int {
  charges.sum(charge => charge.price * (charge.limit.side.sign * charge.limit.bound))
}

// What the first `count` picks are charged.
spec fn paid(puzzle: Puzzle, charges: [Charge], picks: [Int], count: Int) -> Int {
  decreases count

  song = picks.get(count - 1) else return 0
  paid(puzzle, charges, picks, count - 1) + cost_of(puzzle, charges, count - 1, song)
}

proof fn kept_limits_cost_no_more(puzzle: Puzzle, charges: [Charge], picks: [Int]) {
  require every charge in charges { charge.limit.is_kept_by(puzzle, picks) }
  decreases charges.size

  claim paid(puzzle, charges, picks, picks.size) <= worth_of(charges)

  the_last_charge_is_for_its_tally(puzzle, charges, picks, picks.size)
  if charges.size > 0 {
    kept_limits_cost_no_more(puzzle, charges[..charges.size - 1], picks)
  }
}

proof fn the_last_charge_is_for_its_tally(
  puzzle: Puzzle,
  charges: [Charge],
  picks: [Int],
  count: Int,
) {
  require 0 <= count <= picks.size
  decreases count

  claim paid(puzzle, charges, picks, count)
    == if charges.last() is some(last) {
      paid(puzzle, charges[..charges.size - 1], picks, count)
        + last.price * (last.limit.side.sign * last.limit.tally.value(puzzle, picks, count))
    } else {
      0
    }

  if count > 0 {
    the_last_charge_is_for_its_tally(puzzle, charges, picks, count - 1)
  }
}

spec fn restates_a_rule(puzzle: Puzzle, limit: Limit) -> Bool {
  tally = limit.tally
  limit.side is :at_most and limit.bound == 1 and match tally.measure {
    :song(_) => true
    :key(_) =>
      tally.from >= 0 and tally.to == tally.from + 2 and puzzle.follows.get(tally.from + 1) == true
    else => false
  }
}

proof fn a_rule_is_kept(puzzle: Puzzle, limit: Limit, picks: [Int]) {
  require restates_a_rule(puzzle, limit), puzzle.allows(picks)

  claim limit.is_kept_by(puzzle, picks)

  match limit.tally.measure {
    :song(song) => a_song_counts_once(puzzle, limit.tally, song, picks, picks.size)
    // The prover can do without this step, but it's why the rule for keys holds.
    :key(key) => a_key_counts_once(puzzle, limit.tally, key, picks, picks.size)
    else => {}
  }
}

proof fn a_song_counts_once(puzzle: Puzzle, tally: Tally, song: Int, picks: [Int], count: Int) {
  require tally.measure is :song(wanted) and wanted == song
  require picks.all_distinct(pick => pick), 0 <= count <= picks.size
  decreases count

  claim tally.value(puzzle, picks, count) <= if picks[..count].has(song) { 1 } else { 0 }

  if count > 0 { a_song_counts_once(puzzle, tally, song, picks, count - 1) }
}

// If the first of two neighbors is in the key, the second isn't.
proof fn a_key_counts_once(puzzle: Puzzle, tally: Tally, key: Int, picks: [Int], count: Int) {
  require tally.measure is :key(wanted) and wanted == key
  require tally.from >= 0, tally.to == tally.from + 2, puzzle.follows.get(tally.from + 1) == true
  require puzzle.changes_key(picks), 0 <= count <= picks.size
  decreases count

  claim tally.value(puzzle, picks, count)
    <= if count <= tally.from {
      0
    } else if count == tally.from + 1 and puzzle.key_of(picks[tally.from]) != key {
      0
    } else {
      1
    }

  if count > 0 { a_key_counts_once(puzzle, tally, key, picks, count - 1) }
}

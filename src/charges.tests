import random
import ./open_puzzles
import ./small_puzzles

// Two sets of one slot each both need the one short song.
const rivals = open_puzzles.of([100, 200, 200], [1, 1], keys: [0, 0, 1])

fn priced(prices: [(Limit, Size)]) -> List<Charge> {
  prices.map(((limit, price)) => Charge { limit, price })
}

test "a price on the song that two sets need shows that they can't both have it" {
  most = each(149, 150)
  limits = limit.window(0, 1, 0, most) + limit.window(1, 2, 0, most)
  charges = priced([(limits[1], 1), (limits[3], 1), (song_rule(rivals, 0), 100)])
  expect conflict(rivals, limits, charges)
    == if most == 149 { [limits[1], limits[3]] } else { none }
  expect conflict(rivals, limits[..2], charges) is none  // Nobody set the second limit.
}

test "a key can't be charged for across a break" {
  one_key = Puzzle { ..rivals, keys: [0, 0, 0] }
  charges = priced([(key_rule(1, 0), 1)])
  expect conflict(one_key, [], charges) is none
  expect conflict(Puzzle { ..one_key, follows: [false, true] }, [], charges) == []
}

test "no prices rule out picks that keep the limits" (seed: u32) {
  var rng = random.new(seed)
  puzzle = small_puzzles.draw(seed)
  picks = rng.choice(small_puzzles.all_orders(puzzle)) else return
  limits = limit.window(0, picks.size, puzzle.total(picks), puzzle.total(picks))
  chargeable = limits
    + picks.map(song => song_rule(puzzle, song))
    + puzzle.slots().map(slot => key_rule(slot, puzzle.keys[picks[slot]]))
  for _ in 0..50 {
    charges = rng.sample(chargeable, 3).map(limit => Charge { limit, price: rng.below(50) })
    expect conflict(puzzle, limits, charges) is none
  }
}

import random

// Tries every way to fill the slots that are left.
fn least_cost(candidates: [List<Int>], costs: [List<Int>], picks: List<Int>) -> Int? {
  slot = picks.size
  if slot == candidates.size { return 0 }
  candidates[slot]
    .filter(song => not picks.has(song))
    .filter_map(
      song => least_cost(candidates, costs, picks + [song]).map(n => n + costs[slot][song])
    )
    .min()
}

test "an earlier slot gives up a song that a later one needs" {
  expect cheapest([[0, 1, 2], [0, 1], [0]], 3, (_, song) => song).picks == [2, 1, 0]
}

test "only the slots that compete are called crowded" {
  expect cheapest([[0, 1], [2, 3], [1], [0]], 4, (_, _) => 0) fails Crowded {
    slots: [0, 2, 3],
    songs: [0, 1],
  }

  expect cheapest([[0], []], 1, (_, _) => 0) fails Crowded { slots: [1], songs: [] }
}

test "matches trying every way" (seed: u32) {
  var rng = random.new(seed)
  songs: List<Int> = [0, 1, 2, 3, 4, 5]
  candidates = List.filled_by(rng.between(1, 6), _ => rng.sample(songs, rng.between(1, 4)))
  costs = candidates.map(_ => songs.map(_ => rng.between(-9, 9)))
  picks = cheapest(candidates, songs.size, (slot, song) => costs[slot][song]).picks catch crowded {
    expect least_cost(candidates, costs, []) is none
    expect Set.of(crowded.slots.flat_map(slot => candidates[slot])).size == crowded.slots.size - 1
    return
  }

  expect Set.of(picks).size == candidates.size
  var total = 0
  for slot, song in picks {
    expect candidates[slot].has(song)
    total += costs[slot][song]
  }

  expect total == least_cost(candidates, costs, [])
}

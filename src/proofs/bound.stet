// Why a bound is never too strict.
part of bound

spec fn item(numbers: [Int], at: Int) -> Int { numbers.get(at) else 0 }

spec fn Prices.amount(self, slot: Int, key: Int) -> Int {
  @amounts.get(slot * tonality.count + key) else 0
}

spec fn Prices.price(self, slot: Int, key: Int) -> Int {
  @amount(slot, key) + @amount(slot + 1, key)
}

// What the first `count` picks pay for their keys.
spec fn spent(puzzle: Puzzle, prices: Prices, picks: [Int], count: Int) -> Int {
  decreases count
  claim if every amount in prices.amounts { amount == 0 } { result == 0 }

  if count <= 0 { return 0 }
  spent(puzzle, prices, picks, count - 1)
    + prices.price(count - 1, puzzle.key_of(item(picks, count - 1)))
}

proof fn a_setlist_never_buys(puzzle: Puzzle, prices: Prices, picks: [Int]) {
  require prices.suit(puzzle), puzzle.allows(picks)

  claim spent(puzzle, prices, picks, picks.size) <= prices.amounts.sum()

  if picks.size > 0 { spent_so_far(puzzle, prices, picks, picks.size) }
}

// Neighbors that change key pay for two different keys, and so no more than all the keys are worth.
proof fn spent_so_far(puzzle: Puzzle, prices: Prices, picks: [Int], count: Int) {
  require prices.suit(puzzle), puzzle.allows(picks), 1 <= count <= picks.size
  decreases count

  claim spent(puzzle, prices, picks, count)
    <= prices.amounts[..count * tonality.count].sum()
      + prices.amount(count, puzzle.key_of(item(picks, count - 1)))

  if count > 1 { spent_so_far(puzzle, prices, picks, count - 1) }
}

proof fn scaled_lengths(puzzle: Puzzle, costs: [Int], factor: Int, picks: [Int]) {
  require costs.size == puzzle.durations.size,
    every song in 0..costs.size { costs[song] == factor * puzzle.durations[song] }

  claim picks.sum(song => item(costs, song)) == factor * puzzle.length(picks)
}

proof fn each_toll_is_paid_once(picks: [Int], tolls: [Int]) {
  require picks.all_distinct(song => song), every toll in tolls { toll >= 0 }

  claim picks.sum(song => item(tolls, song)) <= tolls.sum()

  prove every song in 0..tolls.size { range_list(0, tolls.size).has(song) }

  sums.subset_sum_is_at_most(picks, range_list(0, tolls.size), song => item(tolls, song))
}

import ./open_puzzles
import ./times { Seconds }

fn two_slots(take durations: List<Seconds>) -> Puzzle { open_puzzles.of(durations, [2]) }

// The first slot has song 0, and the second has a quarter of song 1 and the rest of song 2.
const mixed: List<Share> = [
  Share { slot: 0, song: 0, amount: 1.0 },
  Share { slot: 1, song: 1, amount: 0.25 },
  Share { slot: 1, song: 2, amount: 0.75 },
]

fn choice(puzzle: Puzzle) -> (Tally, F64)? { Splitter.new(puzzle, []).choose(puzzle, [], mixed) }

test "rounded lengths are counted in steps, wherever the steps start" {
  expect choice(two_slots([185, 215, 245, 275]))
    == (Tally { from: 0, to: 2, measure: :steps(30, 10) }, 13.75)
}

test "songs that are far longer than the rest are counted" {
  expect choice(two_slots([181, 600, 183, 184, 602]))
    == (Tally { from: 0, to: 2, measure: :longer_than(184) }, 0.25)
}

test "a split that has helped is tried first" {
  puzzle = two_slots([185, 215, 245, 275])
  tally = Tally { from: 1, to: 2, measure: :key(2) }
  var splitter = Splitter.new(puzzle, [])
  splitter.learn([Limit { tally, side: :at_most, bound: 0 }])
  expect splitter.choose(puzzle, [], mixed) == (tally, 0.75)
}

test "songs that nothing else tells apart are split on, and whole songs aren't" {
  twins = Puzzle { ..two_slots([200, 200, 200]), keys: [0, 1, 1] }
  expect choice(twins) == (Tally { from: 1, to: 2, measure: :song(2) }, 0.75)
  expect Splitter.new(twins, []).choose(twins, [], mixed[..1]) is none
}

test "a tally that has been split again and again is passed over" {
  puzzle = two_slots([185, 215, 245, 275])
  (tally, _) = choice(puzzle) else panic("the shares are fractional")
  made = List.filled_by(4, i => Limit { tally, side: :at_most, bound: 17 - i })
  expect Splitter.new(puzzle, []).choose(puzzle, made, mixed) is some((other, _)) and other != tally
}

test "the songs in a key that's common are counted" {
  puzzle = Puzzle { ..two_slots([181, 186, 183, 184, 192]), keys: [0, 5, 1, 5, 5] }
  expect choice(puzzle) == (Tally { from: 0, to: 2, measure: :key(5) }, 0.25)
}

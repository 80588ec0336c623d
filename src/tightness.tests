import ./open_puzzles

const one_slot = open_puzzles.of([296, 303, 303], [1])
const encore = Layout { sets: [Span { from: 0, to: 1, least: 300, most: 300 }], night: none }

fn shared_by(first: Int, second: Int) -> List<Share> {
  [Share { slot: 0, song: first, amount: 0.4 }, Share { slot: 0, song: second, amount: 0.6 }]
}

test "a short set's slot is split between the lengths that share it" {
  tally = Tally { from: 0, to: 1, measure: :longer_than(300) }
  expect splits(one_slot, encore, shared_by(0, 1), []) == [Split { tally, is_zero_first: false }]
  expect splits(one_slot, encore, shared_by(1, 2), []).is_empty()
}

test "a song is split on until the shares put it where it's placed" {
  placings = [
    Placing { song: 0, home: 1 },
    Placing { song: 1, home: 1 },
    Placing { song: 2, home: 0 },
  ]
  found = splits(one_slot, encore, shared_by(1, 2), placings)
  expect found[..2].map(split => (split.tally.measure, split.is_zero_first))
    == [(:song(2), false), (:song(1), true)]
  expect splits(one_slot, encore, [Share { slot: 0, song: 2, amount: 1.0 }], placings).is_empty()
}

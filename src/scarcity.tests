import random
import ./open_puzzles
import ./small_puzzles
import ./times { Seconds }

// After two exact songs, this many are in quarter minutes, and then 60 are in whole ones.
fn with_quarters(count: Int) -> Puzzle {
  durations: List<Seconds> = List.filled_by(count + 62, song => match song {
    0 | 1 => 181 + song
    else => if song < count + 2 { 195 + 30 * (song % 4) } else { 60 * (2 + song % 4) }
  })

  open_puzzles.of(durations, [1])
}

test "the exact songs are dealt out first, and then the less odd ones if they're scarce too" {
  expect lists_to_deal(with_quarters(20)).map(songs => songs.size) == [2, 22]
  expect lists_to_deal(with_quarters(40)) == [[0, 1]]
}

test "no song is odd if the catalog doesn't round" {
  puzzle = open_puzzles.of(List.filled_by(each(10, 11), song => 200 + song), [1])
  expect lists_to_deal(puzzle) == [[]]
}

test "no picks keep the limits of a conflict, whichever songs are odd, pinned or ruled out" {
  set_time_limit(120s)
  var conflicts = 0
  for seed in 0..2000 {
    var rng = random.new(seed)
    puzzle = small_puzzles.draw(seed)
    windows = small_puzzles.tight_windows(puzzle, edit rng)
    layout = Layout.if_tight(windows) else continue
    var limits = windows.limits()
    for _ in 0..rng.below(3) {
      from = rng.below(puzzle.candidates.size)
      to = rng.between(from + 1, puzzle.candidates.size)
      tally = limit.Tally { from, to, measure: :song(rng.below(puzzle.keys.size)) }
      bound = rng.below(2)
      limits.push(Limit { tally, side: if bound == 0 { :at_most } else { :at_least }, bound })
    }

    odd = List.filled_by(puzzle.keys.size, song => song).filter(_ => rng.chance(0.5))
    var budget = 1_000_000
    :impossible(conflict) = deal(puzzle, limits, layout, odd, edit budget) else continue
    expect conflict.all(limit => limits.has(limit))
    expect small_puzzles.all_orders(puzzle)
      .all(picks => conflict.any(limit => limit.excess(puzzle, picks) > 0))
    conflicts += 1
  }

  expect 300 < conflicts < 1700
}

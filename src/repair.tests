import ./assignment
import ./open_puzzles
import ./small_puzzles

test "moves keep the slots filled, the required songs and the running figures" (seed: u32) {
  var puzzle = small_puzzles.draw(seed), rng = random.new(seed)
  start = assignment.cheapest(puzzle.candidates, puzzle.keys.size, (_, _) => 0).picks catch _ {
    return
  }

  puzzle.required.push(start[0])
  allowed = puzzle.candidates.map(songs => BitSet.of(songs.map(song => Size(song))))
  limits = limit.window(rng.below(2), start.size, 50, 100)
  var draft = Draft.new(puzzle, start, limits)
  for _ in 0..100 {
    changes = draft.propose(puzzle, allowed, edit rng) else continue
    draft.try_changes(puzzle, changes, Leeway { penalty: 40.0, may_leave_window: true })
    expect draft == Draft.new(puzzle, draft.picks, limits)
    expect Set.of(draft.picks).size == start.size and draft.picks.has(start[0])
    for slot, song in draft.picks { expect puzzle.candidates[slot].has(song) }
  }
}

test "mends forty slots to an exact total" {
  var rng = random.new(0)
  songs: List<Int> = List.filled_by(300, song => song)
  puzzle = Puzzle {
    keys: songs.map(song => song / 60),
    durations: songs.map(_ => rng.between(150, 330)),
    candidates: List.filled(40, songs),
    follows: List.filled_by(40, slot => slot > 0),
    least: 9001,
    most: 9001,
  }

  expect flaws(puzzle, improve(puzzle, songs[..40], 20_000, edit rng)) == (0, 0)
}

test "mends three sets to three windows" {
  var rng = random.new(0)
  songs: List<Int> = List.filled_by(50, song => song)
  puzzle = open_puzzles.of(
    songs.map(_ => rng.between(150, 330)),
    [15, 15, 15],
    keys: songs.map(song => song / 10),
  )
  limits = limit.window(0, 15, 3000, 3010)
    + limit.window(15, 30, 4200, 4210)
    + limit.window(30, 45, 3600, 3610)
  picks = improve(puzzle, songs[..45], 45_000, edit rng, Aim { limits })
  expect puzzle.is_solution(picks)
  expect picks.chunks(15).map(set => puzzle.total(set) / 20) == [150, 210, 180]
}

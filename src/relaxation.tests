import ./open_puzzles
import ./small_puzzles

fn keeps(puzzle: Puzzle, shares: [Share], limit: Limit) -> Bool {
  used = shares.sum(share => share.amount * F64(limit.weight(puzzle, share.slot, share.song)))
  used <= F64(limit.room()) + 0.001
}

fn keeps_all(puzzle: Puzzle, shares: [Share], limits: [Limit]) -> Bool {
  fills = puzzle.slots().all(slot => {
    (shares.filter(share => share.slot == slot).sum(share => share.amount) - 1.0).abs() < 0.001
  })

  rules = shares.map(share => charges.song_rule(puzzle, share.song))
    + shares
      .filter(share => puzzle.follows[share.slot])
      .map(share => charges.key_rule(share.slot, puzzle.keys[share.song]))
  fills
    and shares.all(share => puzzle.candidates[share.slot].has(share.song))
    and (rules + limits).all(limit => keeps(puzzle, shares, limit))
}

test "as limits are added, the shares keep them, or the charges pass the check" {
  set_time_limit(120s)
  var answers = [0; 2]
  for seed in 0..1000 {
    var rng = random.new(seed)
    puzzle = small_puzzles.draw(seed)
    var relaxation = Relaxation.new(puzzle, edit rng), limits = List<Limit>()
    for count in reverse 1..puzzle.candidates.size + 1 {
      part = puzzle.least * count / puzzle.candidates.size
      limits.append(limit.window(0, count, part, part + puzzle.most - puzzle.least))
      match relaxation.solve(puzzle, limits) {
        :shared(shares) => expect keeps_all(puzzle, shares, limits)
        :impossible(prices) => {
          expect charges.conflict(puzzle, limits, prices) is not none
          answers[0] += 1
          break
        }
        :lost => panic("seed {seed} went in circles")
      }

      answers[1] += 1
    }
  }

  expect answers.all(count => count > 300)  // Both answers are well tried.
}

test "fractions show to the second how short sixty songs can be" {
  set_time_limit(120s)
  var rng = random.new(0)
  songs: List<Int> = List.filled_by(100, song => song)
  puzzle = open_puzzles.of(songs.map(song => 150 + song), [15, 15, 15, 15])
  spare = each(0, -1)
  limits = limit.window(0, 60, 0, puzzle.total(songs[..60]) + spare)
  var relaxation = Relaxation.new(puzzle, edit rng)
  match relaxation.solve(puzzle, limits) {
    :shared(shares) => expect spare == 0 and keeps_all(puzzle, shares, limits)
    :impossible(prices) => expect charges.conflict(puzzle, limits, prices) == [limits[1]]
    :lost => panic("it went in circles")
  }
}

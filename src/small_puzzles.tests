// Puzzles that are small enough to solve by trying everything, and a model that does.
import random
import ./puzzle { Puzzle }
import ./windows { Length, Span, Windows }

// It has few keys and few lengths, so that the rules often get in each other's way.
pub fn draw(seed: Int) -> Puzzle {
  var rng = random.new(seed)
  songs: List<Int> = List.filled_by(rng.between(3, 7), song => song)
  slot_count = rng.between(1, min(songs.size, 5))
  key_count = rng.between(2, 4)
  step = rng.between(1, 40)
  least = rng.between(slot_count, 6 * slot_count) * step - rng.below(2)
  Puzzle {
    keys: songs.map(_ => rng.below(key_count)),
    durations: songs.map(_ => rng.between(1, 6) * step),
    candidates: List.filled_by(slot_count, _ => rng.sample(songs, rng.between(1, songs.size))),
    follows: List.filled_by(slot_count, slot => slot > 0 and rng.chance(0.9)),
    least,
    most: least + rng.below(4) * step,
  }
}

// Every way to fill the slots with no song twice and no key twice in a row, whatever its length.
pub fn all_orders(puzzle: Puzzle) -> List<List<Int>> {
  var orders: List<List<Int>> = [[]]
  for slot, songs in puzzle.candidates {
    var longer = List<List<Int>>()
    for order in orders {
      for song in songs {
        is_clash = puzzle.follows[slot] and puzzle.keys[order[slot - 1]] == puzzle.keys[song]
        if not order.has(song) and not is_clash { longer.push(order + [song]) }
      }
    }

    orders = longer
  }

  orders
}

pub fn all_solutions(puzzle: Puzzle) -> List<List<Int>> {
  all_orders(puzzle)
    .filter(order => puzzle.least <= order.sum(song => puzzle.durations[song]) <= puzzle.most)
}

pub fn all_within(puzzle: Puzzle, windows: Windows) -> List<List<Int>> {
  all_orders(puzzle).filter(order => {
    total = puzzle.total(order)
    (windows.night.least else total) <= total <= (windows.night.most else total)
      and windows.sets.all(set => set.least <= puzzle.total(order[set.from..set.to]) <= set.most)
  })
}

// Cuts the slots into sets, whose windows have an end near what some songs add up to, and gives the
// night a window that only reaches a little way past the sum of those ends.
pub fn tight_windows(puzzle: Puzzle, edit rng: random.Rng) -> Windows {
  slots = puzzle.candidates.size
  near = puzzle.candidates.map(songs => songs[rng.below(songs.size)])
  is_short = rng.chance(0.5)
  var sets = List<Span>(), from = 0, ends = 0
  while from < slots {
    to = rng.between(from + 1, min(from + 3, slots))
    end = puzzle.total(near[from..to]) + rng.below(2) * rng.between(-9, 9)
    width = rng.below(100)
    least = if is_short { end } else { end - width }
    sets.push(Span { from, to, least, most: least + width })
    (from, ends) = (to, ends + end)
  }

  play = rng.below(2) * rng.below(30)
  least = if is_short { ends + play - 100 } else { ends - play }
  Windows { sets, night: Length { least, most: least + 100 } }
}

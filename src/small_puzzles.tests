// Puzzles that are small enough to solve by trying everything, and a model that does.
import random
import ./puzzle { Puzzle }

// It has few keys and few lengths, so that the rules often get in each other's way.
pub fn draw(seed: Int) -> Puzzle {
  var rng = random.new(seed)
  songs: List<Int> = List.filled_by(rng.between(3, 7), song => song)
  slot_count = rng.between(1, min(songs.size, 5))
  key_count = rng.between(2, 4)
  step = rng.between(1, 40)
  least = rng.between(slot_count, 6 * slot_count) * step - rng.below(2)
  Puzzle {
    keys: songs.map(_ => rng.below(key_count)),
    durations: songs.map(_ => rng.between(1, 6) * step),
    candidates: List.filled_by(slot_count, _ => rng.sample(songs, rng.between(1, songs.size))),
    follows: List.filled_by(slot_count, slot => slot > 0 and rng.chance(0.9)),
    least,
    most: least + rng.below(4) * step,
  }
}

// Every way to fill the slots with no song twice and no key twice in a row, whatever its length.
pub fn all_orders(puzzle: Puzzle) -> List<List<Int>> {
  var orders: List<List<Int>> = [[]]
  for slot, songs in puzzle.candidates {
    var longer = List<List<Int>>()
    for order in orders {
      for song in songs {
        is_clash = puzzle.follows[slot] and puzzle.keys[order[slot - 1]] == puzzle.keys[song]
        if not order.has(song) and not is_clash { longer.push(order + [song]) }
      }
    }

    orders = longer
  }

  orders
}

pub fn all_solutions(puzzle: Puzzle) -> List<List<Int>> {
  all_orders(puzzle)
    .filter(order => puzzle.least <= order.sum(song => puzzle.durations[song]) <= puzzle.most)
}

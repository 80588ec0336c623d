// Puzzles for tests to start from, whose window rules nothing out.
import ./puzzle { Puzzle }
import ./times { Seconds }
import ./tonality { KeyIndex }

// It has sets of these sizes, with breaks between them, and any slot may have any song. Unless
// they're given, the songs' keys go round all 24.
pub fn of(
  take durations: List<Seconds>,
  set_sizes: [Size],
  take keys: List<KeyIndex>? = none,
) -> Puzzle {
  songs: List<Int> = List.filled_by(durations.size, song => song)
  in_turn: List<KeyIndex> = songs.map(song => song % 24)
  follows = set_sizes.flat_map(size => List.filled_by(size, slot => slot > 0))
  Puzzle {
    keys: keys else in_turn,
    durations,
    candidates: follows.map(_ => songs),
    follows,
    least: 0,
    most: Int.max_value(),
  }
}

pub fn with_open_window(puzzle: Puzzle) -> Puzzle {
  Puzzle { ..puzzle, least: 0, most: Int.max_value() }
}

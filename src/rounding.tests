import ./open_puzzles
import ./times { Seconds }

// Two slots may have any song. Songs 0, 1 and 2 run 3:01, 3:02 and 3:30, and the rest 4:00.
fn with_window(least: Int, most: Int) -> Puzzle {
  durations: List<Seconds> = [181, 182, 210, 240, 240, 240, 240, 240, 240, 240]
  Puzzle { ..open_puzzles.of(durations, [1, 1]), least, most }
}

test "the least rounded songs come first, until they're settled" {
  puzzle = with_window(421, 421)
  expect unrounded_songs(puzzle) == [0, 1]
  expect unrounded_songs(Puzzle { ..puzzle, required: [0] }) == [1]
  expect unrounded_songs(Puzzle { ..puzzle, required: [0, 1] }) == [2]
}

test "no song is settled first if the window is as wide as the rounding" {
  expect unrounded_songs(with_window(421, 479)) == [0, 1, 2]
  expect unrounded_songs(with_window(421, 480)) == []
}

test "no song is settled first if the catalog doesn't round" {
  durations: List<Seconds> = List.filled_by(10, song => 200 + song)
  expect unrounded_songs(Puzzle { ..with_window(421, 421), durations }) == []
}

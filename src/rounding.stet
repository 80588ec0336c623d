// A catalog may round most lengths, and time a few songs to the second. Those few decide whether a
// set can meet a window that's narrower than the rounding, so both searches settle them first. This
// only guides the searches, and no choice here can lose a setlist.
import ./puzzle { Puzzle }
import ./totals

// The numbers of seconds that people round to, finest first.
const steps: List<Int> = [5, 10, 15, 20, 30, 60]

// For a lone set: the songs that may or may not be played, and whose lengths aren't a whole number
// of steps. The step is the finest that has any, if they're few and the window is narrower than it.
pub fn unrounded_songs(puzzle: Puzzle) -> List<Int> {
  // A song counts once for each slot that may have it.
  offered = puzzle.candidates.flat_map(songs => songs)
  certain = totals.certain_songs(puzzle)
  for step in steps {
    unrounded = offered.filter(song => puzzle.durations[song] % step != 0)
    are_exceptions = 3 * unrounded.size < offered.size
    is_window_narrower = puzzle.most - puzzle.least + 1 < step
    open = Set.of(unrounded).difference(certain)
    if are_exceptions and is_window_narrower and not open.is_empty() { return open.keys() }
  }

  []
}

// For a night: most lengths are `usual` seconds past a whole number of steps, each of `step`
// seconds. The songs whose lengths aren't are "odd".
pub data Rounding { step: Int, usual: Int, odd: List<Int> }

const longest_step = 120

// The roundings that leave fewer than `too_many` of these songs odd, longest step first. A finer
// one is only listed if more songs are rounded to it.
pub fn usual_roundings(puzzle: Puzzle, songs: [Int], too_many: Int) -> List<Rounding> {
  var found = List<Rounding>()
  for step in reverse 2..longest_step + 1 {
    var counts = List.filled(step, 0)
    for song in songs { counts[puzzle.durations[song] % step] += 1 }
    usual = counts.find_max_by(count => count) else panic("there are at least two")
    odd = songs.filter(song => puzzle.durations[song] % step != usual)
    if odd.size < (found.last()?.odd.size else too_many) {
      found.push(Rounding { step, usual, odd })
    }
  }

  found
}

// Finds that no songs add up to a narrow window, as when every length is rounded to ten seconds and
// the window is 45:05 exactly. Without this, the search would try every set of songs in turn.
import ./puzzle { Puzzle }

// Whether some songs, one for each slot, add up to a time in the window. This ignores keys, and
// which slot each song can go in, so only a "no" is certain.
pub fn may_reach_window(puzzle: Puzzle) -> Bool {
  var certain = Set.of(puzzle.required)
  for songs in puzzle.candidates {
    if songs is [only] { certain.add(only) }
  }

  optional = Set.of(puzzle.candidates.flat_map(songs => songs)).difference(certain)
  settled = puzzle.total(certain.keys())
  can_add_up(
    optional.map(song => puzzle.durations[song]),
    puzzle.candidates.size - certain.size,
    puzzle.least - settled,
    puzzle.most - settled,
  )
}

// Whether exactly `count` of the lengths have a sum from `least` to `most`.
fn can_add_up(lengths: [Int], count: Int, least: Int, most: Int) -> Bool {
  if count < 0 or most < 0 { return false }

  // Bit t of sums[n] is set if n of the lengths so far add up to t.
  var sums = List.filled(count + 1, List.filled(most / 64 + 1, u64(0)))
  sums[0][0] = 1
  for length in lengths {
    for n in reverse 0..count { add_shifted(edit sums[n + 1], sums[n], length) }
  }

  for total in max(least, 0)..=most {
    if ((sums[count][total / 64] >> (total % 64)) & 1) == 1 { return true }
  }

  false
}

// Sets each bit that's `shift` above a bit of `source`, as far as `target` goes.
fn add_shifted(edit target: [u64], source: [u64], shift: Int) {
  words = shift / 64
  bits = shift % 64
  for i in words..target.size {
    target[i] |= source[i - words] <<% bits
    if bits > 0 and i > words { target[i] |= source[i - words - 1] >> (64 - bits) }
  }
}

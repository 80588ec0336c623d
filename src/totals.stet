// Finds that no songs add up to a narrow window, as when every length is rounded to ten seconds and
// the window is 45:05 exactly. Without this, the search would try every set of songs in turn.
part proofs/totals

import ./puzzle { Puzzle }
import ./sums
import ./times { Seconds }

// Whether some songs, one for each slot, add up to a time in the window. This ignores keys, and
// which slot each song can go in, so only a "no" is certain.
pub fn may_reach_window(puzzle: Puzzle) -> Bool {
  claim every picks: List<Int> {
    if puzzle.is_solved_by(picks) { result }
  }

  certain = certain_songs(puzzle)
  offered = puzzle.candidates.flat_map(songs => songs)
  optional = Set.of(offered).difference(certain).keys()
  settled = puzzle.total(certain.keys())
  lengths = optional.map(song => puzzle.durations[song])
  count = puzzle.candidates.size - certain.size

  // The rest of a solution's songs are among the optional ones, and make up the rest of its length.
  prove every picks: List<Int> {
    if puzzle.is_solved_by(picks) { adds_up(lengths, count, puzzle.length(picks) - settled) }
  } by {
    prove every slot in 0..picks.size { offered.has(picks[slot]) } by {
      prove puzzle.candidates[slot].has(picks[slot])
    }

    prove every song in picks { offered.has(song) }
    prove every song in picks { optional.has(song) == not certain.keys().has(song) }
    the_rest_add_up(picks, certain.keys(), optional, lengths, song => puzzle.duration_of(song))
  }

  can_add_up(lengths, count, puzzle.least - settled, puzzle.most - settled)
}

// The songs that are required, or are a slot's only choice.
pub fn certain_songs(puzzle: Puzzle) -> Set<Int> {
  claim every picks: List<Int> {
    if puzzle.is_solved_by(picks) {
      every song in result { picks.has(song) }
    }
  }

  var certain = Set.of(puzzle.required)
  for songs in puzzle.candidates {
    if songs is [only] { certain.add(only) }
  }

  certain
}

// Exactly `count` of the lengths have this sum.
pub spec fn adds_up(lengths: [Seconds], count: Int, total: Int) -> Bool {
  claim if result { count >= 0 and total >= 0 }

  last = lengths.last() else return count == 0 and total == 0
  rest = lengths[..lengths.size - 1]
  adds_up(rest, count, total) or adds_up(rest, count - 1, total - last)
}

// Whether exactly `count` of the lengths have a sum from `least` to `most`.
fn can_add_up(lengths: [Seconds], count: Int, least: Int, most: Int) -> Bool {
  claim every total in least..most + 1 {
    if adds_up(lengths, count, total) { result }
  }

  if count < 0 or most < 0 { return false }

  totals = Totals.of(lengths, count, most)
  for total in max(least, 0)..=most {
    if totals.has(count, total) { return true }
  }

  false
}

// What some of a list of lengths can add up to. Bit t of sums[n] is set if n of them add up to t.
pub type Totals { pub readonly lengths: List<Seconds>, sums: List<List<u64>> }
  claim every n in 0..@sums.size { records(@sums[n], @lengths, n) }

// It can be asked about up to `count` of the lengths, and totals of up to `most`.
pub fn Totals.of(lengths: [Seconds], count: Int, most: Int) -> Totals {
  require count >= 0, most >= 0
  claim result.lengths == lengths

  var sums = List.filled(count + 1, List.filled(most / 64 + 1, u64(0)))
  sums[0][0] = 1
  for i, length in lengths {
    invariant every n in 0..count + 1 { records(sums[n], lengths[..i], n) }

    for n in reverse 0..count {
      invariant every m in n + 1..count + 1 { records(sums[m], lengths[..i + 1], m) }

      add_shifted(edit sums[n + 1], sums[n], length)
    }
  }

  Totals { lengths, sums }
}

pub fn Totals.has(self, count: Int, total: Int) -> Bool {
  claim if adds_up(@lengths, count, total) { result }

  total >= 0 and ((@sums[count][total / 64] >> (total % 64)) & 1) == 1
}

// The row has a bit set for every total of `count` lengths that it has room for.
spec fn records(row: [u64], lengths: [Seconds], count: Int) -> Bool {
  every total in 0..64 * row.size {
    if adds_up(lengths, count, total) { is_set(row, total) }
  }
}

spec fn is_set(row: [u64], bit: Int) -> Bool {
  0 <= bit < 64 * row.size and has_bit(row[bit / 64], bit % 64)
}

// Sets each bit that's `shift` above a bit of `source`, as far as `target` goes.
fn add_shifted(edit target: [u64], source: [u64], shift: Seconds) {
  proved require source.size == target.size
  claim every bit in 0..64 * target.size {
    is_set(target, bit) == (is_set(old target, bit) or is_set(source, bit - shift))
  }

  words = shift / 64
  bits = shift % 64
  for i in words..target.size { target[i] |= shifted_word(source, i - words, bits) }
}

// A word of the row, after the row is shifted up by less than a word.
inline fn shifted_word(row: [u64], at: Int, bits: Int) -> u64 {
  require 0 <= at < row.size, 0 <= bits < 64
  claim every k in 0..64 { has_bit(result, k) == is_set(row, 64 * at + k - bits) }

  carried = if bits > 0 and at > 0 { row[at - 1] >> (64 - bits) } else { 0 }
  (row[at] <<% bits) | carried
}

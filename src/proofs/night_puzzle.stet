// Why picks that solve each set by itself, and share no song, solve the sets when they're joined.
part of night_puzzle

proof fn a_song_of_no_set_is_not_joined(sets: [Int], picks: [List<Int>], song: Int) {
  require every i in 0..sets.size { 0 <= sets[i] < picks.size and not picks[sets[i]].has(song) }
  decreases sets.size

  claim not joined(sets, picks).has(song)

  if sets.size > 0 {
    a_song_of_no_set_is_not_joined(sets[..sets.size - 1], picks, song)
  }
}

proof fn allowed_picks_can_be_joined(
  before: Puzzle,
  own: Puzzle,
  after: Puzzle,
  is_in_a_row: Bool,
  first: [Int],
  second: [Int],
) {
  require after.candidates == before.candidates + own.candidates
  require own.follows.size > 0, after.follows == before.follows + [is_in_a_row] + own.follows[1..]
  require if is_in_a_row { change_key(own, first, second) }
  require before.follows.size == before.candidates.size, after.required.size == 0
  require after.keys == before.keys, after.keys == own.keys
  require before.allows(first), own.allows(second), every song in second { not first.has(song) }

  claim after.allows(first + second)
}

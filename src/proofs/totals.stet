// Why the songs of a solution are among those whose lengths are added up.
part of totals

pub proof fn the_rest_add_up(
  picks: [Int],
  certain: [Int],
  optional: [Int],
  lengths: [Seconds],
  length: fn(Int) -> Int,
) {
  require picks.all_distinct(song => song),
    certain.all_distinct(song => song),
    optional.all_distinct(song => song)
  require every song in certain { picks.has(song) }
  require every song in picks { optional.has(song) == not certain.has(song) }
  require lengths.size == optional.size,
    every i in 0..optional.size { lengths[i] == length(optional[i]) }

  claim adds_up(lengths, picks.size - certain.size, picks.sum(length) - certain.sum(length))

  spec rest = optional.filter(song => picks.has(song))
  chosen_add_up(optional, lengths, length, song => picks.has(song))
  sums.same_songs_have_the_same_sum(picks, certain + rest, length)
}

proof fn chosen_add_up(
  songs: [Int],
  lengths: [Seconds],
  length: fn(Int) -> Int,
  is_chosen: fn(Int) -> Bool,
) {
  require lengths.size == songs.size, every i in 0..songs.size { lengths[i] == length(songs[i]) }

  claim adds_up(lengths, songs.filter(is_chosen).size, songs.filter(is_chosen).sum(length))

  if songs.size > 0 {
    chosen_add_up(songs[..songs.size - 1], lengths[..songs.size - 1], length, is_chosen)
  }
}

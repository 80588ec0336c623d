// Lemmas about sums over lists of songs.

pub proof fn same_songs_have_the_same_sum(a: [Int], b: [Int], term: fn(Int) -> Int) {
  require a.all_distinct(song => song), b.all_distinct(song => song)
  require every song in a { b.has(song) }, every song in b { a.has(song) }
  decreases a.size

  claim a.size == b.size and a.sum(term) == b.sum(term)

  if a.last() is some(last) and b.find(last) is some(at) {
    spec rest = a[..a.size - 1]
    sum_without(b, at, term)
    distinct_without(b, at, song => song)
    prove every song in rest { b.without(at).has(song) }
    prove every song in b.without(at) { rest.has(song) }
    same_songs_have_the_same_sum(rest, b.without(at), term)
  } else {
    prove b.size == 0 or a.has(b[0])
  }
}

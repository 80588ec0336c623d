// Lemmas about sums over lists of songs.

pub proof fn same_songs_have_the_same_sum(a: [Int], b: [Int], term: fn(Int) -> Int) {
  require a.all_distinct(song => song), b.all_distinct(song => song)
  require every song in a { b.has(song) }, every song in b { a.has(song) }
  decreases a.size

  claim a.size == b.size and a.sum(term) == b.sum(term)

  if a.last() is some(last) and b.find(last) is some(at) {
    spec rest = a[..a.size - 1]
    sum_without(b, at, term)
    distinct_without(b, at, song => song)
    prove every song in rest { b.without(at).has(song) }
    prove every song in b.without(at) { rest.has(song) }
    same_songs_have_the_same_sum(rest, b.without(at), term)
  } else {
    prove b.size == 0 or a.has(b[0])
  }
}

// A sum of terms that aren't negative can't shrink when more songs are counted.
pub proof fn subset_sum_is_at_most(part: [Int], whole: [Int], term: fn(Int) -> Int) {
  require part.all_distinct(song => song)
  require every song in part { term(song) <= 0 or whole.has(song) }
  require every song in whole { term(song) >= 0 }
  decreases part.size

  claim part.sum(term) <= whole.sum(term)

  if part.size > 0 {
    spec rest = part[..part.size - 1]
    spec last = part[part.size - 1]
    if whole.find(last) is some(at) {
      sum_without(whole, at, term)
      prove every song in rest { song != last }
      prove every song in rest { term(song) <= 0 or whole.without(at).has(song) }
      subset_sum_is_at_most(rest, whole.without(at), term)
    } else {
      subset_sum_is_at_most(rest, whole, term)
    }
  }
}

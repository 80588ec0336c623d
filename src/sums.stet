// Lemmas about sums over lists of songs.

pub proof fn same_songs_have_the_same_sum(a: [Int], b: [Int], term: fn(Int) -> Int) {
  require a.all_distinct(song => song), b.all_distinct(song => song)
  require every song in a { b.has(song) }, every song in b { a.has(song) }
  decreases a.size

  claim a.size == b.size and a.sum(term) == b.sum(term)

  if a.last() is some(last) and b.find(last) is some(at) {
    spec rest = a[..a.size - 1]
    same_songs_have_the_same_sum(rest, b.without(at), term)
  }
}

// A sum of terms that aren't negative can't shrink when more songs are counted.
pub proof fn subset_sum_is_at_most(part: [Int], whole: [Int], term: fn(Int) -> Int) {
  require part.all_distinct(song => song)
  require every song in part { term(song) <= 0 or whole.has(song) }
  require every song in whole { term(song) >= 0 }
  decreases part.size

  claim part.sum(term) <= whole.sum(term)

  if part.size > 0 {
    spec rest = part[..part.size - 1]
    spec last = part[part.size - 1]
    if whole.find(last) is some(at) {
      subset_sum_is_at_most(rest, whole.without(at), term)
    } else {
      subset_sum_is_at_most(rest, whole, term)
    }
  }
}

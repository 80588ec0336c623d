// A filling gives each slot a song of its own. Slots and songs are numbers here, `candidates` lists
// the songs that each slot may have, and "picks" are a song for each slot.

pub spec fn fills(candidates: [List<Int>], picks: [Int]) -> Bool {
  picks.size == candidates.size
    and picks.all_distinct(song => song)
    and every slot in 0..picks.size { candidates[slot].has(picks[slot]) }
}

pub fn is_filling(candidates: [List<Int>], picks: [Int]) -> Bool {
  claim result == fills(candidates, picks)

  if picks.size != candidates.size or Set.of(picks).size != picks.size { return false }
  for slot, song in picks {
    if not candidates[slot].has(song) { return false }
  }

  true
}

// These are different slots, and the songs are all that they may have but are too few to go round.
pub spec fn crowds(candidates: [List<Int>], slots: [Int], songs: [Int]) -> Bool {
  songs.size < slots.size and slots.all_distinct(slot => slot) and every slot in slots {
    0 <= slot < candidates.size and every song in candidates[slot] { songs.has(song) }
  }
}

pub fn is_crowd(candidates: [List<Int>], slots: [Int], songs: [Int]) -> Bool {
  claim result == crowds(candidates, slots, songs)

  supply = Set.of(songs)
  songs.size < slots.size
    and Set.of(slots).size == slots.size
    and slots.all(
      slot => 0 <= slot < candidates.size and candidates[slot].all(song => supply.has(song))
    )
}

pub proof fn a_crowd_leaves_no_filling(candidates: [List<Int>], slots: [Int], songs: [Int]) {
  require crowds(candidates, slots, songs)

  claim every picks: List<Int> { not fills(candidates, picks) }

  prove every picks: List<Int> {
    if fills(candidates, picks) { songs.size >= slots.size }
  } by {
    spec taken = slots.map(slot => picks[slot])
    pigeonhole(taken, song => song, songs)
  }
}

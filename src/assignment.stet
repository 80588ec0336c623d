// Gives each slot a song of its own at the least cost, by the Hungarian method. Slots and songs are
// numbers here. graph.min_cost_assignment can't forbid a pair, or say which slots are crowded.
//
// The method isn't proved. Each answer comes with evidence for a proved check, which is here for a
// filling or a crowd, and in bound.least_cost for the least cost.
import random { Rng }
import ./filling { crowds, fills }

// These slots, in order, have only these songs between them, which is one too few.
pub data Crowded { slots: List<Int>, songs: List<Int> }

const unreached = Int.max_value()

type Matching {
  picks: List<Int>,     // the song of each slot so far
  holders: List<Int?>,  // the slot of each song
  // Added to each song's cost, these make every slot's pick its cheapest. A free song has none.
  tolls: List<Int>,
}

// The song for each slot, and the tolls by song, which are the evidence that none cost less.
pub data Assignment { picks: List<Int>, tolls: List<Int> }

// `candidates` lists the songs that each slot may have.
pub fn cheapest(candidates: [List<Int>], song_count: Int, cost: fn(Int, Int) -> Int) -> Assignment {
  claim if succeeds { fills(candidates, result.picks) }
  claim if fails Crowded { slots, songs } { crowds(candidates, slots, songs) }

  var matching = Matching {
    picks: [],
    holders: List.filled(song_count, none),
    tolls: List.filled(song_count, 0),
  }

  for _ in candidates {
    matching.fill_next_slot(candidates, cost) catch crowded {
      if filling.is_crowd(candidates, crowded.slots, crowded.songs) { fail crowded }
      panic("those slots aren't crowded")
    }
  }

  if not filling.is_filling(candidates, matching.picks) { panic("the slots aren't filled") }
  Assignment { picks: matching.picks, tolls: matching.tolls }
}

// Where both searches start. Most plans are easy, and starting at random keeps their sets from
// being all the shortest songs.
pub fn at_random(candidates: [List<Int>], song_count: Int, edit rng: Rng) -> List<Int>? {
  claim if result is none {
    every picks: List<Int> { not fills(candidates, picks) }
  }

  luck = candidates.map(_ => List.filled_by(song_count, _ => rng.below(1_000_000)))
  cheapest(candidates, song_count, (slot, song) => luck[slot][song]).picks catch crowded {
    proof filling.a_crowd_leaves_no_filling(candidates, crowded.slots, crowded.songs)
    return none
  }
}

// Finds the cheapest chain of slots that each take the next one's song and that ends at a free
// song, as in Dijkstra's algorithm.
fn Matching.fill_next_slot(edit self, candidates: [List<Int>], cost: fn(Int, Int) -> Int) {
  new_slot = @picks.size
  var distances = List.filled(@holders.size, unreached)
  var takers = List.filled(@holders.size, new_slot)
  var frontier = List<Int>(), settled = List<Int>()
  var slot = new_slot, offset = 0
  loop {
    for song in candidates[slot] {
      distance = offset + cost(slot, song) + @tolls[song]
      if distance >= distances[song] { continue }
      if distances[song] == unreached { frontier.push(song) }
      distances[song] = distance
      takers[song] = slot
    }

    nearest = frontier.find_min_by(song => distances[song]) else fail Crowded {
      slots: (settled.filter_map(song => @holders[song]) + [new_slot]).sorted(),
      songs: settled.sorted(),
    }

    song = frontier.swap_remove(nearest)
    holder = @holders[song] else {
      for held in settled { @tolls[held] += distances[song] - distances[held] }
      @pass_along(song, takers)
      return
    }

    settled.push(song)
    slot = holder
    offset = distances[song] - cost(holder, song) - @tolls[song]
  }
}

// Gives the free song to its taker, that slot's old song to its own taker, and so on.
fn Matching.pass_along(edit self, free_song: Int, takers: [Int]) {
  var song = free_song
  loop {
    slot = takers[song]
    @holders[song] = slot
    if slot == @picks.size { break }
    song = replace(edit @picks[slot], song)
  }

  @picks.push(song)
}

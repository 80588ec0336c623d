// The songs that a refusal counts or lists, as positions in the catalog.
import ./catalog { Song }
import ./condition { Condition }
import ./night_refusal { Booking, Place }
import ./refusal { Gig, Narrowing }

// Follows the catalog through the condition of a slot that has no song, as far as the part that
// rules the last songs out.
pub fn narrowings(gig: Gig, slot: Int) -> List<Narrowing> {
  claim gig.runs_out_of_songs(result)
  claim refusal.follows_parts(result, gig.plan.slots[slot].condition)

  var found = List<Narrowing>()
  var left: List<Int> = List.filled_by(gig.songs.size, song => song)
  for at, part in gig.plan.slots[slot].condition.parts() {
    invariant left.all_distinct(song => song)
    invariant left == if at == 0 { range_list(0, gig.songs.size) } else { found[at - 1].left }
    invariant every i, narrowing in found {
      gig.narrows(if i == 0 { range_list(0, gig.songs.size) } else { found[i - 1].left }, narrowing)
    }

    if left.is_empty() { break }
    left.retain(song => part.accepts(gig.songs[song]))
    found.push(Narrowing { part, left })
  }

  if not left.is_empty() {
    panic("a song meets each part of a condition, and not the whole")
  }

  found
}

// The songs that meet the condition of at least one of these slots.
pub fn songs_for(gig: Gig, slots: [Int]) -> List<Int> {
  claim gig.lists_their_songs(slots, result)

  songs_that_meet_any(slots.map(slot => gig.plan.slots[slot].condition), gig.songs)
}

// The same songs, in one group for each key.
pub fn songs_by_key(gig: Gig, slots: [Int]) -> List<List<Int>> {
  claim gig.groups_their_songs(slots, result)

  songs_for(gig, slots).group_by(song => gig.songs[song].key).values()
}

// The songs that meet the condition of at least one of these slots of a night.
pub fn songs_for_places(booking: Booking, places: [Place]) -> List<Int> {
  proved require every place in places { booking.has_place(place) }
  claim booking.lists_their_songs(places, result)

  conditions = places.map(place => booking.plan.sets[place.set].plan.slots[place.slot].condition)
  songs_that_meet_any(conditions, booking.songs)
}

fn songs_that_meet_any(conditions: [Condition], songs: [Song]) -> List<Int> {
  var listed = List<Int>()
  for at, song in songs {
    if conditions.any(condition => condition.accepts(song)) { listed.push(at) }
  }

  listed
}

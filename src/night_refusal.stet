// Why there's no night, and what it takes for each reason to be true. The terms here are the band
// leader's, and don't depend on how the search works.
part proofs/night_refusal

import ./catalog { Song }
import ./night
import ./night_plan { NightPlan }
import ./refusal { Gig, Refusal }
import ./setlist

// Sets are positions in the plan, and songs are positions in the catalog.
pub type NightRefusal =
  | in_set(set: Int, reason: Refusal)  // it's impossible by itself
  | crowded(places: List<Place>, songs: List<Int>)  // fewer songs fit them than there are slots
  | rivals(sets: List<Int>)  // they'd have to repeat a song
  | key_clash(sets: List<Int>)  // they could be played, if none of them ran straight on
  | too_long
  | too_short
  | too_narrow  // there are shorter nights and longer ones, but none in the window

// A slot of one of the sets.
pub data Place { set: Int, slot: Int }

// What the band leader gave the program.
pub data Booking { plan: NightPlan, songs: List<Song> }

pub fn Booking.with_breaks(self) -> Booking { Booking { ..self, plan: @plan.with_breaks() } }

// Whether all that the refusal says is true.
pub spec fn Booking.bears_out(self, refusal: NightRefusal) -> Bool {
  match refusal {
    :in_set(set, reason) => 0 <= set < @plan.sets.size
      and Gig { plan: @plan.sets[set].plan, songs: @songs }.bears_out(reason)
    :crowded(places, songs) =>
      @has_places(places) and @lists_their_songs(places, songs) and songs.size < places.size
    :rivals(sets) => @are_to_blame(sets) and not @with_breaks().can_play(sets)
    :key_clash(sets) => @are_to_blame(sets) and @with_breaks().can_play(sets)
    :too_long => @misses_window(true, false)
    :too_short => @misses_window(false, true)
    :too_narrow => @misses_window(true, true)
  }
}

pub spec fn Booking.sets(self) -> List<Int> { range_list(0, @plan.sets.size) }

// These are sets of the plan, in order.
pub spec fn Booking.has_sets(self, sets: [Int]) -> Bool {
  every i in 0..sets.size {
    0 <= sets[i] < @plan.sets.size and every j in 0..i { sets[j] < sets[i] }
  }
}

// `chosen` has songs for every set of the plan. Those for these sets are from the catalog, and keep
// every rule but the night's window.
pub spec fn Booking.plays(self, sets: [Int], chosen: [List<Song>]) -> Bool {
  opaque
  chosen.size == @plan.sets.size
    and (every set in sets {
      0 <= set < chosen.size
        and (every song in chosen[set] { @songs.has(song) })
        and setlist.keeps_the_rules(@plan.sets[set].plan, chosen[set])
    })
    and (every set in sets {
      every other in sets {
        if other < set { night.share_no_song(chosen[set], chosen[other]) }
      }
    })
    and every set in sets {
      if sets.has(set - 1) and @plan.sets[set - 1].break_after == 0 {
        night.change_key(chosen[set - 1], chosen[set])
      }
    }
}

pub spec fn Booking.can_play(self, sets: [Int]) -> Bool {
  any chosen: List<List<Song>> { @plays(sets, chosen) }
}

// These sets can't all be played, and could without any one of them.
pub spec fn Booking.are_to_blame(self, sets: [Int]) -> Bool {
  @has_sets(sets)
    and not @can_play(sets)
    and every set in sets { @can_play(sets.filter(other => other != set)) }
}

// From the first note to the last.
pub spec fn Booking.time(self, chosen: [List<Song>]) -> Int {
  night.time_before(@plan, chosen, @plan.sets.size)
}

// Of the nights that keep the other rules, none is in the window. The flags say whether some are
// longer, and whether some are shorter.
pub spec fn Booking.misses_window(self, some_are_longer: Bool, some_are_shorter: Bool) -> Bool {
  window = @plan.window else return false
  (every chosen: List<List<Song>> {
    if @plays(@sets(), chosen) { not window.shortest <= @time(chosen) <= window.longest }
  })
    and some_are_longer == (any chosen: List<List<Song>> {
      @plays(@sets(), chosen) and @time(chosen) > window.longest
    })
    and some_are_shorter == any chosen: List<List<Song>> {
      @plays(@sets(), chosen) and @time(chosen) < window.shortest
    }
}

// These are slots of the plan, and none is named twice.
pub spec fn Booking.has_places(self, places: [Place]) -> Bool {
  places.all_distinct(place => place) and every place in places { @has_place(place) }
}

pub spec fn Booking.has_place(self, place: Place) -> Bool {
  0 <= place.set < @plan.sets.size and 0 <= place.slot < @plan.sets[place.set].plan.slots.size
}

// The song at this position in the catalog meets the slot's condition.
pub spec fn Booking.suits(self, place: Place, song: Int) -> Bool {
  @has_place(place)
    and 0 <= song < @songs.size
    and @plan.sets[place.set].plan.slots[place.slot].condition.accepts(@songs[song])
}

// These are the songs that the slots can have, each listed once.
pub spec fn Booking.lists_their_songs(self, places: [Place], listed: [Int]) -> Bool {
  listed.all_distinct(song => song)
    and (every song in listed {
      any place in places { @suits(place, song) }
    })
    and every place in places {
      every song in 0..@songs.size {
        if @suits(place, song) { listed.has(song) }
      }
    }
}

// No choice of the catalog's songs would pass as a night.
pub spec fn Booking.has_no_night(self) -> Bool {
  every chosen: List<List<Song>> {
    if every own in chosen {
      every song in own { @songs.has(song) }
    } {
      not night.keeps_the_rules(@plan, chosen)
    }
  }
}

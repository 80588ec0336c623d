// Why each reason, if it's true, leaves no night.
part of night_refusal

pub proof fn a_true_refusal_leaves_no_night(booking: Booking, reason: NightRefusal) {
  require booking.bears_out(reason)

  claim booking.has_no_night()

  prove every chosen: List<List<Song>> {
    if uses_the_catalog(booking, chosen) and night.keeps_the_rules(booking.plan, chosen) { false }
  } by {
    match reason {
      :in_set(set, own) => {
        gig = Gig { plan: booking.plan.sets[set].plan, songs: booking.songs }
        refusal.a_true_refusal_leaves_no_setlist(gig, own)
      }
      :crowded(places, songs) => each_slot_takes_a_song(booking, places, songs, chosen)
      // A night would play the sets that are blamed, along with the others.
      :rivals(sets) | :key_clash(sets) => a_night_plays_its_sets(booking, sets, chosen)
      else => a_night_plays_its_sets(booking, booking.sets(), chosen)
    }
  }
}

spec fn uses_the_catalog(booking: Booking, chosen: [List<Song>]) -> Bool {
  every own in chosen {
    every song in own { booking.songs.has(song) }
  }
}

proof fn a_night_plays_its_sets(booking: Booking, sets: [Int], chosen: [List<Song>]) {
  require booking.has_sets(sets), uses_the_catalog(booking, chosen)
  require night.keeps_the_rules(booking.plan, chosen)

  claim booking.plays(sets, chosen)
}

proof fn each_slot_takes_a_song(
  booking: Booking,
  places: [Place],
  listed: [Int],
  chosen: [List<Song>],
) {
  require booking.has_places(places), booking.lists_their_songs(places, listed)
  require uses_the_catalog(booking, chosen), night.keeps_the_rules(booking.plan, chosen)

  claim places.size <= listed.size

  spec taken = places.map(place => song_at(booking, chosen, place))

  prove every i in 0..places.size {
    every j in 0..i { taken[i] != taken[j] }
  } by {
    two_slots_have_two_songs(booking, chosen, places[i], places[j])
  }

  pigeonhole(taken, song => song, listed)
}

// The position in the catalog of the song that's chosen for a slot.
spec fn song_at(booking: Booking, chosen: [List<Song>], place: Place) -> Int {
  own = chosen.get(place.set) else return 0
  song = own.get(place.slot) else return 0
  booking.songs.find(song) else 0
}

proof fn two_slots_have_two_songs(booking: Booking, chosen: [List<Song>], a: Place, b: Place) {
  require uses_the_catalog(booking, chosen), night.keeps_the_rules(booking.plan, chosen)
  require booking.has_place(a), booking.has_place(b), a != b

  claim song_at(booking, chosen, a) != song_at(booking, chosen, b)

  prove setlist.keeps_the_rules(booking.plan.sets[a.set].plan, chosen[a.set])
  prove if a.set < b.set { night.share_no_song(chosen[b.set], chosen[a.set]) }
}

// Why the dealing passes over no way to give the songs homes.
part of dealing

// Those of the songs that are in this set, and those that aren't in it or an earlier one.
spec fn in_set(songs: [Int], homes: [Int], set: Int) -> List<Int> {
  songs.filter(song => homes.get(song) == set)
}

spec fn after_set(songs: [Int], homes: [Int], set: Int) -> List<Int> {
  songs.filter(song => (homes.get(song) else -1) > set)
}

// In any way, what the set has besides scarce songs is among the totals.
spec fn has_the_rest(
  plain: Totals,
  layout: Layout,
  offers: [Offer],
  scarce: [Int],
  set: Int,
) -> Bool {
  every homes: List<Int> {
    if is_way(layout, offers, homes) {
      totals.adds_up(
        plain.lengths,
        songs_of(homes, set).size - in_set(scarce, homes, set).size,
        length_of(offers, songs_of(homes, set)) - length_of(offers, in_set(scarce, homes, set)),
      )
    }
  }
}

spec fn Dealer.is_sound(self) -> Bool {
  @plenty.size == @layout.sets.size
    and (every song in @scarce { 0 <= song < @offers.size })
    and every set, plain in @plenty { has_the_rest(plain, @layout, @offers, @scarce, set) }
}

spec fn Dealer.distance(self, homes: [Int], set: Int) -> Int {
  @layout.distance(set, length_of(@offers, songs_of(homes, set)))
}

spec fn Dealer.distances(self, homes: [Int], first: Int) -> Int {
  @layout.distances(first, set_lengths(@layout, @offers, homes))
}

// Every way that leaves these songs for this set and the later ones needs more play.
spec fn Dealer.is_hopeless(self, set: Int, songs: [Int], play: Int) -> Bool {
  every homes: List<Int> {
    if is_way(@layout, @offers, homes) and after_set(@scarce, homes, set - 1) == songs {
      @distances(homes, set) > play
    }
  }
}

spec fn Dealer.bears_out(self, failed: Map<(Int, List<Int>), Int>) -> Bool {
  every key, play in failed { @is_hopeless(key.0, key.1, play) }
}

// The hand has all of its set's scarce songs.
spec fn Dealer.is_whole(self, hand: Hand, homes: [Int]) -> Bool {
  hand.count == in_set(@scarce, homes, hand.set).size
    and hand.length == length_of(@offers, in_set(@scarce, homes, hand.set))
}

// These homes make the choices that have been made so far, with `songs` still to go.
spec fn Dealer.agrees(self, hand: Hand, songs: [Int], passed: [Int], homes: [Int]) -> Bool {
  (every song in songs { (homes.get(song) else -1) >= hand.set })
    and passed + after_set(songs, homes, hand.set) == after_set(@scarce, homes, hand.set)
    and hand.count + in_set(songs, homes, hand.set).size == in_set(@scarce, homes, hand.set).size
    and hand.length + length_of(@offers, in_set(songs, homes, hand.set))
      == length_of(@offers, in_set(@scarce, homes, hand.set))
}

spec fn Dealer.leads_nowhere(self, hand: Hand, songs: [Int], passed: [Int]) -> Bool {
  every homes: List<Int> {
    if is_way(@layout, @offers, homes) and @agrees(hand, songs, passed, homes) {
      @distances(homes, hand.set) > hand.play
    }
  }
}

proof fn the_rest_are_plain(
  offers: [Offer],
  homes: [Int],
  set: Int,
  scarce: [Int],
  plain: [Int],
  lengths: [Seconds],
) {
  require scarce.all_distinct(song => song), plain.all_distinct(song => song)
  require every song in songs_of(homes, set) { plain.has(song) == not scarce.has(song) }
  require lengths.size == plain.size,
    every i in 0..plain.size { lengths[i] == (offers.get(plain[i])?.length else 0) }

  claim totals.adds_up(
    lengths,
    songs_of(homes, set).size - in_set(scarce, homes, set).size,
    length_of(offers, songs_of(homes, set)) - length_of(offers, in_set(scarce, homes, set)),
  )

  spec own = songs_of(homes, set)
  spec taken = in_set(scarce, homes, set)
  prove every song in taken { own.has(song) } by { prove range_list(0, homes.size)[song] == song }

  totals.the_rest_add_up(own, taken, plain, lengths, song => offers.get(song)?.length else 0)
}

proof fn the_earlier_sets_take_nothing_more(songs: [Int], homes: [Int], set: Int) {
  require set >= 0
  decreases songs.size

  claim after_set(after_set(songs, homes, set - 1), homes, set) == after_set(songs, homes, set)
  claim in_set(after_set(songs, homes, set - 1), homes, set) == in_set(songs, homes, set)

  if songs.size > 0 {
    the_earlier_sets_take_nothing_more(songs[..songs.size - 1], homes, set)
  }
}

// Deals a few scarce songs out among a night's sets, so that each can come near enough to its end.
// Where most lengths are rounded, it's the odd ones that are scarce: a set may need two or three of
// them to run exactly 45:00, and then the other sets can't have those.
//
// This ignores keys and the order of a set, and lets every set use all the songs that aren't
// scarce. So only a "no" is certain.
part proofs/dealing

import ./layout { Layout }
import ./times { Seconds }
import ./totals { Totals }

// A song, and where it may go. A home is the position of a set in the layout, and the one after the
// last is for songs that aren't played.
pub data Offer { length: Seconds, homes: List<Int>, is_scarce: Bool }

// What's dealt is a home for each scarce song. It's unsettled if the budget ran out.
pub type Deal = dealt(List<Placing>) | impossible | unsettled

pub data Placing { song: Int, home: Int }

// Trying one song in one set costs 1 of the budget.
const lookup_cost = 10

// This only keeps a long search from filling the memory. What's forgotten is worked out again.
const most_remembered = 200_000

// With these homes, by song, each set has its number of songs and every window is kept.
pub spec fn is_way(layout: Layout, offers: [Offer], homes: [Int]) -> Bool {
  homes.size == offers.size
    and (every song in 0..homes.size { homes[song] >= 0 and offers[song].homes.has(homes[song]) })
    and (every set, span in layout.sets { songs_of(homes, set).size == span.to - span.from })
    and layout.allows(set_lengths(layout, offers, homes))
}

pub spec fn songs_of(homes: [Int], set: Int) -> List<Int> {
  range_list(0, homes.size).filter(song => homes.get(song) == set)
}

pub spec fn length_of(offers: [Offer], songs: [Int]) -> Int {
  songs.sum(song => offers.get(song)?.length else 0)
}

pub spec fn set_lengths(layout: Layout, offers: [Offer], homes: [Int]) -> List<Int> {
  range_list(0, layout.sets.size).map(set => length_of(offers, songs_of(homes, set)))
}

// `offers` are by song.
pub fn deal(layout: Layout, offers: [Offer], edit budget: Int) -> Deal {
  claim if result is :impossible {
    every homes: List<Int> { not is_way(layout, offers, homes) }
  }

  dealer = Dealer.new(layout, offers)
  var progress = Progress { budget, homes: offers.map(_ => layout.sets.size) }
  may_deal = dealer.fill(0, dealer.scarce, layout.play(), edit progress)
  budget = progress.budget
  if not may_deal { return :impossible }
  if budget <= 0 { return :unsettled }
  :dealt(dealer.scarce.map(song => Placing { song, home: progress.homes[song] }))
}

type Dealer {
  layout: Layout,
  offers: List<Offer>,
  scarce: List<Int>,
  plenty: List<Totals>,  // by set, of the songs that aren't scarce
}

fn Dealer.new(layout: Layout, offers: [Offer]) -> Dealer {
  claim result.layout == layout and result.offers == offers and result.is_sound()

  // A song with no choice goes first, so that it isn't gone through again for each of the others'.
  songs: List<Int> = List.filled_by(offers.size, song => song)
  scarce =
    songs.filter(song => offers[song].is_scarce).sorted_by(song => offers[song].homes.size > 1)
  var plenty = List<Totals>()
  for set in 0..layout.sets.size { plenty.push(plain_totals(layout, offers, scarce, set)) }

  Dealer { layout, offers, scarce, plenty }
}

fn plain_totals(layout: Layout, offers: [Offer], scarce: [Int], set: Int) -> Totals {
  proved require scarce.all_distinct(song => song), every song in scarce { 0 <= song < offers.size }
  claim has_the_rest(result, layout, offers, scarce, set)

  songs: List<Int> = List.filled_by(offers.size, song => song)
  plain = songs.filter(song => not scarce.has(song) and offers[song].homes.has(set))
  lengths = plain.map(song => offers[song].length)
  span = layout.sets[set]
  prove every homes: List<Int> {
    if is_way(layout, offers, homes) {
      totals.adds_up(
        lengths,
        songs_of(homes, set).size - in_set(scarce, homes, set).size,
        length_of(offers, songs_of(homes, set)) - length_of(offers, in_set(scarce, homes, set)),
      )
    }
  } by {
    prove every song in songs_of(homes, set) { plain.has(song) == not scarce.has(song) } by {
      prove songs[song] == song
    }

    the_rest_are_plain(offers, homes, set, scarce, plain, lengths)
  }

  Totals.of(lengths, span.size(), max(span.most, 0))
}

type Progress {
  budget: Int,
  homes: List<Int>,  // by song, once a way is found
  // By set and the songs that were left for it, the most play that has been too little.
  failed: Map<(Int, List<Int>), Int> = Map(),
}

// Whether the sets from this one on may be filled, if these are the scarce songs that are left.
fn Dealer.fill(self, set: Int, songs: [Int], play: Int, edit progress: Progress) -> Bool {
  proved require @is_sound(), @bears_out(progress.failed), 0 <= set <= @layout.sets.size
  claim @bears_out(progress.failed)
  claim if not result { @is_hopeless(set, songs, play) }

  if set == @layout.sets.size { return true }

  key: (Int, List<Int>) = (set, copy songs)
  progress.budget -= lookup_cost
  if progress.failed.get(key) is some(known) and known >= play { return false }

  prove every homes: List<Int> {
    if after_set(@scarce, homes, set - 1) == songs { @agrees(Hand { set, play }, songs, [], homes) }
  } by {
    the_earlier_sets_take_nothing_more(@scarce, homes, set)
  }

  var passed = List<Int>()
  if @choose(Hand { set, play }, songs, edit passed, edit progress) { return true }
  if progress.failed.size < most_remembered { progress.failed[key] = play }
  false
}

// A set, and the count and length of the scarce songs that it has taken.
data Hand { set: Int, play: Int, count: Int = 0, length: Int = 0 }

// Tries passing each song on, and then taking it, so the first way that's found takes few.
fn Dealer.choose(
  self,
  hand: Hand,
  songs: [Int],
  edit passed: List<Int>,
  edit progress: Progress,
) -> Bool {
  proved require @is_sound(), @bears_out(progress.failed), 0 <= hand.set < @layout.sets.size
  claim @bears_out(progress.failed)
  claim if not result { passed == old passed and @leads_nowhere(hand, songs, passed) }

  progress.budget -= 1
  if progress.budget <= 0 { return true }

  song = songs.first() else {
    distance = @distance_from_end(hand) else return false
    return @fill(hand.set + 1, passed, hand.play - distance, edit progress)
  }

  if @offers[song].homes.any(home => home > hand.set) {
    passed.push(song)
    if @choose(hand, songs[1..], edit passed, edit progress) { return true }
    _ = passed.pop()
  }

  is_full = hand.count == @layout.sets[hand.set].size()
  if is_full or not @offers[song].homes.has(hand.set) { return false }

  fuller = Hand { ..hand, count: hand.count + 1, length: hand.length + @offers[song].length }
  if not @choose(fuller, songs[1..], edit passed, edit progress) { return false }
  progress.homes[song] = hand.set
  true
}

// How near the other songs can bring the set to its end, or none if that isn't near enough.
fn Dealer.distance_from_end(self, hand: Hand) -> Int? {
  proved require @is_sound(), 0 <= hand.set < @layout.sets.size
  claim every homes: List<Int> {
    if is_way(@layout, @offers, homes) and @is_whole(hand, homes) {
      @distance(homes, hand.set) >= (result else hand.play + 1)
    }
  }

  span = @layout.sets[hand.set]
  side = @layout.side()
  for distance in 0..min(hand.play, span.most - span.least) + 1 {
    invariant every homes: List<Int> {
      if is_way(@layout, @offers, homes) and @is_whole(hand, homes) {
        @distance(homes, hand.set) >= distance
      }
    }

    rest = span.end(side) + side.sign * distance - hand.length
    if @plenty[hand.set].has(span.size() - hand.count, rest) { return distance }
  }

  none
}

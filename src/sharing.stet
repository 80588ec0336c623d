// Shares a few scarce songs out among a night's sets, so that each can come near enough to its end.
// Where most lengths are rounded, it's the odd ones that are scarce: a set may need two or three of
// them to run exactly 45:00, and then the other sets can't have those.
//
// This ignores keys and the order of a set, and lets every set use all the songs that aren't
// scarce. So only a "no" is certain.
import ./layout { Layout }
import ./times { Seconds }
import ./totals { Totals }

// A song, and where it may go. A home is the position of a set in the layout, and the one after the
// last is for songs that aren't played.
pub data Offer { length: Seconds, homes: List<Int>, is_scarce: Bool }

// What's shared is a home for each scarce song. It's unsettled if the steps ran out.
pub type Sharing = shared(List<Placing>) | impossible | unsettled

pub data Placing { song: Int, home: Int }

// A step is about the time that it takes to try one song in one set.
const steps_per_lookup = 10

// This only keeps a long search from filling the memory. What's forgotten is worked out again.
const most_remembered = 200_000

// `offers` are by song.
pub fn share(layout: Layout, offers: [Offer], edit steps: Int) -> Sharing {
  songs: List<Int> = List.filled_by(offers.size, song => song)
  plenty = List.filled_by(layout.sets.size, set => {
    own = songs.filter(song => not offers[song].is_scarce and offers[song].homes.has(set))
    span = layout.sets[set]
    Totals.of(own.map(song => offers[song].length), span.size(), max(span.most, 0))
  })

  // A song with no choice goes first, so that it isn't gone through again for each of the others'.
  scarce =
    songs.filter(song => offers[song].is_scarce).sorted_by(song => offers[song].homes.size > 1)
  var sharer = Sharer { layout, offers, plenty, steps, homes: songs.map(_ => layout.sets.size) }
  may_share = sharer.fill(0, scarce, layout.play())
  steps = sharer.steps
  if not may_share { return :impossible }
  if steps <= 0 { return :unsettled }
  :shared(scarce.map(song => Placing { song, home: sharer.homes[song] }))
}

type Sharer {
  layout: Layout,
  offers: List<Offer>,
  plenty: List<Totals>,  // by set, of the songs that aren't scarce
  steps: Int,
  homes: List<Int>,  // by song, once a way is found
  // By set and the songs that were left for it, the most play that has been too little.
  failed: Map<(Int, List<Int>), Int> = Map(),
}

// Whether the sets from this one on may be filled, if these are the scarce songs that are left.
fn Sharer.fill(edit self, set: Int, songs: [Int], play: Int) -> Bool {
  if set == @layout.sets.size { return true }

  key: (Int, List<Int>) = (set, copy songs)
  @steps -= steps_per_lookup
  if @failed.get(key) is some(known) and known >= play { return false }
  var passed = List<Int>()
  if @choose(Hand { set, play }, songs, edit passed) { return true }
  if @failed.size < most_remembered { @failed[key] = play }
  false
}

// A set, and the count and length of the scarce songs that it has taken.
data Hand { set: Int, play: Int, count: Int = 0, length: Int = 0 }

// Tries passing each song on, and then taking it, so the first way that's found takes few.
fn Sharer.choose(edit self, hand: Hand, songs: [Int], edit passed: List<Int>) -> Bool {
  @steps -= 1
  if @steps <= 0 { return true }

  song = songs.first() else {
    distance = @distance_from_end(hand) else return false
    return @fill(hand.set + 1, passed, hand.play - distance)
  }

  if @offers[song].homes.any(home => home > hand.set) {
    passed.push(song)
    if @choose(hand, songs[1..], edit passed) { return true }
    _ = passed.pop()
  }

  is_full = hand.count == @layout.sets[hand.set].size()
  if is_full or not @offers[song].homes.has(hand.set) { return false }

  fuller = Hand { ..hand, count: hand.count + 1, length: hand.length + @offers[song].length }
  if not @choose(fuller, songs[1..], edit passed) { return false }
  @homes[song] = hand.set
  true
}

// How near the other songs can bring the set to its end, or none if that isn't near enough.
fn Sharer.distance_from_end(self, hand: Hand) -> Int? {
  span = @layout.sets[hand.set]
  side = @layout.side()
  for distance in 0..min(hand.play, span.most - span.least) + 1 {
    rest = span.end(side) + side.sign * distance - hand.length
    if @plenty[hand.set].has(span.size() - hand.count, rest) { return distance }
  }

  none
}

// Asks whether a night's odd songs can be shared out among its sets, in a branch of the search.
import ./layout { Layout }
import ./limit { Limit }
import ./puzzle { Puzzle }
import ./rounding
import ./sharing { Offer, Placing }

// More odd songs than this aren't scarce, and there are too many ways to share them out.
const most_odd = 30

// This many are quickly shared out, even if only a few of them are what's lacking.
const few_odd = 16

// The sharing goes one call deeper for each scarce song in each set.
const most_calls = 2000

// Lists of songs to share out in turn. A catalog that's mostly in whole minutes may have many songs
// in quarter minutes and a few that are exact, and then the few come first, by themselves.
pub fn odd_songs(puzzle: Puzzle) -> List<List<Int>> {
  songs = Set.of(puzzle.candidates.flat_map(songs => songs)).keys()
  var lists = List<List<Int>>()
  for step in rounding.usual_steps(puzzle, songs, min(songs.size.ceil_div(2), most_odd + 1)) {
    if lists.last() is some(more) and (more.size <= few_odd or more.size < 2 * step.odd.size) {
      continue
    }

    lists.push(step.odd)
  }

  if lists.is_empty() { [[]] } else { lists.reversed() }
}

// A conflict is some of the limits, which can't all be kept.
pub type Verdict = shared(List<Placing>) | impossible(List<Limit>) | unsettled

pub fn share(
  puzzle: Puzzle,
  limits: [Limit],
  layout: Layout,
  odd: [Int],
  edit steps: Int,
) -> Verdict {
  on_songs = limits.filter(limit => limit.tally.measure is :song(_))
  offers = offers_of(puzzle, on_songs, layout, odd)
  if layout.sets.size * (1 + offers.count(offer => offer.is_scarce)) > most_calls {
    return :unsettled
  }

  match sharing.share(layout, offers, edit steps) {
    :shared(placings) => :shared(placings)
    :impossible => :impossible(layout.limits() + on_songs)
    :unsettled => :unsettled
  }
}

// By song. Besides the odd ones, a song is scarce if it has to be played.
fn offers_of(puzzle: Puzzle, on_songs: [Limit], layout: Layout, odd: [Int]) -> List<Offer> {
  left_out = layout.sets.size
  var homes = List.filled(puzzle.keys.size, List<Int>())
  for song in 0..homes.size {
    if keeps_limits(puzzle, on_songs, song, none) { homes[song].push(left_out) }
  }

  for set, span in layout.sets {
    for slot in span.from..span.to {
      for song in puzzle.candidates[slot] {
        if not homes[song].has(set) and keeps_limits(puzzle, on_songs, song, slot) {
          homes[song].push(set)
        }
      }
    }
  }

  for set, span in layout.sets {
    for songs in puzzle.candidates[span.from..span.to] {
      if songs is [only] { homes[only].retain(home => home == set) }
    }
  }

  List.filled_by(homes.size, song => Offer {
    length: puzzle.durations[song],
    homes: homes[song],
    is_scarce: odd.has(song) or not homes[song].has(left_out),
  })
}

// Whether the limits on this song let it be in this slot, or in none.
fn keeps_limits(puzzle: Puzzle, on_songs: [Limit], song: Int, slot: Int?) -> Bool {
  on_songs.all(limit => {
    if limit.tally.measure != :song(song) { return true }
    weight = if slot is some(at) { limit.weight(puzzle, at, song) } else { 0 }
    weight <= limit.room()
  })
}

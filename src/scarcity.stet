// Asks whether a night's odd songs can be dealt out among its sets, in a branch of the search.
part proofs/scarcity

import ./dealing { Offer, Placing }
import ./layout { Layout }
import ./limit { Limit, rules_out }
import ./pinning
import ./puzzle { Puzzle }
import ./rounding
import ./sums

// More odd songs than this aren't scarce, and there are too many ways to deal them out.
const most_odd = 40

// Nobody rounds more finely than this, but by chance over half of any catalog may be even.
const finest_step = 5

// The dealing goes one call deeper for each scarce song in each set.
const most_calls = 2000

// The odd songs of each rounding, shortest list first. A catalog that's mostly in whole minutes may
// have many songs in quarter minutes and a few that are exact, and it's quicker to see that the few
// can't go round.
pub fn lists_to_deal(puzzle: Puzzle) -> List<List<Int>> {
  songs = Set.of(puzzle.candidates.flat_map(songs => songs)).keys()
  usual = rounding.usual_roundings(puzzle, songs, min(songs.size.ceil_div(2), most_odd + 1))
  lists = usual.filter(own => own.step >= finest_step).map(own => own.odd)

  // A deal of no odd songs is still of use. It finds a set that can't come near enough to its end,
  // and places the songs that have to be played.
  if lists.is_empty() { [[]] } else { lists.reversed() }
}

// A conflict is some of the limits, which can't all be kept.
pub type Verdict = dealt(List<Placing>) | impossible(List<Limit>) | unsettled

pub fn deal(
  puzzle: Puzzle,
  limits: [Limit],
  layout: Layout,
  odd: [Int],
  edit budget: Int,
) -> Verdict {
  require layout.divides(puzzle.candidates.size),
    every limit in layout.limits() { limits.has(limit) }
  claim if result is :impossible(conflict) {
    rules_out(puzzle, conflict) and every limit in conflict { limits.has(limit) }
  }

  on_songs = limits.filter(limit => limit.tally.measure is :song(_))
  known = on_songs + only_choices(puzzle)
  offers = offers_of(puzzle, known, layout, odd)
  if layout.sets.size * (1 + offers.count(offer => offer.is_scarce)) > most_calls {
    return :unsettled
  }

  match dealing.deal(layout, offers, edit budget) {
    :dealt(placings) => :dealt(placings)
    :impossible => {
      conflict = layout.limits() + on_songs
      prove every picks: List<Int> {
        if puzzle.allows(picks) and keeps_all(puzzle, conflict, picks) {
          dealing.is_way(layout, offers, homes_of(puzzle, layout, picks))
        }
      } by {
        picks_are_a_way(puzzle, known, layout, offers, picks)
      }

      :impossible(conflict)
    }
    :unsettled => :unsettled
  }
}

// A slot that has one song is as good as pinned to it.
fn only_choices(puzzle: Puzzle) -> List<Limit> {
  claim every picks: List<Int> {
    if puzzle.allows(picks) { keeps_all(puzzle, result, picks) }
  }

  var pins = List<Limit>()
  for slot, songs in puzzle.candidates {
    if songs is [only] { pins.push(pinning.pin(slot, only)) }
  }

  pins
}

// By song. Besides the odd ones, a song is scarce if it has to be played.
fn offers_of(puzzle: Puzzle, limits: [Limit], layout: Layout, odd: [Int]) -> List<Offer> {
  claim offers_every_home(result, puzzle, limits, layout)

  songs: List<Int> = List.filled_by(puzzle.durations.size, song => song)
  left_out = layout.sets.size
  var offers = songs.map(song => Offer {
    length: puzzle.durations[song],
    homes: if may_have(puzzle, limits, none, song) { [left_out] } else { [] },
    is_scarce: odd.has(song) or not may_have(puzzle, limits, none, song),
  })

  for set, span in layout.sets {
    for slot in span.from..span.to {
      for song in puzzle.candidates[slot] {
        if not offers[song].homes.has(set) and may_have(puzzle, limits, slot, song) {
          offers[song].homes.push(set)
        }
      }
    }
  }

  offers
}

// Whether the limits on this song let it be in this slot, or in none.
fn may_have(puzzle: Puzzle, limits: [Limit], slot: Int?, song: Int) -> Bool {
  claim result == lets(puzzle, limits, slot, song)

  limits.all(limit => {
    if limit.tally.measure != :song(song) { return true }
    weight = if slot is some(at) { limit.weight(puzzle, at, song) } else { 0 }
    weight <= limit.room()
  })
}

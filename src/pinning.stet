// What the night's search falls back on when rounding errors hide the answer, as they can when one
// song is hours longer than another. Slots are pinned to songs one by one, which is slow but ends.
import ./charges { Charge }
import ./limit { Limit, Tally }
import ./puzzle { Puzzle }

// The tally of an open slot is 1 if it has a certain song, and otherwise 0.
pub type Pinning = open(Tally) | solved(List<Int>) | impossible(List<Charge>)

// No change of song is worth this much to a limit.
const pin_price = 24 * 60 * 60 + 1

pub fn examine(puzzle: Puzzle, limits: [Limit]) -> Pinning {
  var picks = List<Int>()
  for slot, songs in puzzle.candidates {
    if songs.first_where(song => limits.has(pin(slot, song))) is some(song) {
      picks.push(song)
      continue
    }

    song = songs.first_where(song => not limits.has(ban(slot, song)))
      else return :impossible(songs.map(song => Charge { limit: ban(slot, song), price: 1 }))
    return :open(pin(slot, song).tally)
  }

  rules = picks.map(song => charges.song_rule(puzzle, song))
    + puzzle.clashes(picks).map(slot => charges.key_rule(slot, puzzle.keys[picks[slot]]))
  broken = (rules + limits).first_where(limit => limit.excess(puzzle, picks) > 0)
    else return :solved(picks)
  pins = puzzle.slots().map(slot => Charge { limit: pin(slot, picks[slot]), price: pin_price })
  :impossible(pins + [Charge { limit: broken, price: 1 }])
}

pub fn pin(slot: Int, song: Int) -> Limit {
  Limit {
    tally: Tally { from: slot, to: slot + 1, measure: :song(song) },
    side: :at_least,
    bound: 1,
  }
}

fn ban(slot: Int, song: Int) -> Limit { Limit { ..pin(slot, song), side: :at_most, bound: 0 } }

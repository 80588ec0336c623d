// Where to split a night whose windows have little play. Fractions of songs can add up to any
// total, so they don't see that a short set may have no songs that do, or that a long one may need
// certain odd ones. This only guides the search, and no choice here can lose a night.
import ./dealing { Placing }
import ./layout { Layout }
import ./limit { Tally }
import ./puzzle { Puzzle }
import ./relaxation { Share }
import ./windows { Span }

// A tally that's either 0 or 1, and which of those to try first.
pub data Split { tally: Tally, is_zero_first: Bool }

// A set with more slots than this has so many totals that it seldom lacks one.
const short_set = 4

// Less of a song than this is only a rounding error.
const least_share = 0.001

// The splits that are worth making, most urgent first. They lead towards these placings.
pub fn splits(puzzle: Puzzle, layout: Layout, shares: [Share], placings: [Placing]) -> List<Split> {
  var short = List<Split>(), long = List<Split>()
  for set, span in layout.sets {
    own = on_songs(span.from, span.to, shares, placings, home => home == set)
    if span.size() <= short_set {
      short.append(own + on_lengths(puzzle, span, shares))
    } else {
      long.append(own)
    }
  }

  // The night's length only turns on which songs are played, and not on where.
  played = on_songs(0, puzzle.candidates.size, shares, placings, home => home < layout.sets.size)
  short + played + long
}

// Each song that the shares put in the slots `from..to` more or less than its placing does. Those
// that belong there come first.
fn on_songs(
  from: Int,
  to: Int,
  shares: [Share],
  placings: [Placing],
  is_there: fn(Int) -> Bool,
) -> List<Split> {
  var found = List<Split>()
  for Placing { song, home } in placings {
    amount = shares
      .filter(share => share.song == song and from <= share.slot < to)
      .sum(share => share.amount)
    if (amount - F64(Int(is_there(home)))).abs() > least_share {
      tally = Tally { from, to, measure: :song(song) }
      found.push(Split { tally, is_zero_first: not is_there(home) })
    }
  }

  found.sorted_by(split => split.is_zero_first)
}

// Each slot that's shared by songs of different lengths is split at their mean.
fn on_lengths(puzzle: Puzzle, set: Span, shares: [Share]) -> List<Split> {
  var found = List<Split>()
  for slot in set.from..set.to {
    own = shares.filter(share => share.slot == slot and share.amount > least_share)
    lengths = own.map(share => Int(puzzle.durations[share.song]))
    (some(shortest), some(longest)) = (lengths.min(), lengths.max()) else continue
    if shortest == longest { continue }

    mean = own
      .sum(share => share.amount * F64(puzzle.durations[share.song]))
      .to_int_clamped(shortest, longest - 1)
    longer = own.filter(share => puzzle.durations[share.song] > mean).sum(share => share.amount)
    tally = Tally { from: slot, to: slot + 1, measure: :longer_than(mean) }
    found.push(Split { tally, is_zero_first: longer < 0.5 })
  }

  found
}

// Why picks that keep the limits are one of the ways to deal the songs out.
part of scarcity

spec fn keeps_all(puzzle: Puzzle, limits: [Limit], picks: [Int]) -> Bool {
  every limit in limits { limit.is_kept_by(puzzle, picks) }
}

spec fn lets(puzzle: Puzzle, limits: [Limit], slot: Int?, song: Int) -> Bool {
  every limit in limits {
    if limit.tally.measure is :song(wanted) and wanted == song {
      (if slot is some(at) { limit.weighs(puzzle, at, song) } else { 0 })
        <= limit.side.sign * limit.bound
    }
  }
}

spec fn offers_every_home(
  offers: [Offer],
  puzzle: Puzzle,
  limits: [Limit],
  layout: Layout,
) -> Bool {
  offers.size == puzzle.durations.size
    and (every song, offer in offers {
      offer.length == puzzle.durations[song]
        and if lets(puzzle, limits, none, song) { offer.homes.has(layout.sets.size) } else { true }
    })
    and every set, span in layout.sets {
      every slot in span.from..span.to {
        0 <= slot < puzzle.candidates.size and every song in puzzle.candidates[slot] {
          0 <= song < offers.size
            and if lets(puzzle, limits, slot, song) { offers[song].homes.has(set) } else { true }
        }
      }
    }
}

spec fn home_of(layout: Layout, picks: [Int], song: Int) -> Int {
  slot = picks.find(song) else return layout.sets.size
  layout.sets.find_where(set => set.from <= slot < set.to) else layout.sets.size
}

spec fn homes_of(puzzle: Puzzle, layout: Layout, picks: [Int]) -> List<Int> {
  range_list(0, puzzle.durations.size).map(song => home_of(layout, picks, song))
}

proof fn kept_limits_let_a_song_be_where_it_is(
  puzzle: Puzzle,
  limits: [Limit],
  picks: [Int],
  song: Int,
) {
  require picks.all_distinct(pick => pick), keeps_all(puzzle, limits, picks)

  claim lets(puzzle, limits, picks.find(song), song)
}

proof fn picks_are_a_way(
  puzzle: Puzzle,
  limits: [Limit],
  layout: Layout,
  offers: [Offer],
  picks: [Int],
) {
  require layout.is_division_of(picks.size), offers_every_home(offers, puzzle, limits, layout)
  require puzzle.allows(picks), keeps_all(puzzle, limits, picks), layout.is_kept_by(puzzle, picks)

  claim dealing.is_way(layout, offers, homes_of(puzzle, layout, picks))

  spec homes = homes_of(puzzle, layout, picks)
  prove every slot in 0..picks.size { 0 <= picks[slot] < offers.size } by {
    spec set = layout.sets.find_where(span => span.from <= slot < span.to) else 0
    prove layout.sets[set].from <= slot < layout.sets[set].to
  }

  prove every song in 0..homes.size {
    homes[song] >= 0 and offers[song].homes.has(homes[song])
  } by {
    kept_limits_let_a_song_be_where_it_is(puzzle, limits, picks, song)
  }

  prove every set, span in layout.sets {
    dealing.songs_of(homes, set).size == span.to - span.from
      and dealing.length_of(offers, dealing.songs_of(homes, set))
        == puzzle.length(picks[span.from..span.to])
  } by {
    a_set_has_its_picks(puzzle, layout, offers, picks, set)
  }

  prove every span in layout.sets {
    span.least <= puzzle.length(picks[span.from..span.to]) <= span.most
  } by {
    limit.seconds_add_up(span.tally(), puzzle, picks, picks.size)
  }

  if layout.night is some(night) { limit.seconds_add_up(night.tally, puzzle, picks, picks.size) }

  the_sets_make_up_the_night(puzzle, layout, offers, picks)
}

spec fn has_the_lengths(offers: [Offer], puzzle: Puzzle, picks: [Int]) -> Bool {
  offers.size == puzzle.durations.size
    and (every song, offer in offers { offer.length == puzzle.durations[song] })
    and picks.all_distinct(song => song)
    and every song in picks { 0 <= song < offers.size }
}

proof fn a_set_has_its_picks(
  puzzle: Puzzle,
  layout: Layout,
  offers: [Offer],
  picks: [Int],
  set: Int,
) {
  require layout.is_division_of(picks.size),
    has_the_lengths(offers, puzzle, picks),
    0 <= set < layout.sets.size

  spec span = layout.sets[set]
  spec own = dealing.songs_of(homes_of(puzzle, layout, picks), set)
  claim own.size == span.to - span.from
  claim dealing.length_of(offers, own) == puzzle.length(picks[span.from..span.to])

  prove every slot in span.from..span.to { own.has(picks[slot]) } by {
    prove home_of(layout, picks, picks[slot]) == set
    prove range_list(0, offers.size)[picks[slot]] == picks[slot]
  }

  prove every song in own { picks[span.from..span.to].has(song) }
  sums.same_songs_have_the_same_sum(
    own,
    picks[span.from..span.to],
    song => puzzle.duration_of(song),
  )
}

proof fn the_sets_make_up_the_night(puzzle: Puzzle, layout: Layout, offers: [Offer], picks: [Int]) {
  require layout.is_division_of(picks.size), has_the_lengths(offers, puzzle, picks)

  spec homes = homes_of(puzzle, layout, picks)
  claim dealing.set_lengths(layout, offers, homes).sum() == puzzle.length(picks)

  spec played = before_set(homes, layout.sets.size)
  the_first_sets_add_up(layout, offers, homes, layout.sets.size)
  prove every song in picks { played.has(song) } by {
    prove home_of(layout, picks, song) < layout.sets.size
    prove range_list(0, offers.size)[song] == song
  }

  prove every song in played { picks.has(song) }
  sums.same_songs_have_the_same_sum(played, picks, song => puzzle.duration_of(song))
}

spec fn before_set(homes: [Int], set: Int) -> List<Int> {
  range_list(0, homes.size).filter(song => 0 <= (homes.get(song) else -1) < set)
}

proof fn the_first_sets_add_up(layout: Layout, offers: [Offer], homes: [Int], count: Int) {
  require 0 <= count <= layout.sets.size
  decreases count

  claim dealing.set_lengths(layout, offers, homes)[..count].sum()
    == dealing.length_of(offers, before_set(homes, count))

  if count > 0 {
    the_first_sets_add_up(layout, offers, homes, count - 1)
    prove dealing.length_of(offers, before_set(homes, count))
      == dealing.length_of(offers, before_set(homes, count - 1))
        + dealing.length_of(offers, dealing.songs_of(homes, count - 1))
  }
}

// Why an answer about a puzzle's numbers is an answer about the plan and the catalog.
part of builder

// The puzzle has the gig's keys and just these of its slots, which are in order.
spec fn has_slots_of(puzzle: Puzzle, gig: Gig, slots: [Int]) -> Bool {
  gig.has_slots(slots)
    and is_rising(slots)
    and puzzle.required.size == 0
    and puzzle.keys.size == gig.songs.size
    and puzzle.candidates.size == slots.size
    and puzzle.follows.size == slots.size
    and (every song in 0..gig.songs.size { puzzle.keys[song] == gig.songs[song].key.index() })
    and (every i in 0..slots.size { puzzle.follows[i] == slots.has(slots[i] - 1) })
    and every i in 0..slots.size {
      (every song in puzzle.candidates[i] { gig.suits(slots[i], song) })
        and every song in 0..gig.songs.size {
          if gig.suits(slots[i], song) { puzzle.candidates[i].has(song) }
        }
    }
}

spec fn is_rising(slots: [Int]) -> Bool {
  every i in 0..slots.size {
    every j in 0..i { slots[j] < slots[i] }
  }
}

proof fn the_same_picks_are_allowed(puzzle: Puzzle, gig: Gig, slots: [Int]) {
  require has_slots_of(puzzle, gig, slots)

  claim every picks: List<Int> { fills(puzzle.candidates, picks) == gig.fills(slots, picks) }
  claim every picks: List<Int> { puzzle.allows(picks) == gig.fills_changing_key(slots, picks) }
}

proof fn picks_take_the_same_time(puzzle: Puzzle, gig: Gig) {
  require puzzle.stands_for(gig.plan, gig.songs)

  claim every picks: List<Int> {
    gig.time(picks) == puzzle.length(picks) + gig.plan.gap * (gig.plan.slots.size - 1)
  }
}

proof fn a_needed_slot_stays_needed(gig: Gig, slots: [Int], fewer: [Int], needed: Int) {
  require gig.has_slots(fewer), every slot in fewer { slots.has(slot) }
  require gig.can_change_key(slots.filter(other => other != needed))

  claim gig.can_change_key(fewer.filter(other => other != needed))

  spec before = slots.filter(other => other != needed)
  spec after = fewer.filter(other => other != needed)
  refusal.fewer_slots_are_no_harder(gig, before, after)
}

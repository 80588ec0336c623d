// Builds a setlist, or finds what's in the way. The rules are tried a few at a time, so that a
// refusal names no more of them than it has to.
part proofs/builder

import random { Rng }
import ./assignment
import ./bound
import ./catalog { Song }
import ./evidence
import ./filling { fills }
import ./plan { Plan }
import ./puzzle { Puzzle }
import ./refusal { Gig, Refusal }
import ./search
import ./setlist { Setlist }

// The seed chooses among the setlists that are possible.
pub fn build(plan: Plan, songs: [Song], seed: Int) -> Setlist fails Refusal {
  proved require catalog.lists_no_song_twice(songs)
  claim if succeeds {
    identical(result.plan, plan) and every song in result.songs { songs.has(song) }
  }

  // Whatever is blamed really is in the way.
  claim if fails Refusal(reason) { Gig { plan, songs }.bears_out(reason) }

  // Nobody is told that there's no setlist when there is one.
  claim if fails { Gig { plan, songs }.has_no_setlist() }

  gig = Gig { plan, songs }
  picks = find_picks(gig, seed) catch reason {
    proof refusal.a_true_refusal_leaves_no_setlist(gig, reason)
    fail reason
  }

  Setlist.checked(plan, picks.map(pick => songs[pick])) else panic("the search broke a rule")
}

fn find_picks(gig: Gig, seed: Int) -> List<Int> fails Refusal {
  claim if fails Refusal(reason) { gig.bears_out(reason) }

  var rng = random.new(seed)
  puzzle = Puzzle.of(gig.plan, gig.songs)

  check_slots(puzzle, gig)
  check_lengths(puzzle, gig)
  check_keys(puzzle, gig, edit rng)
  check_window(puzzle, gig, edit rng)

  proof the_same_picks_are_allowed(puzzle, gig, gig.slots())
  proof picks_take_the_same_time(puzzle, gig)
  prove if gig.can_keep_every_rule() { puzzle.is_solvable() }
  search.solve(puzzle, edit rng) else fail Refusal.keys_or_window
}

fn check_slots(puzzle: Puzzle, gig: Gig) fails Refusal {
  proved require puzzle.stands_for(gig.plan, gig.songs)
  claim if fails Refusal(reason) { gig.bears_out(reason) }

  if puzzle.candidates.find_where(songs => songs.is_empty()) is some(slot) {
    fail Refusal.no_song(slot, evidence.narrowings(gig, slot))
  }

  _ = assignment.cheapest(puzzle.candidates, puzzle.keys.size, (_, _) => 0) catch crowded {
    // To fill these slots would take more songs than they have.
    prove every picks: List<Int> {
      if gig.fills(crowded.slots, picks) { picks.size <= crowded.songs.size }
    } by {
      pigeonhole(picks, song => song, crowded.songs)
    }

    listed = evidence.songs_for(gig, crowded.slots)
    proof pigeonhole(listed, song => song, crowded.songs)
    fail Refusal.crowded(crowded.slots, listed)
  }
}

fn check_lengths(puzzle: Puzzle, gig: Gig) fails Refusal {
  proved require puzzle.stands_for(gig.plan, gig.songs)
  claim if fails Refusal(reason) { gig.bears_out(reason) }
  claim if succeeds { reaches_both_ends(gig) }

  proof the_same_picks_are_allowed(puzzle, gig, gig.slots())
  proof picks_take_the_same_time(puzzle, gig)
  gaps = gig.plan.total_gaps()
  shortest = bound.extreme_total(puzzle, :shortest)
  if shortest > puzzle.most { fail Refusal.too_long(shortest + gaps) }
  longest = bound.extreme_total(puzzle, :longest)
  if longest < puzzle.least { fail Refusal.too_short(longest + gaps) }
}

// Some filling isn't too long, and some filling isn't too short.
spec fn reaches_both_ends(gig: Gig) -> Bool {
  (any picks: List<Int> {
    gig.fills(gig.slots(), picks) and gig.time(picks) <= gig.plan.window.longest
  })
    and any picks: List<Int> {
      gig.fills(gig.slots(), picks) and gig.time(picks) >= gig.plan.window.shortest
    }
}

// Blames a set of slots that clash by themselves, and wouldn't without any one of them.
fn check_keys(puzzle: Puzzle, gig: Gig, edit rng: Rng) fails Refusal {
  proved require puzzle.stands_for(gig.plan, gig.songs), gig.can_fill(gig.slots())
  claim if fails Refusal(reason) { gig.bears_out(reason) }
  claim if succeeds { gig.can_change_key(gig.slots()) }

  var blamed = puzzle.slots()
  prove blamed == gig.slots()
  if can_keep_keys_apart(puzzle, gig, blamed, edit rng) { return }

  for slot in reverse 0..puzzle.candidates.size {
    invariant gig.has_slots(blamed) and is_rising(blamed) and not gig.can_change_key(blamed)
    invariant every needed in blamed {
      if needed >= slot { gig.can_change_key(blamed.filter(other => other != needed)) }
    }

    others = blamed.filter(other => other != slot)
    if not can_keep_keys_apart(puzzle, gig, others, edit rng) {
      // The slots that were found to be needed still are, now that there are fewer others.
      prove every needed in others {
        if needed >= slot { gig.can_change_key(others.filter(other => other != needed)) }
      } by {
        a_needed_slot_stays_needed(gig, blamed, others, needed)
      }

      blamed = others
    }
  }

  fail Refusal.key_clash(blamed, evidence.songs_by_key(gig, blamed))
}

fn can_keep_keys_apart(puzzle: Puzzle, gig: Gig, slots: [Int], edit rng: Rng) -> Bool {
  proved require puzzle.stands_for(gig.plan, gig.songs), gig.has_slots(slots), is_rising(slots)
  claim result == gig.can_change_key(slots)

  untimed = puzzle.without_window().with_only(slots)
  proof the_same_picks_are_allowed(untimed, gig, slots)
  search.solve(untimed, edit rng) is not none
}

fn check_window(puzzle: Puzzle, gig: Gig, edit rng: Rng) fails Refusal {
  proved require puzzle.stands_for(gig.plan, gig.songs), reaches_both_ends(gig)
  claim if fails Refusal(reason) { gig.bears_out(reason) }
  claim if succeeds { gig.can_fit() }

  keyless = puzzle.without_keys()
  proof the_same_picks_are_allowed(puzzle, gig, gig.slots())
  proof picks_take_the_same_time(puzzle, gig)
  prove every picks: List<Int> { keyless.length(picks) == puzzle.length(picks) }

  if search.solve(keyless, edit rng) is none { fail Refusal.no_such_total }
}

// Why there's no setlist, and what it takes for each reason to be true. The terms here are the band
// leader's, and don't depend on how the search works.
import ./catalog { Song }
import ./condition { Condition }
import ./plan { Plan }
import ./setlist

// Slots are positions in the plan, and songs are positions in the catalog. Totals include the gaps.
// A refusal holds every figure and list that's printed with it, so that `bears_out` covers those.
pub type Refusal =
  | no_song(slot: Int, narrowings: List<Narrowing>)  // nothing in the catalog meets its condition
  | crowded(slots: List<Int>, songs: List<Int>)      // fewer songs fit them than there are slots
  | too_long(at_least: Int)
  | too_short(at_most: Int)
  // in every filling, two neighbors share a key
  | key_clash(slots: List<Int>, by_key: List<List<Int>>)
  | no_such_total   // there are shorter sets and longer ones, but none in the window
  | keys_or_window  // each can be kept, but not both

// A part of a condition, and the songs that meet both it and the parts before it.
pub data Narrowing { part: Condition, left: List<Int> }

// What the band leader gave the program.
pub data Gig { plan: Plan, songs: List<Song> }

// Whether all that the refusal says is true.
pub spec fn Gig.bears_out(self, refusal: Refusal) -> Bool {
  all = @slots()
  window = @plan.window
  match refusal {
    :no_song(slot, narrowings) => @has_slots([slot])
      and (every song in 0..@songs.size { not @suits(slot, song) })
      and follows_parts(narrowings, @plan.slots[slot].condition)
      and @runs_out_of_songs(narrowings)
    :crowded(slots, songs) => @has_slots(slots)
      and not @can_fill(slots)
      and @lists_their_songs(slots, songs)
      and songs.size < slots.size
    :too_long(at_least) => at_least > window.longest
      and (any picks: List<Int> { @fills(all, picks) and @time(picks) == at_least })
      and every picks: List<Int> {
        if @fills(all, picks) { @time(picks) >= at_least }
      }
    :too_short(at_most) => at_most < window.shortest
      and (any picks: List<Int> { @fills(all, picks) and @time(picks) == at_most })
      and every picks: List<Int> {
        if @fills(all, picks) { @time(picks) <= at_most }
      }
    :key_clash(slots, by_key) => @has_slots(slots)
      and @groups_their_songs(slots, by_key)
      and @can_fill(all)
      and not @can_change_key(slots)
      and every slot in slots { @can_change_key(slots.filter(other => other != slot)) }
    :no_such_total => not @can_fit()
      and (any picks: List<Int> { @fills(all, picks) and @time(picks) < window.shortest })
      and any picks: List<Int> { @fills(all, picks) and @time(picks) > window.longest }
    :keys_or_window => @can_fit() and @can_change_key(all) and not @can_keep_every_rule()
  }
}

pub spec fn Gig.slots(self) -> List<Int> { range_list(0, @plan.slots.size) }

// These are slots of the plan, and none is named twice.
pub spec fn Gig.has_slots(self, slots: [Int]) -> Bool {
  slots.all_distinct(slot => slot) and every slot in slots { 0 <= slot < @plan.slots.size }
}

// The song at this position in the catalog meets the slot's condition.
pub spec fn Gig.suits(self, slot: Int, song: Int) -> Bool {
  0 <= slot < @plan.slots.size
    and 0 <= song < @songs.size
    and @plan.slots[slot].condition.accepts(@songs[song])
}

// `picks` gives each of these slots, in turn, a song of its own that suits it.
pub spec fn Gig.fills(self, slots: [Int], picks: [Int]) -> Bool {
  picks.size == slots.size
    and picks.all_distinct(song => song)
    and every i in 0..slots.size { @suits(slots[i], picks[i]) }
}

// They also put no two of these slots that are neighbors in the same key.
pub spec fn Gig.fills_changing_key(self, slots: [Int], picks: [Int]) -> Bool {
  @fills(slots, picks) and every i in 0..slots.size {
    every j in 0..slots.size {
      if slots[j] == slots[i] + 1 { @songs[picks[i]].key != @songs[picks[j]].key }
    }
  }
}

pub spec fn Gig.time(self, picks: [Int]) -> Int {
  picks.sum(song => if 0 <= song < @songs.size { @songs[song].duration } else { 0 })
    + @plan.gap * (@plan.slots.size - 1)
}

pub spec fn Gig.fits(self, picks: [Int]) -> Bool {
  @plan.window.shortest <= @time(picks) <= @plan.window.longest
}

pub spec fn Gig.can_fill(self, slots: [Int]) -> Bool {
  any picks: List<Int> { @fills(slots, picks) }
}

pub spec fn Gig.can_change_key(self, slots: [Int]) -> Bool {
  any picks: List<Int> { @fills_changing_key(slots, picks) }
}

pub spec fn Gig.can_fit(self) -> Bool {
  any picks: List<Int> { @fills(@slots(), picks) and @fits(picks) }
}

pub spec fn Gig.can_keep_every_rule(self) -> Bool {
  any picks: List<Int> { @fills_changing_key(@slots(), picks) and @fits(picks) }
}

pub spec fn Gig.suits_any(self, slots: [Int], song: Int) -> Bool {
  any slot in slots { @suits(slot, song) }
}

// These are the songs that the slots can have, each listed once.
pub spec fn Gig.lists_their_songs(self, slots: [Int], listed: [Int]) -> Bool {
  listed.all_distinct(song => song)
    and (every song in listed { @suits_any(slots, song) })
    and every song in 0..@songs.size {
      if @suits_any(slots, song) { listed.has(song) }
    }
}

// The same, in one group for each of their keys.
pub spec fn Gig.groups_their_songs(self, slots: [Int], groups: [List<Int>]) -> Bool {
  (every group in groups {
    group.size > 0
      and group.all_distinct(song => song)
      and (every song in group { @suits_any(slots, song) })
      and every song in group { @songs[song].key == @songs[group[0]].key }
  })
    and (every i in 0..groups.size {
      every j in 0..i { @songs[groups[i][0]].key != @songs[groups[j][0]].key }
    })
    and every song in 0..@songs.size {
      if @suits_any(slots, song) {
        any group in groups { group.has(song) }
      }
    }
}

// The narrowings take the condition's parts in order, from the first.
pub spec fn follows_parts(narrowings: [Narrowing], condition: Condition) -> Bool {
  parts = condition.parts()
  narrowings.size <= parts.size
    and every i, narrowing in narrowings { identical(narrowing.part, parts[i]) }
}

// Each narrowing leaves the right songs, and they stop at the first that leaves none.
pub spec fn Gig.runs_out_of_songs(self, narrowings: [Narrowing]) -> Bool {
  (narrowings.size == 0) == (@songs.size == 0)
    and (every i, narrowing in narrowings {
      (narrowing.left.size == 0) == (i == narrowings.size - 1)
    })
    and every i, narrowing in narrowings {
      @narrows(if i == 0 { range_list(0, @songs.size) } else { narrowings[i - 1].left }, narrowing)
    }
}

// The narrowing leaves just those of the songs before it that meet its part, each listed once.
pub spec fn Gig.narrows(self, before: [Int], narrowing: Narrowing) -> Bool {
  narrowing.left.all_distinct(song => song)
    and (every song in narrowing.left {
      0 <= song < @songs.size and before.has(song) and narrowing.part.accepts(@songs[song])
    })
    and every song in before {
      if 0 <= song < @songs.size and narrowing.part.accepts(@songs[song]) {
        narrowing.left.has(song)
      }
    }
}

// No list of the catalog's songs would pass as a setlist.
pub spec fn Gig.has_no_setlist(self) -> Bool {
  every chosen: List<Song> {
    if every song in chosen { @songs.has(song) } { not setlist.keeps_the_rules(@plan, chosen) }
  }
}

pub proof fn a_true_refusal_leaves_no_setlist(gig: Gig, refusal: Refusal) {
  require gig.bears_out(refusal)

  claim gig.has_no_setlist()

  prove every picks: List<Int> {
    if gig.fills_changing_key(gig.slots(), picks) { not gig.fits(picks) }
  } by {
    match refusal {
      :no_song(slot, _) => { prove gig.suits(gig.slots()[slot], picks[slot]) }
      :crowded(slots, _) | :key_clash(slots, _) => {
        prove every slot in slots { gig.slots().has(slot) } by { prove gig.slots()[slot] == slot }
        fewer_slots_are_no_harder(gig, gig.slots(), slots)
      }
      else => {}
    }
  }

  prove every chosen: List<Song> {
    if (every song in chosen { gig.songs.has(song) })
        and setlist.keeps_the_rules(gig.plan, chosen) {
      gig.can_keep_every_rule()
    }
  } by {
    spec picks = chosen.map(song => gig.songs.find(song) else 0)
    prove every i in 0..picks.size {
      0 <= picks[i] < gig.songs.size and gig.songs[picks[i]] == chosen[i]
    }

    prove gig.fills(gig.slots(), picks)
    prove gig.fills_changing_key(gig.slots(), picks)
    prove gig.time(picks) == setlist.running_time(chosen, gig.plan.gap)
  }
}

pub proof fn fewer_slots_are_no_harder(gig: Gig, slots: [Int], fewer: [Int]) {
  require gig.can_change_key(slots), gig.has_slots(fewer), every slot in fewer { slots.has(slot) }

  claim gig.can_change_key(fewer)

  prove every picks: List<Int> {
    if gig.fills_changing_key(slots, picks) { gig.can_change_key(fewer) }
  } by {
    spec places = fewer.map(slot => slots.find(slot) else 0)
    prove every i in 0..fewer.size { 0 <= places[i] < slots.size and slots[places[i]] == fewer[i] }
    spec kept = places.map(place => picks[place])
    prove gig.fills(fewer, kept)
    prove gig.fills_changing_key(fewer, kept)
  }
}

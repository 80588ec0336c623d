// A plan and a catalog, reduced to the numbers that the search needs. A song is its position in the
// catalog, and "picks" are a song for each slot.
import ./catalog { Song }
import ./filling { fills }
import ./plan { Plan }
import ./times { Seconds }
import ./tonality { KeyIndex }

pub data Puzzle {
  keys: List<KeyIndex>,         // by song
  durations: List<Seconds>,     // by song
  candidates: List<List<Int>>,  // by slot, the songs that it may have
  follows: List<Bool>,          // by slot, whether its key must differ from the slot before it
  required: List<Int> = [],     // songs that have to be played
  // The window for the music alone, without the gaps. Either end may be negative.
  least: Int,
  most: Int,
}

// What the search is asked for, in the words that its claims use.
pub spec fn Puzzle.is_solved_by(self, picks: [Int]) -> Bool {
  @allows(picks) and @least <= @length(picks) <= @most
}

pub spec fn Puzzle.is_solvable(self) -> Bool {
  any picks: List<Int> { @is_solved_by(picks) }
}

// Every rule but the window.
pub spec fn Puzzle.allows(self, picks: [Int]) -> Bool {
  fills(@candidates, picks) and @changes_key(picks) and every song in @required { picks.has(song) }
}

pub spec fn Puzzle.changes_key(self, picks: [Int]) -> Bool {
  every slot in 1..picks.size {
    if @follows.get(slot) == true { @key_of(picks[slot - 1]) != @key_of(picks[slot]) }
  }
}

pub spec fn Puzzle.length(self, picks: [Int]) -> Int { picks.sum(song => @duration_of(song)) }

// A spec needs a value for any number, even one that's no song's.
pub spec fn Puzzle.key_of(self, song: Int) -> Int { @keys.get(song) else 0 }
pub spec fn Puzzle.duration_of(self, song: Int) -> Int { @durations.get(song) else 0 }

// The puzzle has the catalog's keys and lengths, and the plan's slots and window.
pub spec fn Puzzle.stands_for(self, plan: Plan, songs: [Song]) -> Bool {
  gaps = plan.gap * (plan.slots.size - 1)
  @keys.size == songs.size
    and @durations.size == songs.size
    and @candidates.size == plan.slots.size
    and @follows.size == plan.slots.size
    and @required.size == 0
    and @least == plan.window.shortest - gaps
    and @most == plan.window.longest - gaps
    and (every song in 0..songs.size {
      @keys[song] == songs[song].key.index() and @durations[song] == songs[song].duration
    })
    and (every slot in 0..plan.slots.size { @follows[slot] == (slot > 0) })
    // The search is offered every song that a slot could have.
    and (every slot in 0..plan.slots.size {
      every song in 0..songs.size {
        if plan.slots[slot].condition.accepts(songs[song]) { @candidates[slot].has(song) }
      }
    })
    // And it's offered no others.
    and every slot in 0..plan.slots.size {
      every song in @candidates[slot] {
        0 <= song < songs.size and plan.slots[slot].condition.accepts(songs[song])
      }
    }
}

pub fn Puzzle.of(plan: Plan, songs: [Song]) -> Puzzle {
  claim result.stands_for(plan, songs)

  Puzzle {
    keys: songs.map(song => song.key.index()),
    durations: songs.map(song => song.duration),
    candidates: plan.slots.map(slot => positions(songs, song => slot.condition.accepts(song))),
    follows: List.filled_by(plan.slots.size, slot => slot > 0),
    least: plan.window.shortest - plan.total_gaps(),
    most: plan.window.longest - plan.total_gaps(),
  }
}

// The positions of the items that pass a test.
fn positions<T>(items: [T], passes: fn(T) -> Bool) -> List<Int> {
  claim every i in 0..items.size {
    if passes(items[i]) { result.has(i) }
  }

  claim every i in result { 0 <= i < items.size and passes(items[i]) }

  var found = List<Int>()
  for i, item in items {
    if passes(item) { found.push(i) }
  }

  found
}

pub fn Puzzle.slots(self) -> List<Int> { List.filled_by(@candidates.size, slot => slot) }

pub fn Puzzle.total(self, picks: [Int]) -> Int {
  claim result == @length(picks)

  picks.sum(song => Int(@durations[song]))
}

// How many seconds a total is outside the window.
pub fn Puzzle.miss(self, total: Int) -> Int { max(max(@least - total, total - @most), 0) }

// Whether a slot's song is in the same key as the one that it follows.
pub fn Puzzle.clashes_at(self, picks: [Int], slot: Int) -> Bool {
  @follows[slot] and @keys[picks[slot - 1]] == @keys[picks[slot]]
}

pub fn Puzzle.clashes(self, picks: [Int]) -> List<Int> {
  claim if picks.size == @candidates.size { result.is_empty() == @changes_key(picks) }
  claim every slot in result { slot > 0 and @follows.get(slot) == true }

  @slots().filter(slot => @clashes_at(picks, slot))
}

pub fn Puzzle.is_solution(self, picks: [Int]) -> Bool {
  claim result == @is_solved_by(picks)

  filling.is_filling(@candidates, picks)
    and @clashes(picks).is_empty()
    and @required.all(song => picks.has(song))
    and @least <= @total(picks) <= @most
}

pub fn Puzzle.without_keys(self) -> Puzzle { Puzzle { ..self, follows: @follows.map(_ => false) } }

pub fn Puzzle.without_window(self) -> Puzzle {
  Puzzle { ..self, durations: @durations.map(_ => 0), least: 0, most: 0 }
}

// Keeps these slots, which are in order. Two that weren't neighbors don't become neighbors.
pub fn Puzzle.with_only(self, slots: [Int]) -> Puzzle {
  Puzzle {
    ..self,
    candidates: slots.map(slot => @candidates[slot]),
    follows: slots.map(slot => @follows[slot] and slots.has(slot - 1)),
  }
}

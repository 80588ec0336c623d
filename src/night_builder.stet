// Builds a night, or finds what's in the way. The sets are searched together, so that an early one
// leaves the later ones the songs that they need.
import random { Rng }
import ./assignment
import ./builder
import ./catalog { Song }
import ./limit { Limit, Tally }
import ./night { Night }
import ./night_plan { NightPlan }
import ./night_puzzle { NightPuzzle }
import ./night_refusal { Booking, NightRefusal, Place }
import ./night_search
import ./plan { Window }
import ./puzzle { Puzzle }

// The seed chooses among the nights that are possible.
pub fn build(plan: NightPlan, songs: [Song], seed: Int) -> Night fails NightRefusal {
  proved require catalog.lists_no_song_twice(songs)

  for set, planned in plan.sets {
    _ = builder.build(planned.plan, songs, seed) catch reason {
      fail NightRefusal.in_set(set, reason)
    }
  }

  var rng = random.new(seed)
  job = Job {
    booking: Booking { plan, songs },
    puzzles: plan.sets.map(set => Puzzle.of(set.plan, songs)),
  }

  job.check_slots()
  var chosen =
    job.find(job.sets(), Length {}, edit rng) else fail NightRefusal.rivals(job.rivals(edit rng))
  if plan.window is some(window) { chosen = job.fit(window, chosen, edit rng) }
  Night.checked(plan, chosen) else panic("the search broke a rule")
}

// A booking, and the puzzle of each of its sets.
type Job { booking: Booking, puzzles: List<Puzzle> }

fn Job.sets(self) -> List<Int> { List.filled_by(@puzzles.size, set => set) }

fn Job.places(self) -> List<Place> {
  var places = List<Place>()
  for set, puzzle in @puzzles {
    for slot in 0..puzzle.candidates.size { places.push(Place { set, slot }) }
  }

  places
}

fn Job.check_slots(self) fails NightRefusal {
  places = @places()
  candidates = places.map(place => @puzzles[place.set].candidates[place.slot])
  _ = assignment.cheapest(candidates, @booking.songs.size, (_, _) => 0) catch crowded {
    listed = Set.of(crowded.slots.flat_map(slot => candidates[slot])).keys().sorted()
    fail NightRefusal.crowded(crowded.slots.map(slot => places[slot]), listed)
  }
}

// Finds sets that can't all be played, and could without any one of them.
fn Job.rivals(self, edit rng: Rng) -> List<Int> {
  var blamed = @sets()
  for set in reverse 0..@puzzles.size {
    others = blamed.filter(other => other != set)
    if @find(others, Length {}, edit rng) is none { blamed = others }
  }

  blamed
}

// Starts from songs that keep every other rule, which show one way that the window can be missed.
fn Job.fit(self, window: Window, take first: List<List<Song>>, edit rng: Rng) -> List<List<Song>>
    fails NightRefusal {
  time = first.sum(songs => songs.sum(song => Int(song.duration))) + @pauses()
  if window.shortest <= time <= window.longest { return first }

  within = Length { least: window.shortest, most: window.longest }
  if @find(@sets(), within, edit rng) is some(chosen) { return chosen }

  if time > window.longest {
    shorter = Length { most: window.shortest - 1 }
    if @find(@sets(), shorter, edit rng) is none { fail NightRefusal.too_long }
  } else {
    longer = Length { least: window.longest + 1 }
    if @find(@sets(), longer, edit rng) is none { fail NightRefusal.too_short }
  }

  fail NightRefusal.too_narrow
}

// The time that's spent in gaps and breaks.
fn Job.pauses(self) -> Int {
  @booking.plan.sets.sum(set => set.plan.total_gaps() + set.break_after)
}

// How long the night may run. It's only given when every set is to be played.
data Length { least: Int? = none, most: Int? = none }

// Returns songs for these sets, and none for the others.
fn Job.find(self, sets: [Int], length: Length, edit rng: Rng) -> List<List<Song>>? {
  joined = NightPuzzle.of(@puzzles, sets)
  var limits = joined.windows
  tally = Tally { from: 0, to: joined.puzzle.candidates.size, measure: :seconds }
  if length.least is some(least) {
    limits.push(Limit { tally, side: :at_least, bound: least - @pauses() })
  }

  if length.most is some(most) {
    limits.push(Limit { tally, side: :at_most, bound: most - @pauses() })
  }

  picks = try night_search.solve(joined.puzzle, limits, edit rng)
  night_puzzle.split(@puzzles, sets, picks).map(own => own.map(pick => @booking.songs[pick]))
}

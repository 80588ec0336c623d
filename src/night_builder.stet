// Builds a night, or finds what's in the way. The sets are searched together, so that an early one
// leaves the later ones the songs that they need.
part proofs/night_builder

import random { Rng }
import ./assignment
import ./builder
import ./catalog { Song }
import ./evidence
import ./filling
import ./night { Night }
import ./night_plan { NightPlan }
import ./night_puzzle { NightPuzzle, joined }
import ./night_refusal { Booking, NightRefusal, Place }
import ./night_search
import ./plan { Plan, Window }
import ./puzzle { Puzzle }
import ./setlist { Setlist }
import ./windows { Length }

// The seed chooses among the nights that are possible.
pub fn build(plan: NightPlan, songs: [Song], seed: Int) -> Night fails NightRefusal {
  proved require catalog.lists_no_song_twice(songs)
  claim if succeeds {
    identical(result.plan, plan) and every own in result.chosen {
      every song in own { songs.has(song) }
    }
  }

  // Whatever is blamed really is in the way.
  claim if fails NightRefusal(reason) { Booking { plan, songs }.bears_out(reason) }

  // Nobody is told that there's no night when there is one.
  claim if fails { Booking { plan, songs }.has_no_night() }

  booking = Booking { plan, songs }
  chosen = choose_songs(booking, seed) catch reason {
    proof night_refusal.a_true_refusal_leaves_no_night(booking, reason)
    fail reason
  }

  Night.checked(plan, chosen) else panic("the search broke a rule")
}

fn choose_songs(booking: Booking, seed: Int) -> List<List<Song>> fails NightRefusal {
  proved require catalog.lists_no_song_twice(booking.songs)
  claim if succeeds { booking.plays(booking.sets(), result) }
  claim if fails NightRefusal(reason) { booking.bears_out(reason) }

  check_each_set(booking, seed)
  job = Job.new(booking)
  job.check_slots()

  var rng = random.new(seed)
  chosen = job.find(job.sets(), Length {}, edit rng) else fail job.blame_sets(edit rng)
  window = booking.plan.window else return chosen
  job.fit(window, chosen, edit rng)
}

fn check_each_set(booking: Booking, seed: Int) fails NightRefusal {
  proved require catalog.lists_no_song_twice(booking.songs)
  claim if fails NightRefusal(reason) { booking.bears_out(reason) }

  for set, planned in booking.plan.sets {
    _ = builder.build(planned.plan, booking.songs, seed) catch reason {
      fail NightRefusal.in_set(set, reason)
    }
  }
}

// A booking, and the puzzle of each of its sets.
type Job { booking: Booking, puzzles: List<Puzzle> }

fn Job.new(booking: Booking) -> Job {
  claim result.is_sound() and identical(result.booking, booking)

  Job { booking, puzzles: booking.plan.sets.map(set => Puzzle.of(set.plan, booking.songs)) }
}

fn Job.sets(self) -> List<Int> {
  proved require @is_sound()
  claim result == @booking.sets()

  List.filled_by(@puzzles.size, set => set)
}

fn Job.places(self) -> List<Place> {
  claim result.all_distinct(place => place)
  claim every place in result {
    0 <= place.set < @puzzles.size and 0 <= place.slot < @puzzles[place.set].candidates.size
  }

  var places = List<Place>()
  for set, puzzle in @puzzles {
    invariant every place in places { place.set < set }

    for slot in 0..puzzle.candidates.size { places.push(Place { set, slot }) }
  }

  places
}

fn Job.check_slots(self) fails NightRefusal {
  proved require @is_sound()
  claim if fails NightRefusal(reason) { @booking.bears_out(reason) }

  places = @places()
  candidates = places.map(place => @puzzles[place.set].candidates[place.slot])
  _ = assignment.cheapest(candidates, @booking.songs.size, (_, _) => 0) catch crowded {
    blamed = crowded.slots.map(slot => places[slot])
    listed = evidence.songs_for_places(@booking, blamed)
    proof pigeonhole(listed, song => song, crowded.songs)
    fail NightRefusal.crowded(blamed, listed)
  }
}

// If breaks would let the sets be played, it's the keys where they meet that are in the way.
fn Job.blame_sets(self, edit rng: Rng) -> NightRefusal {
  proved require @is_sound(), not @booking.can_play(@booking.sets())
  claim @booking.bears_out(result)

  sets = @sets_to_blame(edit rng)
  if not sets.any(set => sets.has(set - 1) and @booking.plan.runs_on(set)) {
    proof breaks_only_help_sets_that_run_on(@booking, @booking.with_breaks(), sets)
    return :rivals(sets)
  }

  apart = Job.new(@booking.with_breaks())
  if apart.can_play(sets, Length {}, edit rng) { :key_clash(sets) } else { :rivals(sets) }
}

// Finds sets that can't all be played, and could without any one of them.
fn Job.sets_to_blame(self, edit rng: Rng) -> List<Int> {
  proved require @is_sound(), not @booking.can_play(@booking.sets())
  claim @booking.are_to_blame(result)

  var blamed = @sets()
  for set in reverse 0..@puzzles.size {
    invariant @booking.has_sets(blamed) and not @booking.can_play(blamed)
    invariant every needed in blamed {
      if needed >= set { @booking.can_play(blamed.filter(other => other != needed)) }
    }

    others = blamed.filter(other => other != set)
    is_needed = @can_play(others, Length {}, edit rng)
    if not is_needed {
      // The sets that were found to be needed still are, now that there are fewer others.
      prove every needed in others {
        if needed >= set { @booking.can_play(others.filter(other => other != needed)) }
      } by {
        a_needed_set_stays_needed(@booking, blamed, others, needed)
      }

      blamed = others
    }
  }

  blamed
}

// Starts from songs that keep every other rule, which show one way that the window can be missed.
fn Job.fit(self, window: Window, take first: List<List<Song>>, edit rng: Rng) -> List<List<Song>>
    fails NightRefusal {
  proved require @is_sound(), @booking.plan.window == window, @booking.plays(@booking.sets(), first)
  claim if succeeds { @booking.plays(@booking.sets(), result) }
  claim if fails NightRefusal(reason) { @booking.bears_out(reason) }

  time = night.length(@booking.plan, first)
  if window.shortest <= time <= window.longest { return first }

  within = Length { least: window.shortest, most: window.longest }
  if @find(@sets(), within, edit rng) is some(chosen) { return chosen }

  if time > window.longest {
    shorter = Length { most: window.shortest - 1 }
    if not @can_play(@sets(), shorter, edit rng) { fail NightRefusal.too_long }
  } else {
    longer = Length { least: window.longest + 1 }
    if not @can_play(@sets(), longer, edit rng) { fail NightRefusal.too_short }
  }

  fail NightRefusal.too_narrow
}

fn Job.can_play(self, sets: [Int], length: Length, edit rng: Rng) -> Bool {
  proved require @is_sound(),
    @booking.has_sets(sets),
    length == Length {} or sets == @booking.sets()
  claim result == any chosen: List<List<Song>> {
    @booking.plays(sets, chosen) and length.allows(@booking.time(chosen))
  }

  @find(sets, length, edit rng) is some(_chosen)
}

// Returns songs for these sets, and none for the others. `length` is from the night's first note to
// its last, and is only given when every set is to be played.
fn Job.find(self, sets: [Int], length: Length, edit rng: Rng) -> List<List<Song>>? {
  proved require @is_sound(),
    @booking.has_sets(sets),
    length == Length {} or sets == @booking.sets()
  claim if result is some(chosen) {
    @booking.plays(sets, chosen) and length.allows(@booking.time(chosen))
  }

  claim if result is none {
    every chosen: List<List<Song>> {
      if @booking.plays(sets, chosen) { not length.allows(@booking.time(chosen)) }
    }
  }

  runs_on = List.filled_by(@puzzles.size, set => @booking.plan.runs_on(set))
  music = length.less(time_paused(@booking))
  NightPuzzle { puzzle, windows } = NightPuzzle.of(@puzzles, runs_on, sets, music)
  picks = night_search.solve(puzzle, windows, edit rng) else {
    prove every chosen: List<List<Song>> {
      if @booking.plays(sets, chosen) { not length.allows(@booking.time(chosen)) }
    } by {
      songs_that_are_played_solve_the_puzzles(self, runs_on, sets, chosen)
      if sets == @booking.sets() {
        the_night_is_music_and_pauses(self, puzzle, chosen, sets.size)
      }
    }

    return none
  }

  chosen =
    night_puzzle.split(@puzzles, sets, picks).map(own => own.map(pick => @booking.songs[pick]))
  time = night.length(@booking.plan, chosen)
  is_in_time = (length.least else time) <= time <= (length.most else time)
  if is_in_time and can_be_played(@booking, sets, chosen) {
    chosen
  } else {
    panic("the search broke a rule")
  }
}

// The time that the whole night spends in gaps and breaks.
fn time_paused(booking: Booking) -> Int {
  claim result == pauses(booking, booking.plan.sets.size)

  var paused = 0
  for set in booking.plan.sets { paused += set.plan.total_gaps() + set.break_after }

  paused
}

// A refusal may say that these sets are possible, so what the search found for them is checked.
fn can_be_played(booking: Booking, sets: [Int], chosen: [List<Song>]) -> Bool {
  claim if result { booking.plays(sets, chosen) }

  chosen.size == booking.plan.sets.size and sets.all(set => {
    chosen[set].all(song => booking.songs.has(song))
      and Setlist.checked(booking.plan.sets[set].plan, chosen[set]) is not none
      and sets.all(other => other >= set or not night.share_a_song(chosen[set], chosen[other]))
      and not (sets.has(set - 1)
        and booking.plan.runs_on(set)
        and night.meet_in_one_key(chosen[set - 1], chosen[set]))
  })
}

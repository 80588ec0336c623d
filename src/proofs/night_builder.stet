// Why an answer about the joined puzzle is an answer about the plan and the catalog.
part of night_builder

spec fn Job.is_sound(self) -> Bool {
  @puzzles.size == @booking.plan.sets.size and every set in 0..@puzzles.size {
    @puzzles[set].stands_for(@booking.plan.sets[set].plan, @booking.songs)
  }
}

// The time that the first `count` sets spend in gaps, and in the break after each.
spec fn pauses(booking: Booking, count: Int) -> Int {
  decreases count

  set = booking.plan.sets.get(count - 1) else return 0
  pauses(booking, count - 1) + set.plan.gap * (set.plan.slots.size - 1) + set.break_after
}

spec fn positions_in(songs: [Song], own: [Song]) -> List<Int> {
  own.map(song => songs.find(song) else 0)
}

spec fn positions(booking: Booking, chosen: [List<Song>]) -> List<List<Int>> {
  chosen.map(own => positions_in(booking.songs, own))
}

proof fn the_sets_can_be_joined(job: Job) {
  require job.is_sound()

  claim night_puzzle.can_be_joined(job.puzzles)
}

proof fn a_setlist_solves_its_puzzle(puzzle: Puzzle, plan: Plan, songs: [Song], own: [Song]) {
  require puzzle.stands_for(plan, songs)
  require setlist.keeps_the_rules(plan, own), every song in own { songs.has(song) }

  claim puzzle.is_solved_by(positions_in(songs, own))
  claim puzzle.length(positions_in(songs, own)) == own.sum(song => song.duration)

  spec picks = positions_in(songs, own)
  prove every i in 0..picks.size { 0 <= picks[i] < songs.size and songs[picks[i]] == own[i] }
}

proof fn other_songs_have_other_positions(songs: [Song], a: [Song], b: [Song]) {
  require night.share_no_song(a, b)
  require every song in a { songs.has(song) }, every song in b { songs.has(song) }

  claim every pick in positions_in(songs, a) { not positions_in(songs, b).has(pick) }
}

proof fn a_set_that_is_played_solves_its_puzzle(
  job: Job,
  sets: [Int],
  chosen: [List<Song>],
  set: Int,
) {
  require job.is_sound(), job.booking.plays(sets, chosen), sets.has(set)

  claim 0 <= set < job.puzzles.size
  claim job.puzzles[set].is_solved_by(positions(job.booking, chosen)[set])
  claim job.puzzles[set].length(positions(job.booking, chosen)[set])
    == chosen[set].sum(song => song.duration)
  claim chosen[set].size == job.booking.plan.sets[set].plan.slots.size

  a_setlist_solves_its_puzzle(
    job.puzzles[set],
    job.booking.plan.sets[set].plan,
    job.booking.songs,
    chosen[set],
  )
}

proof fn played_sets_share_no_song(
  booking: Booking,
  sets: [Int],
  chosen: [List<Song>],
  set: Int,
  earlier: Int,
) {
  require booking.plays(sets, chosen), sets.has(set), sets.has(earlier), earlier < set

  claim 0 <= earlier and set < chosen.size and night.share_no_song(chosen[set], chosen[earlier])
  claim every song in chosen[set] { booking.songs.has(song) }
  claim every song in chosen[earlier] { booking.songs.has(song) }
}

proof fn played_sets_change_key(job: Job, sets: [Int], chosen: [List<Song>], set: Int) {
  require job.is_sound(), job.booking.plays(sets, chosen), sets.has(set), sets.has(set - 1)
  require 0 < set < job.puzzles.size, job.booking.plan.sets[set - 1].break_after == 0

  claim night_puzzle.change_key(
    job.puzzles[0],
    positions(job.booking, chosen)[set - 1],
    positions(job.booking, chosen)[set],
  )

  prove night.change_key(chosen[set - 1], chosen[set])
}

proof fn songs_that_are_played_solve_the_puzzles(
  job: Job,
  runs_on: [Bool],
  sets: [Int],
  chosen: [List<Song>],
) {
  require job.is_sound(), job.booking.has_sets(sets), job.booking.plays(sets, chosen)
  require runs_on.size == job.puzzles.size
  require every set in 1..runs_on.size {
    if runs_on[set] { job.booking.plan.sets[set - 1].break_after == 0 }
  }

  claim night_puzzle.solves(job.puzzles, runs_on, sets, positions(job.booking, chosen))

  spec picks = positions(job.booking, chosen)
  prove every i in 0..sets.size { job.puzzles[sets[i]].is_solved_by(picks[sets[i]]) } by {
    a_set_that_is_played_solves_its_puzzle(job, sets, chosen, sets[i])
  }

  prove every i in 0..sets.size {
    every j in 0..i {
      every song in picks[sets[i]] { not picks[sets[j]].has(song) }
    }
  } by {
    played_sets_share_no_song(job.booking, sets, chosen, sets[i], sets[j])
    other_songs_have_other_positions(job.booking.songs, chosen[sets[i]], chosen[sets[j]])
  }

  prove every i in 1..sets.size {
    if sets[i - 1] == sets[i] - 1 and runs_on[sets[i]] {
      night_puzzle.change_key(job.puzzles[0], picks[sets[i] - 1], picks[sets[i]])
    }
  } by {
    played_sets_change_key(job, sets, chosen, sets[i])
  }
}

proof fn the_night_is_music_and_pauses(job: Job, whole: Puzzle, chosen: [List<Song>], count: Int) {
  require job.is_sound(), job.booking.plays(job.booking.sets(), chosen)
  require whole.durations == job.puzzles[0].durations, 0 <= count <= job.puzzles.size
  decreases count

  claim whole.length(joined(range_list(0, count), positions(job.booking, chosen)))
      + pauses(job.booking, count)
    == night.time_before(job.booking.plan, chosen, count)

  if count > 0 {
    spec last = count - 1
    the_night_is_music_and_pauses(job, whole, chosen, last)
    the_sets_can_be_joined(job)
    prove job.booking.sets()[last] == last
    a_set_that_is_played_solves_its_puzzle(job, job.booking.sets(), chosen, last)
  }
}

proof fn a_needed_set_stays_needed(booking: Booking, sets: [Int], fewer: [Int], needed: Int) {
  require every set in fewer { sets.has(set) }
  require booking.can_play(sets.filter(other => other != needed))

  claim booking.can_play(fewer.filter(other => other != needed))

  spec before = sets.filter(other => other != needed)
  spec after = fewer.filter(other => other != needed)
  prove every chosen: List<List<Song>> {
    if booking.plays(before, chosen) { booking.plays(after, chosen) }
  }
}

proof fn breaks_only_help_sets_that_run_on(booking: Booking, apart: Booking, sets: [Int]) {
  require booking.has_sets(sets),
    apart.songs == booking.songs,
    apart.plan.sets.size == booking.plan.sets.size
  require every i in 0..booking.plan.sets.size {
    identical(apart.plan.sets[i].plan, booking.plan.sets[i].plan)
  }

  require every set in sets {
    if sets.has(set - 1) { booking.plan.sets[set - 1].break_after != 0 }
  }

  claim if apart.can_play(sets) { booking.can_play(sets) }
}

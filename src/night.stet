// The rules of a night. Only songs that keep them can become a Night, whatever the search does.
import ./catalog { Song }
import ./night_plan { NightPlan }
import ./setlist { Setlist, Timing }

// `chosen` has the songs of each set.
pub spec fn keeps_the_rules(plan: NightPlan, chosen: [List<Song>]) -> Bool {
  chosen.size == plan.sets.size
    and (every i in 0..chosen.size { setlist.keeps_the_rules(plan.sets[i].plan, chosen[i]) })
    and (every i in 0..chosen.size {
      every j in 0..i { share_no_song(chosen[i], chosen[j]) }
    })
    and (every i in 1..chosen.size {
      if plan.sets[i - 1].break_after == 0 { change_key(chosen[i - 1], chosen[i]) }
    })
    and plan.allows_length(time_before(plan, chosen, chosen.size))
}

pub spec fn share_no_song(songs: [Song], others: [Song]) -> Bool {
  every song in songs {
    every other in others { song.identity() != other.identity() }
  }
}

// The next songs begin in another key than these end in.
pub spec fn change_key(songs: [Song], next: [Song]) -> Bool {
  (some(last), some(first)) = (songs.last(), next.first()) else return true
  last.key != first.key
}

// The time that's taken by the first `count` sets, and the break after each.
pub spec fn time_before(plan: NightPlan, chosen: [List<Song>], count: Int) -> Int {
  decreases count

  (some(set), some(songs)) = (plan.sets.get(count - 1), chosen.get(count - 1)) else return 0
  time_before(plan, chosen, count - 1) + setlist.running_time(songs, set.plan.gap) + set.break_after
}

// The time from the first note to the last.
pub fn length(plan: NightPlan, chosen: [List<Song>]) -> Int {
  require chosen.size == plan.sets.size
  claim result == time_before(plan, chosen, chosen.size)

  var total = 0
  for i, set in plan.sets {
    total += setlist.length(chosen[i], set.plan.gap) + set.break_after
  }

  total
}

pub type Night { pub readonly plan: NightPlan, pub readonly chosen: List<List<Song>> }
  claim keeps_the_rules(@plan, @chosen)

// Returns none if the songs break a rule.
pub fn Night.checked(plan: NightPlan, chosen: [List<Song>]) -> Night? {
  claim (result is not none) == keeps_the_rules(plan, chosen)
  claim if result is some(night) { night.chosen == chosen and identical(night.plan, plan) }

  if chosen.size != plan.sets.size { return none }
  for i, set in plan.sets {
    if Setlist.checked(set.plan, chosen[i]) is none { return none }
    if plan.runs_on(i) and meet_in_one_key(chosen[i - 1], chosen[i]) { return none }
    for j in 0..i {
      if share_a_song(chosen[i], chosen[j]) { return none }
    }
  }

  total = length(plan, chosen)
  if plan.window is some(window) and not window.shortest <= total <= window.longest { return none }
  Night { plan, chosen }
}

pub fn share_a_song(songs: [Song], others: [Song]) -> Bool {
  claim result == not share_no_song(songs, others)

  identities = Set.of(others.map(song => song.identity()))
  songs.any(song => identities.has(song.identity()))
}

pub fn meet_in_one_key(songs: [Song], next: [Song]) -> Bool {
  claim result == not change_key(songs, next)

  songs.last() is some(last) and next.first() is some(first) and last.key == first.key
}

pub fn Night.setlist(self, set: Int) -> Setlist {
  require 0 <= set < @chosen.size
  claim result.songs == @chosen[set] and identical(result.plan, @plan.sets[set].plan)

  Setlist.checked(@plan.sets[set].plan, @chosen[set]) else panic("each set keeps the rules")
}

// When each set starts and ends, in seconds from the first note of the night.
pub fn Night.timings(self) -> List<Timing> {
  claim result.size == @chosen.size and result[0].start == 0
  claim every i in 0..result.size {
    result[i].end == result[i].start + setlist.running_time(@chosen[i], @plan.sets[i].plan.gap)
  }

  claim every i in 1..result.size {
    result[i].start == result[i - 1].end + @plan.sets[i - 1].break_after
  }

  // The band is told to go straight on exactly where there's no time between two sets.
  claim every i in 0..result.size {
    @plan.runs_on(i) == (i > 0 and result[i].start == result[i - 1].end)
  }

  // It never goes from one set to the next in the same key without stopping.
  claim every i in 1..result.size {
    if result[i].start == result[i - 1].end {
      @chosen[i - 1][@chosen[i - 1].size - 1].key != @chosen[i][0].key
    }
  }

  // The last note of the night is neither late nor early.
  claim @plan.allows_length(result[result.size - 1].end)

  var timings = List<Timing>(), start = 0
  for i, set in @plan.sets {
    invariant start == time_before(@plan, @chosen, i) and timings.size == i
    invariant if i > 0 { timings[i - 1].end + @plan.sets[i - 1].break_after == start }

    end = start + setlist.length(@chosen[i], set.plan.gap)
    timings.push(Timing { start, end })
    start = end + set.break_after
  }

  timings
}

// The rules of a setlist. Only songs that keep them can become a Setlist, whatever the search does.
import ./catalog { Song }
import ./plan { Plan }
import ./times { Seconds }

spec fn fills_every_slot(plan: Plan, songs: [Song]) -> Bool {
  songs.size == plan.slots.size
    and every i in 0..songs.size { plan.slots[i].condition.accepts(songs[i]) }
}

spec fn repeats_no_song(songs: [Song]) -> Bool {
  every i in 0..songs.size {
    every j in 0..i { songs[i].identity() != songs[j].identity() }
  }
}

spec fn always_changes_key(songs: [Song]) -> Bool {
  every i in 1..songs.size { songs[i - 1].key != songs[i].key }
}

// The time from the first note to the last.
pub spec fn running_time(songs: [Song], gap: Int) -> Int {
  songs.sum(song => song.duration) + gap * (songs.size - 1)
}

pub spec fn keeps_the_rules(plan: Plan, songs: [Song]) -> Bool {
  fills_every_slot(plan, songs)
    and repeats_no_song(songs)
    and always_changes_key(songs)
    and plan.window.shortest <= running_time(songs, plan.gap) <= plan.window.longest
}

// The claims use `running_time`, which is written apart from this so that it can catch a slip here.
pub fn length(songs: [Song], gap: Seconds) -> Int {
  claim result == running_time(songs, gap)

  songs.sum(song => Int(song.duration)) + gap * (songs.size - 1)
}

pub type Setlist { pub readonly plan: Plan, pub readonly songs: List<Song> }
  claim keeps_the_rules(@plan, @songs)

// Returns none if the songs break a rule.
pub fn Setlist.checked(plan: Plan, songs: [Song]) -> Setlist? {
  claim (result is not none) == keeps_the_rules(plan, songs)
  claim if result is some(setlist) { setlist.songs == songs and identical(setlist.plan, plan) }

  if songs.size != plan.slots.size { return none }
  for i, song in songs {
    if not plan.slots[i].condition.accepts(song) { return none }
    if i > 0 and songs[i - 1].key == song.key { return none }
    for j in 0..i {
      if songs[j].identity() == song.identity() { return none }
    }
  }

  total = length(songs, plan.gap)
  if not plan.window.shortest <= total <= plan.window.longest { return none }
  Setlist { plan, songs }
}

// When a song starts and ends, in seconds from the first note of the set.
pub data Timing { start: Int, end: Int }

pub fn Setlist.timings(self) -> List<Timing> {
  claim result.size == @songs.size and result[0].start == 0
  claim every i in 0..result.size { result[i].end == result[i].start + @songs[i].duration }
  claim every i in 1..result.size { result[i].start == result[i - 1].end + @plan.gap }

  // The band is neither on stage past its time nor off it early.
  claim @plan.window.shortest <= result[result.size - 1].end <= @plan.window.longest

  var timings = List<Timing>(), start = 0
  for i, song in @songs {
    invariant start == @songs[..i].sum(played => played.duration) + @plan.gap * i
    invariant timings.size == i and if i > 0 { timings[i - 1].end + @plan.gap == start }

    end = start + song.duration
    timings.push(Timing { start, end })
    start = end + @plan.gap
  }

  timings
}

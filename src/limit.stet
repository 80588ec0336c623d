// A limit on something that's added up over a run of slots, such as the length of one set of a
// night. The night's search puts its rules, and the choices that it tries, in this one form.
import ./puzzle { Puzzle }
import ./times { Seconds }

type StepSize = Int where it > 0

// What a song counts for.
pub type Measure =
  | seconds                                 // its length
  | steps(size: StepSize, offset: Seconds)  // its length and the offset, in whole steps
  | longer_than(Int)                        // 1 if it's longer than this
  | key(Int)                                // 1 if it's in this key
  | song(Int)                               // 1 if it's this song

pub fn Measure.of(self, song: Int, key: Int, duration: Seconds) -> Int {
  match self {
    :seconds => duration
    :steps(size, offset) => (duration + offset) / size
    :longer_than(length) => Int(duration > length)
    :key(wanted) => Int(key == wanted)
    :song(wanted) => Int(song == wanted)
  }
}

// The sum of a measure over the songs in the slots `from..to`.
pub data Tally { from: Int, to: Int, measure: Measure }

pub fn Tally.covers(self, slot: Int) -> Bool { @from <= slot < @to }

// Multiplying by the sign turns a lower limit into an upper one.
pub table Side | sign: Int {
  at_most      | 1
  at_least     | -1
}

pub data Limit { tally: Tally, side: Side, bound: Int }

// Picks keep a limit if their weights add up to no more than its room.
pub fn Limit.room(self) -> Int { @side.sign * @bound }

pub fn Limit.weight(self, puzzle: Puzzle, slot: Int, song: Int) -> Int {
  claim result == @weighs(puzzle, slot, song)

  if not @tally.covers(slot) { return 0 }
  @side.sign * @tally.measure.of(song, puzzle.keys[song], puzzle.durations[song])
}

// How far picks are past the limit. It's 0 or less if they keep it.
pub fn Limit.excess(self, puzzle: Puzzle, picks: [Int]) -> Int {
  var total = 0
  for slot, song in picks { total += @weight(puzzle, slot, song) }
  total - @room()
}

// The music in the slots `from..to` lasts from `least` to `most` seconds.
pub fn window(from: Int, to: Int, least: Int, most: Int) -> List<Limit> {
  tally = Tally { from, to, measure: :seconds }
  [Limit { tally, side: :at_least, bound: least }, Limit { tally, side: :at_most, bound: most }]
}

// What the search is asked for, in the words that its claims use.
pub spec fn rules_out(puzzle: Puzzle, limits: [Limit]) -> Bool {
  every picks: List<Int> {
    if puzzle.allows(picks) {
      any limit in limits { not limit.is_kept_by(puzzle, picks) }
    }
  }
}

pub spec fn Limit.is_kept_by(self, puzzle: Puzzle, picks: [Int]) -> Bool {
  value = @tally.value(puzzle, picks, picks.size)
  match @side {
    :at_most => value <= @bound
    :at_least => value >= @bound
  }
}

// The tally of the first `count` picks.
pub spec fn Tally.value(self, puzzle: Puzzle, picks: [Int], count: Int) -> Int {
  decreases count

  song = picks.get(count - 1) else return 0
  @value(puzzle, picks, count - 1) + @amount(puzzle, count - 1, song)
}

pub spec fn Tally.amount(self, puzzle: Puzzle, slot: Int, song: Int) -> Int {
  if not @from <= slot < @to { return 0 }
  match @measure {
    :seconds => puzzle.duration_of(song)
    :steps(size, offset) => (puzzle.duration_of(song) + offset) / size
    :longer_than(length) => if puzzle.duration_of(song) > length { 1 } else { 0 }
    :key(wanted) => if puzzle.key_of(song) == wanted { 1 } else { 0 }
    :song(wanted) => if song == wanted { 1 } else { 0 }
  }
}

pub spec fn Limit.weighs(self, puzzle: Puzzle, slot: Int, song: Int) -> Int {
  @side.sign * @tally.amount(puzzle, slot, song)
}

// A tally of seconds is the length of the songs in its slots.
pub proof fn seconds_add_up(tally: Tally, puzzle: Puzzle, picks: [Int], count: Int) {
  require tally.measure is :seconds, 0 <= tally.from <= tally.to, 0 <= count <= picks.size
  decreases count

  claim tally.value(puzzle, picks, count)
    == puzzle.length(picks[min(tally.from, count)..min(tally.to, count)])

  if count > 0 { seconds_add_up(tally, puzzle, picks, count - 1) }
}

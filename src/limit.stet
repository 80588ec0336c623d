// A limit on something that's added up over a run of slots, such as the length of one set of a
// night. The night's search puts its rules, and the choices that it tries, in this one form.
import ./puzzle { Puzzle }
import ./times { Seconds }

type Step = Int where it > 0

// What a song counts for.
pub type Measure =
  | seconds                             // its length
  | steps(size: Step, offset: Seconds)  // its length and the offset, in whole steps
  | longer_than(Int)                    // 1 if it's longer than this
  | key(Int)                            // 1 if it's in this key
  | song(Int)                           // 1 if it's this song

pub fn Measure.of(self, song: Int, key: Int, duration: Seconds) -> Int {
  match self {
    :seconds => duration
    :steps(size, offset) => (duration + offset) / size
    :longer_than(length) => Int(duration > length)
    :key(wanted) => Int(key == wanted)
    :song(wanted) => Int(song == wanted)
  }
}

// The sum of a measure over the songs in the slots `from..to`.
pub data Tally { from: Int, to: Int, measure: Measure }

pub fn Tally.covers(self, slot: Int) -> Bool { @from <= slot < @to }

// Multiplying by the sign turns a lower limit into an upper one.
pub table Side | sign: Int {
  at_most      | 1
  at_least     | -1
}

pub data Limit { tally: Tally, side: Side, bound: Int }

// Picks keep a limit if their weights add up to no more than its room.
pub fn Limit.room(self) -> Int { @side.sign * @bound }

pub fn Limit.weight(self, puzzle: Puzzle, slot: Int, song: Int) -> Int {
  if not @tally.covers(slot) { return 0 }
  @side.sign * @tally.measure.of(song, puzzle.keys[song], puzzle.durations[song])
}

// How far picks are past the limit. It's 0 or less if they keep it.
pub fn Limit.excess(self, puzzle: Puzzle, picks: [Int]) -> Int {
  var total = 0
  for slot, song in picks { total += @weight(puzzle, slot, song) }
  total - @room()
}

// The music in the slots `from..to` lasts from `least` to `most` seconds.
pub fn window(from: Int, to: Int, least: Int, most: Int) -> List<Limit> {
  tally = Tally { from, to, measure: :seconds }
  [Limit { tally, side: :at_least, bound: least }, Limit { tally, side: :at_most, bound: most }]
}

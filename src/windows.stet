// A night's windows, as its search is given them. They're for the music alone, without the gaps and
// the breaks.
import ./limit { Limit, Side, Tally, seconds_add_up }
import ./puzzle { Puzzle }

// A set, whose music is in the slots `from..to` and lasts from `least` to `most` seconds.
pub data Span { from: Int, to: Int, least: Int, most: Int }

pub fn Span.size(self) -> Int { @to - @from }

// The end of the window that a limit on the whole night pushes this set towards.
pub fn Span.end(self, side: Side) -> Int {
  if side is :at_most { @least } else { @most }
}

// How many seconds the whole night may last. Either end may be left open.
pub data Length { least: Int? = none, most: Int? = none }

pub fn Length.less(self, seconds: Int) -> Length {
  Length { least: @least.map(least => least - seconds), most: @most.map(most => most - seconds) }
}

// The sets are in playing order, and each begins at the slot where the one before it ends.
pub data Windows { sets: List<Span>, night: Length = Length {} }
  where every i in 0..sets.size {
    sets[i].from == if i == 0 { 0 } else { sets[i - 1].to }
  }

pub fn Windows.slot_count(self) -> Int { @sets.last()?.to else 0 }

// Every window as limits, for the parts of the search that treat them all alike.
pub fn Windows.limits(self) -> List<Limit> {
  claim every puzzle: Puzzle {
    every picks: List<Int> {
      if @are_kept_by(puzzle, picks) {
        every limit in result { limit.is_kept_by(puzzle, picks) }
      }
    }
  } by {
    prove every limit in result { limit.is_kept_by(puzzle, picks) } by {
      seconds_add_up(limit.tally, puzzle, picks, picks.size)
    }
  }

  @sets.flat_map(set => limit.window(set.from, set.to, set.least, set.most)) + @night_limits()
}

// The limits on the length of the whole night. If it has only one set, that set's are among them.
pub fn Windows.on_whole_night(self) -> List<Limit> {
  if @sets.size == 1 { @limits() } else { @night_limits() }
}

fn Windows.night_limits(self) -> List<Limit> {
  tally = Tally { from: 0, to: @slot_count(), measure: :seconds }
  var limits = List<Limit>()
  if @night.least is some(bound) { limits.push(Limit { tally, side: :at_least, bound }) }
  if @night.most is some(bound) { limits.push(Limit { tally, side: :at_most, bound }) }
  limits
}

// What the search is asked for, in the words that its claims use.
pub spec fn Windows.rule_out(self, puzzle: Puzzle) -> Bool {
  every picks: List<Int> {
    if puzzle.allows(picks) { not @are_kept_by(puzzle, picks) }
  }
}

pub spec fn Windows.are_kept_by(self, puzzle: Puzzle, picks: [Int]) -> Bool {
  picks.size == (@sets.last()?.to else 0)
    and (every set in @sets { set.is_kept_by(puzzle, picks) })
    and @night.allows(puzzle.length(picks))
}

pub spec fn Span.is_kept_by(self, puzzle: Puzzle, picks: [Int]) -> Bool {
  0 <= @from <= @to <= picks.size and @least <= puzzle.length(picks[@from..@to]) <= @most
}

pub spec fn Span.tally(self) -> Tally { Tally { from: @from, to: @to, measure: :seconds } }

pub spec fn Length.allows(self, time: Int) -> Bool {
  (if @least is some(least) { least <= time } else { true })
    and if @most is some(most) { time <= most } else { true }
}

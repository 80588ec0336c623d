// The sets of a night's puzzle, as its limits give them, and how much play their windows have. A
// night's window that's near the sum of its sets' ends holds each set to within seconds of its own.
part proofs/layout

import ./limit { Limit, Side, Tally }
import ./puzzle { Puzzle }

// The music in the slots `from..to` lasts from `least` to `most` seconds.
pub data Span { from: Int, to: Int, least: Int, most: Int }

pub fn Span.size(self) -> Int { @to - @from }

// The end of the window that a limit on the whole night pushes this set towards.
pub fn Span.end(self, side: Side) -> Int {
  if side is :at_most { @least } else { @most }
}

pub data Layout {
  sets: List<Span>,  // those with fewest slots come first
  night: Limit?,     // the end of the night's window that leaves the sets least play
}

// With less play than this for each set, it matters just which totals the songs can add up to.
const tight_play = 60

// Returns none unless every slot is in a set that has a window, and some windows have little play.
pub fn Layout.if_tight(puzzle: Puzzle, limits: [Limit]) -> Layout? {
  slots = puzzle.candidates.size
  ends = limits.flat_map(limit => [limit.tally.from, limit.tally.to])
  cuts = Set.of(ends + [0, slots]).keys().sorted()
  var sets = List<Span>()
  for i in 1..cuts.size {
    (from, to) = (cuts[i - 1], cuts[i])
    least = try strictest(limits, from, to, :at_least)
    most = try strictest(limits, from, to, :at_most)
    sets.push(Span { from, to, least: least.bound, most: most.bound })
  }

  sets.sort_by(set => set.size())
  layouts = Side.all.map(side => Layout { sets, night: strictest(limits, 0, slots, side) })
  layout = try layouts.min_by(layout => layout.play())
  is_tight =
    layout.play() < tight_play * sets.size or sets.any(set => set.most - set.least < tight_play)
  if is_tight { layout } else { none }
}

fn strictest(limits: [Limit], from: Int, to: Int, side: Side) -> Limit? {
  tally = Tally { from, to, measure: :seconds }
  limits.filter(limit => limit.tally == tally and limit.side == side).min_by(limit => limit.room())
}

// Each of this many slots is in one set, and the night's limit is on the length of them all.
pub fn Layout.divides(self, slots: Int) -> Bool {
  claim if result { @is_division_of(slots) }

  @sets.all(set => 0 <= set.from <= set.to <= slots)
    and List
      .filled_by(slots, slot => slot)
      .all(slot => @sets.count(set => set.from <= slot < set.to) == 1)
    and (@night is none or @night?.tally == Tally { from: 0, to: slots, measure: :seconds })
}

// The limits that it was made from.
pub fn Layout.limits(self) -> List<Limit> {
  claim every set in @sets {
    result.has(Limit { tally: set.tally(), side: :at_least, bound: set.least })
      and result.has(Limit { tally: set.tally(), side: :at_most, bound: set.most })
  }

  claim if @night is some(night) { result.has(night) }

  windows = @sets.flat_map(set => limit.window(set.from, set.to, set.least, set.most))
  if @night is some(night) { windows + [night] } else { windows }
}

pub fn Layout.side(self) -> Side { @night?.side else :at_most }

// How many seconds the sets may, between them, be from their ends.
pub fn Layout.play(self) -> Int {
  claim every lengths: List<Int> {
    if @allows(lengths) { @distances(0, lengths) <= result }
  } by {
    distances_add_up(self, 0, lengths)
  }

  widths = @sets.sum(set => set.most - set.least)
  night = @night else return widths
  min(widths, night.room() - night.side.sign * @sets.sum(set => set.end(night.side)))
}

// Each set's window, less the part that's farther from its end than there's play for.
pub fn Layout.narrowed_windows(self) -> List<Limit> {
  play = @play()
  @sets.flat_map(set => match @side() {
    :at_most => limit.window(set.from, set.to, set.least, min(set.most, set.least + play))
    :at_least => limit.window(set.from, set.to, max(set.least, set.most - play), set.most)
  })
}

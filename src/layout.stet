// A tight night is one whose windows leave its sets little play. A night's window that's near the
// sum of its sets' ends holds each set to within seconds of its own. Its layout says which end.
part proofs/layout

import ./limit { Limit, Side, Tally }
import ./puzzle { Puzzle }
import ./windows { Span, Windows }

pub data Layout {
  sets: List<Span>,  // those with fewest slots come first
  night: Limit?,     // the end of the night's window that leaves the sets least play
}

// With less play than this for each set, it matters just which totals the songs can add up to.
const tight_play = 60

// Returns none unless some windows have little play.
pub fn Layout.if_tight(windows: Windows) -> Layout? {
  sets: List<Span> = if windows.sets is [only] {
    // A night's only set is held by the night's window as much as by its own.
    least = max(only.least, windows.night.least else only.least)
    most = min(only.most, windows.night.most else only.most)
    [Span { ..only, least, most }]
  } else {
    windows.sets.sorted_by(set => set.size())
  }

  ends = windows.on_whole_night()
  layouts = Side.all.map(side => Layout { sets, night: strictest(ends, side) })
  layout = try layouts.min_by(layout => layout.play())
  is_tight =
    layout.play() < tight_play * sets.size or sets.any(set => set.most - set.least < tight_play)
  if is_tight { layout } else { none }
}

fn strictest(limits: [Limit], side: Side) -> Limit? {
  limits.filter(limit => limit.side == side).min_by(limit => limit.room())
}

// Each of this many slots is in one set, and the night's limit is on the length of them all.
pub fn Layout.divides(self, slots: Int) -> Bool {
  claim if result { @is_division_of(slots) }

  @sets.all(set => 0 <= set.from <= set.to <= slots)
    and List
      .filled_by(slots, slot => slot)
      .all(slot => @sets.count(set => set.from <= slot < set.to) == 1)
    and (@night is none or @night?.tally == Tally { from: 0, to: slots, measure: :seconds })
}

// The limits that it was made from.
pub fn Layout.limits(self) -> List<Limit> {
  claim every set in @sets {
    result.has(Limit { tally: set.tally(), side: :at_least, bound: set.least })
      and result.has(Limit { tally: set.tally(), side: :at_most, bound: set.most })
  }

  claim if @night is some(night) { result.has(night) }

  windows = @sets.flat_map(set => limit.window(set.from, set.to, set.least, set.most))
  if @night is some(night) { windows + [night] } else { windows }
}

pub fn Layout.side(self) -> Side { @night?.side else :at_most }

// How many seconds the sets may, between them, be from their ends.
pub fn Layout.play(self) -> Int {
  claim every lengths: List<Int> {
    if @allows(lengths) { @distances(0, lengths) <= result }
  } by {
    distances_add_up(self, 0, lengths)
  }

  widths = @sets.sum(set => set.most - set.least)
  night = @night else return widths
  min(widths, night.room() - night.side.sign * @sets.sum(set => set.end(night.side)))
}

// Each set's window, less the part that's farther from its end than there's play for.
pub fn Layout.narrowed_windows(self) -> List<Limit> {
  play = @play()
  @sets.flat_map(set => match @side() {
    :at_most => limit.window(set.from, set.to, set.least, min(set.most, set.least + play))
    :at_least => limit.window(set.from, set.to, max(set.least, set.most - play), set.most)
  })
}

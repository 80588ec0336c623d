// What it is to keep a layout's windows, and why the sets then need no more than its play.
part of layout

pub spec fn Layout.is_division_of(self, slots: Int) -> Bool {
  (every set in @sets { 0 <= set.from <= set.to <= slots })
    and (every slot in 0..slots { @sets.count(set => set.from <= slot < set.to) == 1 })
    and if @night is some(night) {
      night.tally.from == 0 and night.tally.to == slots and night.tally.measure is :seconds
    } else {
      true
    }
}

pub spec fn Layout.is_kept_by(self, puzzle: Puzzle, picks: [Int]) -> Bool {
  (every set in @sets {
    set.least <= set.tally().value(puzzle, picks, picks.size) <= set.most
  }) and if @night is some(night) { night.is_kept_by(puzzle, picks) } else { true }
}

// Sets of these lengths keep their own windows and the night's.
pub spec fn Layout.allows(self, lengths: [Int]) -> Bool {
  lengths.size == @sets.size
    and (every set, span in @sets { span.least <= lengths[set] <= span.most })
    and if @night is some(night) {
      if night.side is :at_most {
        lengths.sum() <= night.bound
      } else {
        lengths.sum() >= night.bound
      }
    } else {
      true
    }
}

// How far a set of this length is from its end.
pub spec fn Layout.distance(self, set: Int, length: Int) -> Int {
  span = @sets.get(set) else return 0
  if @night?.side == :at_least { span.most - length } else { length - span.least }
}

// The same for all the sets from this one on.
pub spec fn Layout.distances(self, first: Int, lengths: [Int]) -> Int {
  decreases lengths.size - first

  length = lengths.get(first) else return 0
  @distance(first, length) + @distances(first + 1, lengths)
}

proof fn distances_add_up(layout: Layout, first: Int, lengths: [Int]) {
  require layout.allows(lengths), 0 <= first <= lengths.size
  decreases lengths.size - first

  claim 0
    <= layout.distances(first, lengths)
    <= layout.sets[first..].sum(set => set.most - set.least)
  claim layout.distances(first, lengths)
    == if layout.night?.side == :at_least {
      layout.sets[first..].sum(set => set.most) - lengths[first..].sum()
    } else {
      lengths[first..].sum() - layout.sets[first..].sum(set => set.least)
    }

  if first < lengths.size { distances_add_up(layout, first + 1, lengths) }
}

// Finds picks that keep a puzzle's rules and a night's windows, or shows that there are none. The
// windows stand in for the puzzle's own, which should be wide open.
//
// It tries a repair, and then the search in branching.stet. A tight night also gets the search in
// tight_search.stet.
import random { Rng }
import ./assignment
import ./branching { Search }
import ./layout { Layout }
import ./puzzle { Puzzle }
import ./repair { Aim }
import ./tight_search { TightSearch }
import ./windows { Windows }

const first_moves_per_slot = 1000
const later_moves_per_slot = 100
const first_branches = 100

// The random numbers decide which solution is found, and never whether one is.
pub fn solve(puzzle: Puzzle, windows: Windows, edit rng: Rng) -> List<Int>? {
  claim if result is none { windows.rule_out(puzzle) }

  start = try assignment.at_random(puzzle.candidates, puzzle.keys.size, edit rng)
  layout = Layout.if_tight(windows)
  aim = aim_for(windows, layout)

  // A random filling is far from right, so its repair starts hotter than the later ones.
  first_aim = Aim { ..aim, temperature: repair.usual_temperature }
  moves = first_moves_per_slot * start.size
  found = branching.repaired(puzzle, windows.limits(), start, moves, first_aim, edit rng)
  if found is not none { return found }

  branch_and_bound(
    Search.new(puzzle, windows, aim, later_moves_per_slot * start.size),
    layout,
    edit rng,
  )
}

fn aim_for(windows: Windows, layout: Layout?) -> Aim {
  if layout is some(tight) { tight_search.aim(windows, tight) } else { branching.aim(windows) }
}

// A bad early split can hold a search up, so it starts again with twice as many branches to spend.
fn branch_and_bound(take search: Search, layout: Layout?, edit rng: Rng) -> List<Int>? {
  claim if result is none { (old search).is_hopeless() }

  var tight = layout.map(own => TightSearch.new(search, own))
  var branches = first_branches
  loop {
    outcome = if edit tight is some(rival) {
      rival.take_turns(edit search, branches, edit rng)
    } else {
      search.run(branches, edit rng)
    }

    match outcome {
      :solved(picks) => return picks
      :impossible(_) => return none
      :unsettled => branches *= 2
    }
  }
}

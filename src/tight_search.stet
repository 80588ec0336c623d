// What's added to the search in branching.stet when a night is tight: a repair that aims at each
// set's exact end, and a second search whose branches are guided by the layout.
import random { Rng }
import ./branching { Finding, Guide, Outcome, Search }
import ./dealing { Placing }
import ./layout { Layout }
import ./limit { Limit }
import ./puzzle { Puzzle }
import ./relaxation { Share }
import ./repair { Aim }
import ./scarcity
import ./splitting { Splitter }
import ./tightness
import ./windows { Windows }

// When sets have to be met to the second, missing one narrowly is little better than missing it
// widely, and one that's met shouldn't be given up lightly. So any miss costs this many seconds
// more.
const miss_penalty = 40

// A set that misses has to keep changing songs until it happens on the right total.
const temperature = 4.0

// With this many seconds of play, the plain splits usually settle even a tight layout at once.
const least_plain_play = 30

const budget_per_branch = 100_000

pub fn aim(windows: Windows, layout: Layout) -> Aim {
  limits = layout.narrowed_windows() + windows.on_whole_night()
  Aim { limits, temperature, limit_penalty: miss_penalty }
}

pub type TightSearch { pub readonly guided: Search, layout: Layout, odd_lists: List<List<Int>> }

// It starts as a copy of the plain search, and then learns by itself.
pub fn TightSearch.new(plain: Search, layout: Layout) -> TightSearch {
  TightSearch { guided: plain, layout, odd_lists: scarcity.lists_to_deal(plain.puzzle) }
}

// The guided search is usually far quicker, but not always, so each gets this many branches.
pub fn TightSearch.take_turns(
  edit self,
  edit plain: Search,
  branches: Int,
  edit rng: Rng,
) -> Outcome {
  proved require @guided.asks_the_same_as(plain)
  claim plain.asks_the_same_as(old plain) and @guided.asks_the_same_as(plain)
  claim if result is :impossible(_) { plain.is_hopeless() }

  is_guided_first = @layout.play() < least_plain_play
  for is_guided in [is_guided_first, not is_guided_first] {
    outcome = if is_guided { @run(branches, edit rng) } else { plain.run(branches, edit rng) }
    if outcome is not :unsettled { return outcome }
  }

  :unsettled
}

fn TightSearch.run(edit self, branches: Int, edit rng: Rng) -> Outcome {
  budget = budget_per_branch * branches
  var guide = LayoutGuide {
    layout: copy @layout,
    lists: @odd_lists.map(songs => OddSongs { songs, budget }),
  }

  @guided.run_with(edit guide, branches, edit rng)
}

type LayoutGuide { layout: Layout, lists: List<OddSongs> }

// A list to deal out, and what's left of its budget for this run.
type OddSongs { songs: List<Int>, budget: Int }

LayoutGuide is Guide {
  fn examine(
    edit self,
    puzzle: Puzzle,
    limits: [Limit],
    shares: [Share],
    splitter: Splitter,
  ) -> Finding? {
    // The longest list that's settled says most about where the songs go.
    var placings = List<Placing>()
    for edit odd in @lists {
      // allow(slow-guard): checking the layout takes far less time than dealing the songs out
      match scarcity.deal(puzzle, limits, @layout, odd.songs, edit odd.budget) {
        :dealt(found) => placings = found
        :impossible(conflict) => return :impossible(conflict)
        :unsettled => break
      }
    }

    var splits = tightness.splits(puzzle, @layout, shares, placings)

    // Rounding errors could otherwise have a split made again and again.
    splits.retain(split => not limits.any(limit => limit.tally == split.tally))
    split = try splits.min_by(split => -splitter.blame_for(split.tally))
    :split(split.tally, 0, split.is_zero_first)
  }
}

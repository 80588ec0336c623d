import random
import ./limit
import ./windows { Span }

// Two sets of two songs, each of which has to run 6:10, and a night that can spare `play` seconds.
fn two_sets(play: Int) -> Layout {
  sets = [0, 2].map(from => Span { from, to: from + 2, least: 370, most: 400 })
  Layout { sets, night: limit.window(0, 4, 0, 740 + play)[1] }
}

// Besides the odd songs, there are two of 3:00.
fn with_odd(lengths: [Seconds]) -> List<Offer> {
  plain = Offer { length: 180, homes: [0, 1, 2], is_scarce: false }
  lengths.map(length => Offer { ..plain, length, is_scarce: true }) + [plain, plain]
}

fn deal_of(layout: Layout, offers: [Offer]) -> Deal {
  var budget = 1_000_000
  deal(layout, offers, edit budget)
}

fn dealt_as(homes: [Int]) -> Deal {
  :dealt(List.filled_by(homes.size, song => Placing { song, home: homes[song] }))
}

test "sets that need the same odd song can't both have it" {
  expect deal_of(two_sets(0), with_odd([190, 193])) == :impossible
  expect deal_of(two_sets(0), with_odd([190, 193, 177])) == dealt_as([1, 0, 0])
}

test "sets can't be farther from their ends, between them, than the night's play" {
  expect deal_of(two_sets(4), with_odd([192, 193])) == :impossible
  expect deal_of(two_sets(5), with_odd([192, 193])) == dealt_as([1, 0])
}

test "a song that has to be played is given a set" {
  var offers = with_odd([190, 190, 191])
  expect deal_of(two_sets(0), offers) == dealt_as([1, 0, 2])
  offers[2].homes = [0, 1]
  expect deal_of(two_sets(0), offers) == :impossible
}

test "nothing is ruled out when the budget runs out" {
  var budget = 3
  expect deal(two_sets(0), with_odd([190, 193]), edit budget) == :unsettled
}

// Whether these homes, by song, give each set its number of songs and keep the windows.
fn keeps(layout: Layout, offers: [Offer], homes: [Int]) -> Bool {
  var night = 0
  for set, span in layout.sets {
    own = List.filled_by(offers.size, song => song).filter(song => homes[song] == set)
    length = own.sum(song => Int(offers[song].length))
    if own.size != span.to - span.from or not span.least <= length <= span.most { return false }
    night += length
  }

  end = layout.night else return true
  if end.side is :at_most { night <= end.bound } else { night >= end.bound }
}

test "no way to place the songs is ruled out, and the answer is exact if all are scarce" {
  var answers = [0; 2]
  for seed in 0..1000 {
    var rng = random.new(seed)
    (count, size, scarcity) = (rng.between(1, 3), rng.between(1, 2), rng.between(1, 2))
    sets = List.filled_by(count, set => {
      least = size * rng.between(10, 15)
      Span { from: set * size, to: (set + 1) * size, least, most: least + rng.below(10) }
    })

    total = sets.sum(set => rng.between(set.least, set.most))
    layout = Layout { sets, night: limit.window(0, count * size, total, total).get(rng.below(3)) }
    all_homes: List<Int> = List.filled_by(count + 1, home => home)
    offers = List.filled_by(6, _ => Offer {
      length: rng.between(10, 20),
      homes: all_homes.filter(_ => rng.chance(0.9)),
      is_scarce: rng.below(scarcity) == 0,
    })

    var ways: List<List<Int>> = [[]]
    for offer in offers {
      ways = ways.flat_map(way => offer.homes.map(home => way + [home]))
    }

    ways.retain(way => keeps(layout, offers, way))
    match deal_of(layout, offers) {
      :impossible => expect ways.is_empty()
      :dealt(placings) => if placings.size == offers.size {
        expect ways.has(placings.sorted_by(placing => placing.song).map(placing => placing.home))
      }
      :unsettled => panic("the budget was enough")
    }

    answers[Int(ways.is_empty())] += 1
  }

  expect answers.all(count => count > 200)  // Both answers are well tried.
}

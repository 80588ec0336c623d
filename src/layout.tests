import ./open_puzzles

const five_slots = open_puzzles.of([200], [4, 1])

// A set of four slots, and an encore.
fn with_night(least: Int, most: Int) -> Layout? {
  sets = limit.window(0, 4, 900, 1200) + limit.window(4, 5, 180, 300)
  Layout.if_tight(five_slots, sets + limit.window(0, 5, least, most))
}

test "a night's window near either sum of the sets' ends leaves them little play" {
  long = with_night(1490, 1800) else panic("it's tight")
  expect long.sets.map(set => (set.from, set.to)) == [(4, 5), (0, 4)]
  expect long.side() == :at_least and long.play() == 10

  short = with_night(800, 1080) else panic("it's tight")
  expect short.side() == :at_most and short.play() == 0
}

test "a night's window that's far from both sums of the sets' ends isn't tight, however narrow" {
  expect with_night(1300, 1300) is none
}

test "a set's own narrow window is tight, with no window for the night" {
  most = each(959, 960)
  layout = Layout.if_tight(five_slots, limit.window(0, 4, 900, most) + limit.window(4, 5, 0, 300))
  expect layout?.play() == if most == 959 { 359 } else { none }
}

test "there's no layout if some slots have no window of their own" {
  expect Layout.if_tight(five_slots, limit.window(0, 5, 9, 9) + limit.window(0, 4, 9, 9)) is none
}

test "a set's window is narrowed to the night's play" {
  long = with_night(1490, 1800) else panic("it's tight")
  expect long.narrowed_windows() == limit.window(4, 5, 290, 300) + limit.window(0, 4, 1190, 1200)

  short = with_night(800, 1085) else panic("it's tight")
  expect short.narrowed_windows() == limit.window(4, 5, 180, 185) + limit.window(0, 4, 900, 905)
}

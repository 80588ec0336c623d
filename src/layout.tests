import ./windows { Length }

// A set of four slots, and an encore.
fn with_night(least: Int, most: Int) -> Layout? {
  sets: List<Span> = [
    Span { from: 0, to: 4, least: 900, most: 1200 },
    Span { from: 4, to: 5, least: 180, most: 300 },
  ]
  Layout.if_tight(Windows { sets, night: Length { least, most } })
}

test "a night's window near either sum of the sets' ends leaves them little play" {
  long = with_night(1490, 1800) else panic("it's tight")
  expect long.sets.map(set => (set.from, set.to)) == [(4, 5), (0, 4)]
  expect long.side() == :at_least and long.play() == 10

  short = with_night(800, 1080) else panic("it's tight")
  expect short.side() == :at_most and short.play() == 0
}

test "a night's window that's far from both sums of the sets' ends isn't tight, however narrow" {
  expect with_night(1300, 1300) is none
}

test "a set's own narrow window is tight, with no window for the night" {
  most = each(959, 960)
  sets: List<Span> = [
    Span { from: 0, to: 4, least: 900, most },
    Span { from: 4, to: 5, least: 0, most: 300 },
  ]
  layout = Layout.if_tight(Windows { sets })
  expect layout?.play() == if most == 959 { 359 } else { none }
}

test "a night's only set is held by the stricter of each pair of ends" {
  only = Span { from: 0, to: 4, least: 900, most: 1200 }
  layout = Layout.if_tight(Windows { sets: [only], night: Length { least: 1190, most: 1500 } })
  expect layout?.sets == [Span { ..only, least: 1190 }] and layout?.play() == 10
}

test "a set's window is narrowed to the night's play" {
  long = with_night(1490, 1800) else panic("it's tight")
  expect long.narrowed_windows() == limit.window(4, 5, 290, 300) + limit.window(0, 4, 1190, 1200)

  short = with_night(800, 1085) else panic("it's tight")
  expect short.narrowed_windows() == limit.window(4, 5, 180, 185) + limit.window(0, 4, 900, 905)
}

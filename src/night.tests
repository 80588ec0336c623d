const songs_csv = """
  title,key,tempo,duration,energy,singer
  One,C#,150,3:00,high,Ann
  Two,G,100,4:00,low,Ann
  Three,A,100,2:00,low,Ann
  Four,Db,100,4:00,low,Ann
  ONE,E,100,3:00,low,Bo
  """

const sets = """
  gap: 0:30
  [Early]
  window: 5:30 to 7:30
  a: any
  b: tempo > 140
  [Middle]
  window: 1:00 to 4:00
  break: 5:00
  a: any
  [Late]
  window: 1:00 to 3:00
  a: any
  """

// Each song is read by itself, since a catalog can't have both One and ONE.
fn check(picks: [List<Int>], window: Str = "", first_break: Str = "10:00") -> Night? {
  lines = songs_csv.lines()
  songs = lines[1..].map(row => catalog.parse("{lines[0]}\n{row}")[0])
  plan = night_plan.parse("{window}\nbreak: {first_break}\n{sets}") else panic("it has sets")
  Night.checked(plan, picks.map(own => own.map(pick => songs[pick])))
}

test "songs on either side of a break may share a key" {
  expect check([[1, 0], [3], [2]]) is not none
}

test "a set that runs straight on can't begin in the key that the last one ended in" {
  expect check([[1, 0], [3], [2]], first_break: "0:00") is none
  expect check([[1, 0], [3], [2]], first_break: "0:01") is not none
}

test "each set keeps its own rules" {
  expect check([[0, 1], [3], [2]]) is none  // a condition
  expect check([[3, 0], [1], [2]]) is none  // a key
  expect check([[1, 0], [2], [3]]) is none  // a window
  expect check([[1, 0], [3]]) is none and check([[1, 0], [3], [2], []]) is none
}

test "a song can't come back in a later set, however its title is typed" {
  expect check([[2, 0], [3], [each(0, 2, 4)]]) is none
}

test "the night counts its breaks, and may touch its window's ends" {
  expect check([[1, 0], [3], [2]], "window: 28:30 to 28:30") is not none
  expect check([[1, 0], [3], [2]], each("window: 0:00 to 28:29", "window: 28:31 to 60:00")) is none
}

test "each set starts one break after the last one ends" {
  night = check([[1, 0], [3], [2]]) else panic("that's a night")
  expect night.timings().map(t => (t.start, t.end)) == [(0, 450), (1050, 1290), (1590, 1710)]
}

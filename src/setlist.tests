const songs_csv = """
  title,key,tempo,duration,energy,singer
  One,C#,150,3:00,high,Ann
  Two,G,100,4:00,low,Ann
  Three,A,100,2:00,low,Ann
  Four,Db,100,4:00,low,Ann
  """

fn check(picks: [Size], window: Str = "0:00 to 60:00") -> Setlist? {
  songs = catalog.parse(songs_csv)
  gig = plan.parse("window: {window}\ngap: 0:30\na: tempo > 140\nb: any\nc: any")
  Setlist.checked(gig, picks.map(pick => songs[pick]))
}

test "a key may come back after another" { expect check([0, 1, 3]) is not none }

test "every slot needs one song that meets its condition" {
  expect check([1, 0, 2]) is none
  expect check([]) is none and check([0, 1]) is none and check([0, 1, 2, 3]) is none
}

test "a song can't be repeated" { expect check([0, 1, 0]) is none }

test "Db can't follow C#" { expect check([0, 3, 1]) is none }

test "the total counts the gaps between songs, and may touch the window's ends" {
  expect check([0, 1, 2], "10:00 to 10:00") is not none
  expect check([0, 1, 2], each("0:00 to 9:59", "10:01 to 60:00")) is none
}

test "each song starts one gap after the last one ends" {
  setlist = check([0, 1, 2]) else panic("that's a setlist")
  expect setlist.timings().map(t => (t.start, t.end)) == [(0, 180), (210, 450), (480, 600)]
}

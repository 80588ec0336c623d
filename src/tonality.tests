test "reads the twelve tonics" {
  for tonic, name in ["C", "C#", "D", "Eb", "E", "F", "F#", "G", "Ab", "A", "Bb", "B"] {
    expect parse(name) == Tonality { tonic, is_minor: false }
    expect parse("{name}m") == Tonality { tonic, is_minor: true }
  }
}

test "keys that sound alike are the same" {
  (a, b) = each(
    ("C#", "Db"),
    ("F♯m", "G♭ minor"),
    ("Cb", "B"),
    ("B#", "C"),
    ("bb", "A# Major"),
    ("bm", "Bmin"),
  )
  expect parse(a) is not none and parse(a) == parse(b)
}

test "a minor key is neither its parallel nor its relative major" {
  expect parse("Am") != parse(each("A", "C"))
}

test "refuses what isn't clearly a key" {
  expect parse(each("", "H", "é", "#", "C##", "A7", "AM", "BB", "G/A")) is none
}

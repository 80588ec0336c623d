import random
import ./input
import ./model

const three_songs = """
  title,key,tempo,duration,energy,singer,tags
  Fast Car,C#,140,4:00,high,Zoë,Singalong;80s
  Slow Love,Am,70,3:59,low,Bo,ballad
  Lovely,A,139,5:00,medium,,
  """

// The first word of each title that the condition accepts.
fn accepted(text: Str) -> Text {
  condition = parse(text)
  songs = catalog.parse(three_songs).filter(song => condition.accepts(song))
  songs.map(song => Text(song.title.cut(' ').0)).join(" ")
}

fn complaint(text: Str) -> Text {
  _ = parse(text) catch e { return e.message }
  "accepted"
}

expect accepted("any") == "Fast Slow Lovely"

test "numbers, times and energies compare by size" {
  expect accepted("tempo >= 140") == "Fast"
  expect accepted("Tempo > 138.5") == "Fast Lovely"
  expect accepted(`duration < "4:00"`) == "Slow"
  expect accepted(`duration <= "4:00"`) == "Fast Slow"
  expect accepted(`energy >= "Medium"`) == "Fast Lovely"
  expect accepted(`energy in ("low", "high")`) == "Fast Slow"
}

test "keys compare by their sound" {
  expect accepted(`key = "Db"`) == "Fast"
  expect accepted(`key not in ("A minor", "G")`) == "Fast Lovely"
}

test "words compare whatever their case" {
  expect accepted("singer = 'ZOE\u{308}'") == "Fast"
  expect accepted(`singer = ""`) == "Lovely"
  expect accepted(`title contains "love"`) == "Slow Lovely"
  expect accepted(`title contains " love"`) == "Slow"
  expect accepted(`title starts_with "love" or title like "f%r"`) == "Fast Lovely"
}

test "a tag is tested against all of a song's tags" {
  expect accepted(`tag = "singalong" and tag = "80s"`) == "Fast"
  expect accepted(`tag = "sing"`) == ""
  expect accepted(`tag != "80s"`) == "Slow Lovely"
  expect accepted(`tag in ("80s", "ballad")`) == "Fast Slow"
  expect accepted(`not (tag = "ballad" or tempo = 140)`) == "Lovely"
}

test "a value that its field can't have is refused, even where it wouldn't be reached" {
  expect complaint(`true or tempo = "fast"`) == "tempo must be compared with a number"
  expect complaint("duration < 4").starts_with("duration must be compared with a time in quotes")
  expect complaint(each("energy = high", `energy = "hgih"`)).starts_with("energy must be")
  expect complaint(each(`key in ("A", "H")`, "key = null", "key")).starts_with("key must be")
}

test "other mistakes are explained" {
  expect complaint("not ballad").starts_with(`there's no field "ballad". The fields are title, key`)
  expect complaint(`tag.name = "x"`).starts_with("there's no field")
  expect complaint(`key < "C"`) == "key can't be compared by <"
  expect complaint(`tempo contains 1`) == "tempo can't be compared by contains"
  expect complaint("140 <= tempo") == "put the field first, as in tempo >= 140"
  expect complaint("tempo >=") == "expected a name or a value at byte 8"
}

test "however deep a condition is, it's refused or it's tested rightly" {
  for depth in 0..300 {
    text = "(false or true and ".repeat(depth) + `tag != "80s"` + ")".repeat(depth)
    if complaint(text) == "accepted" {
      expect accepted(text) == "Slow Lovely"
    } else {
      expect depth > 10 and complaint(text).contains("deep")
    }
  }
}

test "a condition's parts end only at an `and` that joins the whole" {
  parts: List<Text> = each(
    ["any"],
    ["tempo > 1 and tempo < 9 or key = 'A'"],
    ["(tempo > 1 and tempo < 9)"],
    ["title = 'Zoë and and Bo'", "not tempo = 1", "(key = 'A' and tempo = 2 or true)"],
  )
  expect parse(parts.join(each(" and ", "  AND "))).parts().map(part => part.text) == parts
}

test "finds the names that no song has" {
  condition = parse(
    "singer in ('BO', 'Cy') and not (tag = '80s' or tag = '90s') or title = 'Love' or key = 'G'"
  )
  expect condition.unknown_names(catalog.parse(three_songs))
    == [`singer "cy"`, `tag "90s"`, `title "love"`]
}

// The text is there to be shown if a comparison fails.
fn reading(text: Str, songs: [Song]) -> model.Rule {
  condition = parse(text)
  model.Rule { text, meets: songs.map(song => condition.accepts(song)) }
}

test "every kind of comparison means what the model says" (seed: u32) {
  var rng = random.new(seed)
  drawn = model.draw_songs(12, rng.between(2, 24), edit rng)
  songs = catalog.parse(model.catalog_text(drawn, edit rng))
  for _ in 0..40 {
    rule = model.draw_comparison(drawn, edit rng)
    expect reading(rule.text, songs) == rule
  }
}

test "any mix of and, or, not and parentheses means what the model says" (seed: u32) {
  var rng = random.new(seed)
  drawn = model.draw_songs(12, 4, edit rng)
  songs = catalog.parse(model.catalog_text(drawn, edit rng))
  for depth in [0, 0, 0, 1, 1, 2] {
    rule = model.draw_rule(drawn, depth, edit rng)
    expect reading(rule.text, songs) == rule
  }
}

test "a condition falls into the parts that it was made of" (seed: u32) {
  var rng = random.new(seed)
  drawn = model.draw_songs(12, 4, edit rng)
  songs = catalog.parse(model.catalog_text(drawn, edit rng))
  made_of = model.draw_parts(drawn, 2, edit rng)
  parts = parse(model.joined_by_and(made_of).text).parts()
  expect parts.map(part => model.Rule {
    text: part.text,
    meets: songs.map(song => part.accepts(song)),
  }) == made_of
}

test "a condition whose top is an `or` stays whole" (seed: u32) {
  var rng = random.new(seed)
  drawn = model.draw_songs(12, 4, edit rng)
  sides = List.filled_by(2, _ => model.draw_rule(drawn, 1, edit rng).text)
  text = sides.join(" or ")
  expect parse(text).parts().map(part => part.text) == [text]
}

// Each row is one thing to a reader, as it may be typed, pasted or autocorrected.
const typings: List<List<Text>> = [
  ["'", "’", "‘", "ʼ", "´", "`"],
  ["\"", "“", "”", "„"],
  ["-", "‐", "‑", "‒", "–", "—", "―", "−"],
  ["...", "…"],
  [" ", "  ", "\u{a0}", " \u{202f}", "\t", " \u{200b} "],
  ["e", "E", "e\u{ad}", "\u{200b}e", "e\u{200e}"],
  ["é", "É", "e\u{301}"],
  ["1"],
]

// Rows of `typings`, with no two spaces together.
fn draw_name(edit rng: random.Rng) -> List<Int> {
  var rows: List<Int> = List.filled_by(rng.between(1, 3), _ => rng.below(typings.size))
  rows.dedup()
  rows
}

fn typed(name: [Int], edit rng: random.Rng) -> Text {
  "A{name.map(row => model.pick(typings[row], edit rng)).join("")}z"
}

fn row_named(name: Str, edit rng: random.Rng) -> Text {
  edge = model.pick(["", " ", " \u{200b}"], edit rng)
  cell = "\"{edge}{name.replace("\"", "\"\"")}{edge}\""
  "{cell},A,120,3:00,low,{cell},{cell}\n"
}

fn comparison(field: Str, operator: Str, name: Str) -> Condition {
  value = "'{name.replace("'", "\\'")}'"
  parse("{field} {operator} {if operator.ends_with("in") { "({value})" } else { value }}")
}

test "names are the same exactly when they read the same, in a catalog and a plan" (seed: u32) {
  var rng = random.new(seed)
  first = draw_name(edit rng)
  second = if rng.chance(0.5) { first } else { draw_name(edit rng) }
  one_song =
    "title,key,tempo,duration,energy,singer,tags\n" + row_named(typed(first, edit rng), edit rng)
  name = typed(second, edit rng)

  song = catalog.parse(one_song)[0]
  for field in ["title", "singer", "tag"] {
    for operator in ["=", "in", "contains", "starts_with", "like"] {
      condition = comparison(field, operator, name)
      expect condition.accepts(song) == (first == second)
    }
  }

  two_songs = one_song + row_named(name, edit rng)
  if first == second {
    expect catalog.parse(two_songs) fails input.Mistake { line: some(3), .. }
  } else {
    expect catalog.parse(two_songs).size == 2
  }
}

test "a title is listed twice just when its two marks read the same" {
  marks = typings.flat_map(row => row.map(mark => (row[0], mark)))
  var rng = random.new(0)
  for (plain, mark) in marks {
    for (other_plain, other) in marks {
      text = "title,key,tempo,duration,energy,singer,tags\n"
        + row_named("A{mark}z", edit rng)
        + row_named("A{other}z", edit rng)
      if plain == other_plain {
        expect catalog.parse(text) fails input.Mistake { line: some(3), .. }
      } else {
        expect catalog.parse(text).size == 2
      }
    }
  }
}

const edges: List<Text> = ["", " ", "  ", "\t", "\u{a0}", "\u{3000}", "\u{200b} ", " \u{200b}"]

test "outer spaces count in a piece of a name, and not in a whole one or its warning" (seed: u32) {
  var rng = random.new(seed)
  name = if rng.chance(0.2) { "" } else { typed(draw_name(edit rng), edit rng) }
  padded = model.pick(edges, edit rng) + name + model.pick(edges, edit rng)
  cell = "\"{name.replace("\"", "\"\"")}\""
  songs = catalog.parse(
    "title,key,tempo,duration,energy,singer,tags\n"
      + if name == "" { "A,A,120,3:00,low,,\n" } else { "{cell},A,120,3:00,low,{cell},{cell}\n" }
  )

  // Only a singer can be blank.
  for field in ["title", "singer", "tag"].filter(field => name != "" or field == "singer") {
    for operator in ["=", "in", "!=", "not in"] {
      condition = comparison(field, operator, padded)
      expect condition.accepts(songs[0]) == (operator is "=" | "in")
      expect condition.unknown_names(songs).is_empty()
    }

    for operator in ["contains", "starts_with", "like"] {
      expect comparison(field, operator, padded).accepts(songs[0]) == (padded == name)
    }
  }
}

const some_tags: List<Text> = ["rock", "xmas", "slow", "dance", "slow dance", "r&b/soul", "80's"]

test "a song has just the tags in its cell, and gets no slot that rules one out" (seed: u32) {
  var rng = random.new(seed)
  tags = rng.sample(some_tags, rng.below(5))
  row = "A,A,120,3:00,low,Ann,{model.tags_cell(tags, edit rng)}\n"
  song = catalog.parse("title,key,tempo,duration,energy,singer,tags\n{row}")[0]
  for tag in some_tags {
    expect parse("tag = \"{tag}\"").accepts(song) == tags.has(tag)
    expect parse("tag != \"{tag}\"").accepts(song) == not tags.has(tag)
  }

  expect song.tags == tags
}

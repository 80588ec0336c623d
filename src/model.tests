// Draws catalogs and conditions as text, and works out from README.md alone which songs meet which.
// It calls none of the program's code, and nor does it use the filters package.
import random { Rng }

// Words are in lower case here, and are only written in other cases.
pub data ModelSong {
  title: Text,
  key: Int,  // a row of `keys`
  tempo: Int,
  seconds: Int,
  energy: Int,
  singer: Text,
  tags: List<Text>,
}

// Each row is one key, spelled in two ways.
pub const keys: List<List<Text>> = [
  ["C#", "Db"],
  ["C#m", "Db minor"],
  ["E", "Fb"],
  ["Em", "E min"],
  ["C", "B#"],
  ["Am", "a minor"],
  ["A", "A maj"],
  ["Cm", "B♯m"],
  ["D", "d"],
  ["Dm", "D minor"],
  ["Eb", "D#"],
  ["Ebm", "D♯m"],
  ["F", "E#"],
  ["Fm", "E#m"],
  ["F#", "G♭"],
  ["F#m", "Gbm"],
  ["G", "G major"],
  ["Gm", "gm"],
  ["Ab", "G#"],
  ["Abm", "G#m"],
  ["Bb", "A#"],
  ["Bbm", "A#m"],
  ["B", "Cb"],
  ["Bm", "Cbm"],
]

const energies: List<Text> = ["low", "medium", "high"]

// Some of these hold others, or look like a condition's own words.
const words: List<Text> = ["rock", "rock and roll", "roll", "80s", "zoë", "not", "o'hara (live)"]
const fragments: List<Text> = ["rock", "roll", "o", "ë", " and ", "k a", ""]
const patterns: List<Text> = ["rock", "r%", "%l", "r___", "zo_", "%o%l_", "%", "_"]

pub fn pick<T: Copy>(items: [T], edit rng: Rng) -> T { items[rng.below(items.size)] }

pub fn clock(seconds: Int) -> Text { "{seconds / 60}:{(seconds % 60).zero_pad(2)}" }

// A time as the program prints it. No model draws a set or a night that's as long as two hours.
pub fn shown(seconds: Int) -> Text {
  if seconds < 3600 { return clock(seconds) }
  "1:{clock(seconds - 3600).pad_start(5, '0')}"
}

pub fn draw_songs(count: Int, key_count: Int, edit rng: Rng) -> List<ModelSong> {
  List.filled_by(count, i => ModelSong {
    title: if i < words.size { words[i] } else { "{pick(words, edit rng)} {i}" },
    key: rng.below(key_count),
    tempo: rng.between(98, 102),
    seconds: 30 * rng.between(6, 10),
    energy: rng.below(3),
    singer: if rng.chance(0.2) { "" } else { pick(words, edit rng) },
    tags: rng.sample(words, rng.below(4)),
  })
}

// Titles are left in lower case, so that they can be found in what's printed.
pub fn catalog_text(songs: [ModelSong], edit rng: Rng) -> Text {
  var text = "title,key,tempo,duration,energy,singer,{tags_heading(edit rng)}\n"
  for song in songs {
    text.add("{name_cell(song.title, edit rng)},{pick(keys[song.key], edit rng)},")
    text.add("{song.tempo},{clock(song.seconds)},{any_case(energies[song.energy], edit rng)},")
    text.add("{name_cell(any_case(song.singer, edit rng), edit rng)},")
    text.add("{tags_cell(song.tags.map(tag => any_case(tag, edit rng)), edit rng)}\n")
  }

  text
}

pub fn tags_heading(edit rng: Rng) -> Text {
  Text(pick(["tags", "Tags", "TAGS ", "tag", "Tag", " TAG"], edit rng))
}

const line_breaks: List<Text> = ["\n", "\r\n", "\r"]
const spaces: List<Text> = ["", "", " ", "  ", "\t", "\u{a0}"]

pub fn line_break(edit rng: Rng) -> Text { spaced_run(line_breaks, edit rng) }

// A title or a singer may have each of its words on a line of its own.
fn name_cell(name: Str, edit rng: Rng) -> Text {
  if rng.chance(0.7) { name } else { "\"{name.replace(" ", line_break(edit rng))}\"" }
}

// Any mix of separators may come between the tags, and before and after them. But a cell that
// looks like the text between two ditto marks is a mistake, so it's drawn again.
pub fn tags_cell(tags: [Text], edit rng: Rng) -> Text {
  separators = line_breaks + [";", ","]
  var cell = ""
  for i, tag in tags {
    if i > 0 or rng.chance(0.2) { cell.add(spaced_run(separators, edit rng)) }
    cell.add(tag)
  }

  if rng.chance(0.2) { cell.add(spaced_run(separators, edit rng)) }
  if looks_like_ditto_marks(cell, ",") { tags_cell(tags, edit rng) } else { "\"{cell}\"" }
}

pub fn looks_like_ditto_marks(cell: Str, separator: Str) -> Bool {
  var bare = cell.replace("\r", "\n").replace(separator, "<cut>")
  for space in [" ", "\t", "\u{a0}"] { bare = bare.replace(space, "") }
  ends = [("<cut>", "<cut>"), ("<cut>", "\n"), ("\n", "<cut>")]
  bare.contains("\n")
    and ends.any(((start, end)) => bare.starts_with(start) and bare.ends_with(end))
}

// One or more of the marks, perhaps with spaces on either side of each.
fn spaced_run(marks: [Text], edit rng: Rng) -> Text {
  run = List.filled_by(rng.between(1, 3), _ => pick(spaces, edit rng) + pick(marks, edit rng))
  run.join("") + pick(spaces, edit rng)
}

fn any_case(word: Str, edit rng: Rng) -> Text {
  if rng.chance(0.7) { word } else { word.upper_ascii().replace("ë", "E\u{308}") }
}

fn quoted(text: Str, edit rng: Rng) -> Text {
  if rng.chance(0.5) { "\"{text}\"" } else { "'{text.replace("'", "\\'")}'" }
}

// A condition's text, and by song, whether it's met.
pub data Rule { text: Text, meets: List<Bool> }

// The parts that an `and` joins at the top of a condition.
pub fn draw_parts(songs: [ModelSong], depth: Int, edit rng: Rng) -> List<Rule> {
  List.filled_by(rng.between(1, 3), _ => draw_part(songs, depth, edit rng))
}

pub fn joined_by_and(parts: [Rule]) -> Rule {
  Rule {
    text: parts.map(part => part.text).join(" and "),
    meets: List.filled_by(parts[0].meets.size, song => parts.all(part => part.meets[song])),
  }
}

// `not` binds more tightly than `and`, and `and` than `or`.
pub fn draw_rule(songs: [ModelSong], depth: Int, edit rng: Rng) -> Rule {
  choices =
    List.filled_by(rng.between(1, 3), _ => joined_by_and(draw_parts(songs, depth, edit rng)))
  Rule {
    text: choices.map(choice => choice.text).join(any_case(" or ", edit rng)),
    meets: List.filled_by(songs.size, song => choices.any(choice => choice.meets[song])),
  }
}

fn draw_part(songs: [ModelSong], depth: Int, edit rng: Rng) -> Rule {
  if rng.chance(0.2) {
    inner = draw_part(songs, depth, edit rng)
    return Rule { text: "{any_case("not", edit rng)} {inner.text}", meets: opposite(inner.meets) }
  }

  if depth == 0 or rng.chance(0.7) { return draw_comparison(songs, edit rng) }
  inner = draw_rule(songs, depth - 1, edit rng)
  Rule { ..inner, text: "({inner.text})" }
}

fn opposite(meets: [Bool]) -> List<Bool> { meets.map(is_met => not is_met) }

pub fn draw_comparison(songs: [ModelSong], edit rng: Rng) -> Rule {
  match rng.below(9) {
    0 => compare_words("title", songs.map(song => [song.title]), edit rng)
    1 => compare_words("singer", songs.map(song => [song.singer]), edit rng)
    2 => compare_numbers("key", songs.map(song => song.key), edit rng)
    3 => compare_numbers("tempo", songs.map(song => song.tempo), edit rng)
    4 => compare_numbers("duration", songs.map(song => song.seconds), edit rng)
    5 => compare_numbers("energy", songs.map(song => song.energy), edit rng)
    else => compare_words("tag", songs.map(song => song.tags), edit rng)
  }
}

// `held` has each song's words. A comparison is met if any of them passes, and its `not` or `!=`
// form if none does.
fn compare_words(field: Str, held: [List<Text>], edit rng: Rng) -> Rule {
  operator = pick(["=", "in", "contains", "starts_with", "like"], edit rng)
  values = match operator {
    "=" => [pick(words + ["", "ro"], edit rng)]
    "in" => rng.sample(words + ["", "ro"], rng.between(1, 3))
    "like" => [pick(patterns, edit rng)]
    else => [pick(fragments, edit rng)]
  }

  meets = held.map(own => own.any(word => match operator {
    "contains" => word.contains(values[0])
    "starts_with" => word.starts_with(values[0])
    "like" => is_like(word.char_list(), values[0].char_list())
    else => values.has(word)
  }))

  written = values.map(value => quoted(any_case(value, edit rng), edit rng))
  perhaps_negated(field, operator, written, meets, edit rng)
}

fn is_like(word: [Char], pattern: [Char]) -> Bool {
  first = pattern.first() else return word.is_empty()
  if first == '%' {
    return is_like(word, pattern[1..]) or (not word.is_empty() and is_like(word[1..], pattern))
  }

  not word.is_empty() and (first == '_' or first == word[0]) and is_like(word[1..], pattern[1..])
}

fn compare_numbers(field: Str, held: [Int], edit rng: Rng) -> Rule {
  operators: List<Str> = if field == "key" {
    ["=", "in"]
  } else {
    ["=", "in", "<", "<=", ">", ">="]
  }

  operator = pick(operators, edit rng)
  values = rng.sample(held, if operator == "in" { rng.between(1, 3) } else { 1 })
  meets = held.map(number => match operator {
    "<" => number < values[0]
    "<=" => number <= values[0]
    ">" => number > values[0]
    ">=" => number >= values[0]
    else => values.has(number)
  })

  written = values.map(value => match field {
    "key" => quoted(pick(keys[value], edit rng), edit rng)
    "duration" => quoted(clock(value), edit rng)
    "energy" => quoted(any_case(energies[value], edit rng), edit rng)
    else => if rng.chance(0.2) { "{value}.0" } else { "{value}" }
  })

  perhaps_negated(field, operator, written, meets, edit rng)
}

fn perhaps_negated(
  field: Str,
  operator: Str,
  values: [Text],
  meets: [Bool],
  edit rng: Rng,
) -> Rule {
  name = any_case(field, edit rng)
  right = if operator == "in" { "({values.join(", ")})" } else { values[0] }
  if operator is "<" | "<=" | ">" | ">=" or rng.chance(0.5) {
    return Rule { text: "{name} {any_case(operator, edit rng)} {right}", meets }
  }

  negation = if operator == "=" { "!=" } else { any_case("not {operator}", edit rng) }
  Rule { text: "{name} {negation} {right}", meets: opposite(meets) }
}

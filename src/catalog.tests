import random
import ./model

const header = "title,key,tempo,duration,energy,singer,tags\n"

const ditto_message = "a \" in this row starts a cell that runs into a later row. "
  + "Is it a ditto mark? If so, write out what it stands for"

test "reads every field of a song" {
  expect parse(header + "\"Hey, Jude\", Bb ,74,7:11,Medium,Ann,\"ballad; sing along,60s;\"\n") == [
    Song {
      title: "Hey, Jude",
      key: Tonality { tonic: 10, is_minor: false },
      written_key: "Bb",
      tempo: 74,
      duration: 431,
      energy: :medium,
      singer: "Ann",
      tags: ["ballad", "sing along", "60s"],
    },
  ]
}

test "reads a spreadsheet's export, with other columns, no tags and an instrumental" {
  songs = parse(
    "\u{feff}Singer;Title ;Notes;KEY;Tempo;Duration;Energy\r\n;;;;;;\r\n;Apache;capo 2;Am;136;2:56;low\r\n"
  )
  expect songs.map(song => (song.title, song.singer, song.tags.size)) == [("Apache", "", 0)]
}

test "names the columns that are missing" {
  expect parse("title,key,bpm,duration,energy\n") fails Mistake {
    line: none,
    message: "the header row lacks tempo, singer",
  }

  expect parse("") fails Mistake { line: none, .. }
}

test "names the line and column of a bad cell" {
  (row, column) = each(
    (" ,A,120,3:00,low,Ann,", "title"),
    ("B,H,120,3:00,low,Ann,", "key"),
    ("B,A,fast,3:00,low,Ann,", "tempo"),
    ("B,A,0,3:00,low,Ann,", "tempo"),
    ("B,A,120,180,low,Ann,", "duration"),
    ("B,A,120,0:00,low,Ann,", "duration"),
    ("B,A,120,3:00,11,Ann,", "energy"),
  )
  _ = parse("{header}A,A,120,3:00,low,Ann,\n{row}\n") catch e {
    expect e.line == 3 and e.message.starts_with("{column} must be ")
    return
  }

  panic("the row was accepted")
}

test "refuses a row with too few cells" {
  expect parse(header + "A,A,120\n") fails Mistake { line: some(2), .. }
}

test "refuses a song that's listed twice, even in another key and case" {
  expect parse(
    header + "Déjà Vu,A,120,3:00,low,Ann,\nDÉJÀ VU ,C,120,3:10,low,Bo,\n"
  ) fails Mistake { line: some(3), message: "\"DÉJÀ VU\" is already on line 2" }
}

test "skips a blank row, even above the header or with too few cells" {
  row = "A,A,120,3:00,low,Ann,\n"
  expect parse(each(",,,,,,\n{header}{row}", "{header}{row}  \n", "{header},,\n{row}")).size == 1
}

test "a blank row above the header doesn't hide its separator" {
  expect parse(" \ntitle|key|tempo|duration|energy|singer\nA|A|120|3:00|low|Ann\n").size == 1
}

test "ignores other columns, even two of one name" {
  expect parse("title,key,Notes,tempo,duration,energy,singer,Notes\nA,A,,120,3:00,low,Ann,\n").size
    == 1
}

test "the separator, the columns' order, other columns and blank rows change no song" (seed: u32) {
  var rng = random.new(seed)
  plain = model.catalog_text(model.draw_songs(rng.below(6), 24, edit rng), edit rng)
  var rows = csv.rows(plain, ',')
  for _ in 0..rng.below(4) {
    name = model.pick(["Notes", "notes", "", " ", "capo"], edit rng)
    for i, edit row in rows {
      row.push(if i == 0 { Text(name) } else { "{rng.below(3)}" })
    }
  }

  var order: List<Int> = List.filled_by(rows[0].size, column => column)
  rng.shuffle(edit order)
  separator = model.pick([",", ";", "\t", "|"], edit rng)
  var lines = rows.map(row => order.map(column => "\"{row[column]}\"").join(separator))
  for _ in 0..rng.below(4) {
    cells = List.filled_by(rng.between(1, 12), _ => Text(model.pick(["", " ", "\u{a0}"], edit rng)))
    lines.insert(rng.below(lines.size + 1), cells.join(separator))
  }

  // With another separator, a cell of tags may look like ditto marks.
  if rows.any(row => row.any(cell => model.looks_like_ditto_marks(cell, separator))) {
    expect parse(lines.join("\n")) fails Mistake { message: ditto_message, .. }
  } else {
    expect parse(lines.join("\n")) == parse(plain)
  }
}

test "refuses two columns of a name that it reads, since either could be meant" {
  name = each("Title", "key", "tempo", "duration", "energy", "singer")
  expect parse("{header.trim()},{name}\n") fails Mistake {
    line: some(1),
    message: "two columns have the same name",
  }
}

test "refuses two columns of tags, however each is headed" {
  names = "{each("tag", "tags")},{each("Tag", "TAGS")}"
  expect parse("title,key,tempo,duration,energy,singer,{names}\n") fails Mistake {
    line: some(1),
    message: `more than one column is headed "tag" or "tags"`,
  }
}

test "one column headed tag or tags is read, none is allowed, and more are refused" (seed: u32) {
  var rng = random.new(seed)
  var columns: List<(Text, Text)> = [
    ("title", "A"),
    ("key", "A"),
    ("tempo", "120"),
    ("duration", "3:00"),
    ("energy", "low"),
    ("singer", "Ann"),
    (Text(model.pick(["tagline", "stag", "tags 2"], edit rng)), "ignored"),
  ]
  count = rng.below(4)
  for _ in 0..count { columns.push((model.tags_heading(edit rng), "soul")) }
  rng.shuffle(edit columns)

  separator = model.pick([",", ";", "\t", "|"], edit rng)
  blank_rows = rng.below(2)
  text = " \n".repeat(blank_rows)
    + "{columns.map(column => column.0).join(separator)}\n"
    + "{columns.map(column => column.1).join(separator)}\n"
  match count {
    0 => expect parse(text)[0].tags.is_empty()
    1 => expect parse(text)[0].tags == ["soul"]
    else => expect parse(text) fails Mistake {
      line: blank_rows + 1,
      message: `more than one column is headed "tag" or "tags"`,
    }
  }
}

test "a name's line breaks become one space, and its other spaces are kept" (seed: u32) {
  var rng = random.new(seed)
  var typed = "All", shown = "All"
  for _ in 0..rng.below(5) {
    word = model.pick(["my", "Zoë", "love;", "you,"], edit rng)
    if rng.chance(0.5) {
      typed.add(model.line_break(edit rng) + word)
      shown.add(" {word}")
    } else {
      gap = model.pick([" ", "  ", "\u{a0}", " \t"], edit rng)
      typed.add(gap + word)
      shown.add(gap + word)
    }
  }

  edge = if rng.chance(0.3) { model.line_break(edit rng) } else { "" }
  name = "\"{edge}{typed}{edge}\""
  song = parse("{header}{name},A,120,3:00,low,{name},\n")[0]
  expect song.title == shown and song.singer == shown
}

test "a key's line breaks become one space, even in a key that's refused" (seed: u32) {
  var rng = random.new(seed)
  line_break = model.line_break(edit rng)
  song = parse("{header}A,\"A{line_break}minor\",120,3:00,low,Ann,\n")[0]
  expect song.written_key == "A minor" and song.key == Tonality { tonic: 9, is_minor: true }
  expect parse("{header}A,\"H{line_break}minor\",120,3:00,low,Ann,\n") fails Mistake {
    line: some(2),
    message: `key must be a key such as G, F#, Bb or C#m, but is "H minor"`,
  }
}

fn is_ditto_mistake(text: Str, line: Int) -> Bool {
  _ = parse(text) catch e { return e == Mistake { line, message: ditto_message } }

  false
}

// The header is a row too, and the column may be one that's ignored.
test "two ditto marks in any column are refused at the first one's row" (seed: u32) {
  var rng = random.new(seed)
  separator = model.pick([",", ";", "\t", "|"], edit rng)
  var rows: List<List<Text>> = [words_of("title key tempo duration energy singer tags notes")]
  for i in 0..rng.between(2, 5) { rows.push(words_of("S{i} A 120 3:00 low Ann soul capo")) }
  for edit row in rows[1..] {
    for edit cell in row[5..] {
      if rng.chance(0.5) { cell = "" }
    }
  }

  var order: List<Int> = List.filled_by(rows[0].size, column => column)
  rng.shuffle(edit order)
  column = rng.below(order.size)
  first = rng.below(rows.size - 1)
  rows[first][column] = "\"" + model.pick(["", " ", "\u{a0} "], edit rng)
  rows[rng.between(first + 1, rows.size - 1)][column] = model.pick(["", "  "], edit rng) + "\""

  lines = rows.map(row => order.map(at => row[at]).join(separator))
  expect is_ditto_mistake(lines.join(model.pick(["\n", "\r\n"], edit rng)), first + 1)
}

fn words_of(text: Str) -> List<Text> { text.words().map(word => Text(word)) }

test "a cell is taken for ditto marks just when it has a line break and their two ends" {
  separator = each(",", ";", "\t", "|")
  ends: List<Text> = [",", ";", "\t", "|", "\n", "\r\n", "\r", "x"]
  header_row = header.replace(",", separator)
  cells = "A,A,120,3:00,low,Ann,".replace(",", separator)
  for start in ends {
    for end in ends {
      for middle in ["a b", "a\nb", "a\rb"] {
        for spaces in ["", " \u{a0}"] {
          cell = "{spaces}{start}{middle}{end}{spaces}"
          text = "{header_row}{cells}\"{cell}\"\n"
          is_ditto = (cell.contains("\n") or cell.contains("\r"))
            and (start == separator or end == separator)
            and [start, end].all(mark => mark == separator or mark is "\n" | "\r\n" | "\r")
          expect if is_ditto { is_ditto_mistake(text, 2) } else { parse(text).size == 1 }
        }
      }
    }
  }
}

test "ditto marks are refused even in a row that would be blank, or has too few cells" {
  expect is_ditto_mistake("{header.replace(",", "\t")}\"\t\n\t\"\n", 2)
  expect is_ditto_mistake("{header}A,\",120,3:00,low,Ann,\nB,A,120,3:00,low,\",\n", 2)
}

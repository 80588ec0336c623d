// The band's songs, read from CSV.
import csv
import unicode
import ./input { Mistake }
import ./spelling
import ./times { Seconds }
import ./tonality { Tonality }

pub type Energy = low | medium | high

pub const expected_energy = "low, medium or high"

pub fn parse_energy(text: Str) -> Energy? { Energy.from_name(text.lower_ascii()) }

pub data Song {
  title: Text,
  key: Tonality,
  written_key: Text,  // as the band spells it
  tempo: Int,
  duration: Seconds,
  energy: Energy,
  singer: Text,
  tags: List<Text>,
}

// Two rows with the same identity are the same song.
pub fn Song.identity(self) -> Text { spelling.key(@title) }

pub spec fn lists_no_song_twice(songs: [Song]) -> Bool {
  every i in 0..songs.size {
    every j in 0..i { songs[i].identity() != songs[j].identity() }
  }
}

const required_columns: List<Text> = ["title", "key", "tempo", "duration", "energy", "singer"]

// Returns the songs in the file's order.
pub fn parse(text: Str) -> List<Song> {
  // The search and the refusals count rows, so no two rows may be the same song.
  claim if succeeds { lists_no_song_twice(result) }

  read_rows(text) catch csv.ParseError(e) {
    fail Mistake { line: e.line, message: "{e.kind.message()}" }
  }
}

fn read_rows(text: Str) -> List<Song> {
  var reader = csv.named_reader(text, csv.guess_separator(text))
  reader.rename_columns(name => unicode.name_key(name))
  missing = required_columns.filter(name => not reader.names.has(name))
  if not missing.is_empty() {
    fail Mistake { line: none, message: "the header row lacks {missing.join(", ")}" }
  }

  var songs = List<Song>(), first_lines = Map<Text, Int>()
  while reader.next() {
    invariant every song in songs { first_lines.has(song.identity()) }

    // A spreadsheet saves an empty row as a row of commas.
    if reader.row.all(cell => cell.is_blank()) { continue }

    song = read_song(reader)
    if first_lines.get(song.identity()) is some(first) {
      fail Mistake { line: reader.line, message: "\"{song.title}\" is already on line {first}" }
    }

    first_lines[song.identity()] = reader.line
    songs.push(song)
  }

  songs
}

fn read_song(row: csv.Reader) -> Song {
  Song {
    title: read_cell(row, "title", "the song's name", parse_title),
    key: read_cell(row, "key", tonality.expected_form, tonality.parse),
    written_key: cell(row, "key"),
    tempo: read_cell(row, "tempo", "a whole number above 0", parse_tempo),
    duration: read_cell(row, "duration", "{times.expected_form}, and not 0:00", parse_duration),
    energy: read_cell(row, "energy", expected_energy, parse_energy),
    singer: cell(row, "singer"),
    tags: if row.names.has("tags") { parse_tags(cell(row, "tags")) } else { [] },
  }
}

fn cell(row: csv.Reader, column: Str) -> Text {
  unicode.trim(row.get(column) else panic("the header has this column"))
}

fn read_cell<T: Owned>(
  row: csv.Reader,
  column: Str,
  expected: Str,
  read_value: fn(Str) -> T?,
) -> T {
  text = cell(row, column)
  read_value(text)
    else fail Mistake { line: row.line, message: "{column} must be {expected}, but is \"{text}\"" }
}

fn parse_title(text: Str) -> Text? {
  if text.is_empty() { none } else { text }
}

fn parse_tempo(text: Str) -> Int? {
  if text.to_int() is some(n) and n > 0 { n } else { none }
}

fn parse_duration(text: Str) -> Seconds? {
  if times.parse(text) is some(seconds) and seconds > 0 { seconds } else { none }
}

const tag_separators = ascii_set(",;")

fn parse_tags(text: Str) -> List<Text> {
  var tags = List<Text>()
  for tag in text.split_in(tag_separators) {
    if not unicode.trim(tag).is_empty() { tags.push(unicode.trim(tag)) }
  }

  tags
}

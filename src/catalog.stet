// The band's songs, read from CSV.
import csv
import unicode
import ./input { Mistake }
import ./spelling
import ./times { Seconds }
import ./tonality { Tonality }

pub type Energy = low | medium | high

pub const expected_energy = "low, medium or high"

pub fn parse_energy(text: Str) -> Energy? { Energy.from_name(text.lower_ascii()) }

pub data Song {
  title: Text,
  key: Tonality,
  written_key: Text,  // as the band spells it
  tempo: Int,
  duration: Seconds,
  energy: Energy,
  singer: Text,
  tags: List<Text>,
}

// Two rows with the same identity are the same song.
pub fn Song.identity(self) -> Text { spelling.key(@title) }

pub spec fn lists_no_song_twice(songs: [Song]) -> Bool {
  every i in 0..songs.size {
    every j in 0..i { songs[i].identity() != songs[j].identity() }
  }
}

const required_columns: List<Text> = ["title", "key", "tempo", "duration", "energy", "singer"]

// Returns the songs in the file's order.
pub fn parse(text: Str) -> List<Song> {
  // The search and the refusals count rows, so no two rows may be the same song.
  claim if succeeds { lists_no_song_twice(result) }

  read_rows(text) catch csv.ParseError(e) {
    fail Mistake { line: e.line, message: "{e.kind.message()}" }
  }
}

// `columns` has the header's name for each of the cells.
type Row { columns: [Text], cells: [Text], line: Int }

fn read_rows(text: Str) -> List<Song> {
  separator = find_separator(text)
  var reader = csv.reader(text, separator)
  columns = read_header(edit reader, separator)
  var songs = List<Song>(), first_lines = Map<Text, Int>()
  while next_row(edit reader, separator) {
    invariant every song in songs { first_lines.has(song.identity()) }

    if reader.row.size != columns.size {
      fail csv.ParseError { line: reader.line, kind: :wrong_cell_count }
    }

    song = read_song(Row { columns, cells: reader.row, line: reader.line })
    if first_lines.get(song.identity()) is some(first) {
      fail Mistake { line: reader.line, message: "\"{song.title}\" is already on line {first}" }
    }

    first_lines[song.identity()] = reader.line
    songs.push(song)
  }

  songs
}

const separators: List<csv.Separator> = [',', ';', '\t', '|']

// Blank rows can mislead the guess, so it's only used to report a header that's wrong.
fn find_separator(text: Str) -> csv.Separator {
  separators.first_where(separator => suits_first_row(text, separator))
    else csv.guess_separator(text)
}

// Whether this separator shows each required column once, or ditto marks that hide the header.
fn suits_first_row(text: Str, separator: csv.Separator) -> Bool {
  var reader = csv.reader(text, separator)
  has_row = next_filled_row(edit reader, separator) catch _not_csv { false }
  if not has_row { return false }

  columns = reader.row.map(column_name)
  required_columns.all(name => count_of(columns, name) == 1)
    or has_ditto_marks(reader.row, separator)
}

// Moves to the next row that isn't blank, and refuses it if it has ditto marks.
fn next_row(edit reader: csv.Reader, separator: csv.Separator) -> Bool {
  if not next_filled_row(edit reader, separator) { return false }
  if has_ditto_marks(reader.row, separator) {
    fail Mistake {
      line: reader.line,
      message: "a \" in this row starts a cell that runs into a later row. "
        + "Is it a ditto mark? If so, write out what it stands for",
    }
  }

  true
}

// A spreadsheet saves an empty row as a row of commas. Ditto marks count as filling a row, though
// there may be only tabs and line breaks between them.
fn next_filled_row(edit reader: csv.Reader, separator: csv.Separator) -> Bool {
  while reader.next() {
    has_text = reader.row.any(cell => not unicode.trim(cell).is_empty())
    if has_text or has_ditto_marks(reader.row, separator) { return true }
  }

  false
}

fn has_ditto_marks(cells: [Text], separator: csv.Separator) -> Bool {
  cells.any(cell => lies_between_ditto_marks(cell, Char(separator)))
}

// To CSV, a lone " in one column of two rows makes a cell of all that's between them. That starts
// where a cell ended and ends where one starts, so only the first or last column puts a line break
// at an end.
fn lies_between_ditto_marks(cell: Str, separator: Char) -> Bool {
  if cell.find_in(line_breaks) is none { return false }

  marks = cell.chars.filter(c => c == separator or c is '\n' | '\r' or not c.is_space())
  ends = [marks[0], marks[marks.size - 1]]
  ends.has(separator) and ends.all(c => c == separator or c is '\n' | '\r')
}

// Only the columns that are read need names of their own, so this isn't left to csv.named_reader.
fn read_header(edit reader: csv.Reader, separator: csv.Separator) -> List<Text> {
  columns = if next_row(edit reader, separator) { reader.row.map(column_name) } else { [] }
  missing = required_columns.filter(name => not columns.has(name))
  if not missing.is_empty() {
    fail Mistake { line: none, message: "the header row lacks {missing.join(", ")}" }
  }

  if required_columns.any(name => count_of(columns, name) > 1) {
    fail csv.ParseError { line: reader.line, kind: :duplicate_column }
  }

  if count_of(columns, "tags") > 1 {
    fail Mistake { line: reader.line, message: `more than one column is headed "tag" or "tags"` }
  }

  columns
}

fn count_of(columns: [Text], name: Str) -> Int { columns.count(column => column == name) }

// A plan says `tag`, so the tags may be headed that way too.
fn column_name(heading: Str) -> Text {
  name = unicode.name_key(heading)
  if name == "tag" { "tags" } else { name }
}

fn read_song(row: Row) -> Song {
  written_key = on_one_line(cell(row, "key"))
  Song {
    title: read_cell(row, "title", "the song's name", parse_title),
    key: tonality.parse(written_key)
      else fail wrong_cell(row, "key", tonality.expected_form, written_key),
    written_key,
    tempo: read_cell(row, "tempo", "a whole number above 0", parse_tempo),
    duration: read_cell(row, "duration", "{times.expected_form}, and not 0:00", parse_duration),
    energy: read_cell(row, "energy", expected_energy, parse_energy),
    singer: on_one_line(cell(row, "singer")),
    tags: if row.columns.has("tags") { parse_tags(cell(row, "tags")) } else { [] },
  }
}

fn cell(row: Row, column: Str) -> Text {
  unicode.trim(row.cells[row.columns.find(column) else panic("the header has this column")])
}

fn read_cell<T: Owned>(row: Row, column: Str, expected: Str, read_value: fn(Str) -> T?) -> T {
  text = cell(row, column)
  read_value(text) else fail wrong_cell(row, column, expected, text)
}

fn wrong_cell(row: Row, column: Str, expected: Str, text: Str) -> Mistake {
  Mistake { line: row.line, message: "{column} must be {expected}, but is \"{text}\"" }
}

fn parse_title(text: Str) -> Text? {
  if text.is_empty() { none } else { on_one_line(text) }
}

const line_breaks = ascii_set("\n\r")

// Each run of line breaks, with any spaces beside it, becomes one space.
fn on_one_line(name: Str) -> Text { filled_parts(name, line_breaks).join(" ") }

fn parse_tempo(text: Str) -> Int? {
  if text.to_int() is some(n) and n > 0 { n } else { none }
}

fn parse_duration(text: Str) -> Seconds? {
  if times.parse(text) is some(seconds) and seconds > 0 { seconds } else { none }
}

const tag_separators = ascii_set(",;\n\r")

fn parse_tags(text: Str) -> List<Text> { filled_parts(text, tag_separators) }

// The parts between the marks, trimmed, and without the blank ones.
fn filled_parts(text: Str, marks: AsciiSet) -> List<Text> {
  text.split_in(marks).map(part => Text(unicode.trim(part))).filter(part => part != "")
}

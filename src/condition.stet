// A slot's condition, such as `tempo >= 140 and energy = "high"`.
//
// The filters package reads it. Then each value is checked against its field and put in the form
// in which a song gives that field, so that "Db" finds a song in C# and "low" is below "high".
import filters { Comparison, Filter, Operand, Value }
import ./catalog { Song }
import ./spelling
import ./times
import ./tonality

pub data Invalid { message: Text }

pub type Condition { pub readonly text: Text, filter: Filter }

// What a field can be compared by, besides = and `in`.
type Kind = words | ordered | exact

table Field | kind: Kind | expected: Str {
  title     | :words     | "a text in quotes"
  key       | :exact     | "a key in quotes, such as \"F#m\""
  tempo     | :ordered   | "a number"
  duration  | :ordered   | "a time in quotes, such as \"3:45\""
  energy    | :ordered   | "\"low\", \"medium\" or \"high\", in quotes"
  singer    | :words     | "a text in quotes"
  tag       | :words     | "a text in quotes"
}

table allows(kind: Kind, comparison: Comparison) -> Bool {
  _        | :equal                             => true
  :ordered | :less or :at_most or :greater or :at_least => true
  :words   | :contains or :starts_with or :like => true
  _        | _                                  => false
}

pub fn parse(text: Str) -> Condition {
  if text.lower_ascii() == "any" { return Condition { text, filter: filters.everything() } }

  written = filters.parse(text) catch e { fail Invalid { message: e.public_message() } }
  filter = resolve(written)
  if filter.paths() is none { fail Invalid { message: "it's nested too deeply" } }
  Condition { text, filter }
}

pub fn Condition.accepts(self, song: Song) -> Bool { passes(@filter, song) }

// The parts of a condition that are joined by `and`, as they were written. A song meets the whole
// if it meets every part.
pub fn Condition.parts(self) -> List<Condition> {
  if @filter is not :all_of(_) { return [self] }

  // An `and` in quotes or parentheses ends no part, and there the text before it doesn't parse.
  lowered = @text.lower_ascii()
  var parts = List<Condition>(), start = 0
  for at in 0..@text.size {
    if not lowered.bytes[at..].starts_with(" and ") or at < start { continue }
    part = parse(@text[start..at].trim()) catch _invalid { continue }
    parts.push(part)
    start = at + " and ".size
  }

  parts + [parse(@text[start..].trim()) catch _invalid { panic("the whole was valid") }]
}

// Describes each title, singer or tag that the condition names and no song has. It may be a typo,
// which in `tag != "chrismas"` would let the wrong songs in.
pub fn Condition.unknown_names(self, songs: [Song]) -> List<Text> {
  var unknown = List<Text>()
  for (field, name) in exact_names(@filter) {
    filter = test_of(field, filters.compare(field.name, :equal, :text(name)))
    if not songs.any(song => passes(filter, song)) { unknown.push("{field.name} \"{name}\"") }
  }

  unknown
}

fn exact_names(filter: Filter) -> List<(Field, Text)> {
  match filter {
    :all_of(parts) | :any_of(parts) | :none_of(parts) => parts.flat_map(part => exact_names(part))
    :exists(_, test) => exact_names(test)
    :compare(:field(name), :equal, :value(value)) => texts_among(name.text, [value])
    :one_of(:field(name), values) => texts_among(name.text, values)
    else => []
  }
}

fn texts_among(field_name: Str, values: [Value]) -> List<(Field, Text)> {
  field = Field.from_name(field_name) else panic("parse checked every field")
  values.filter_map(value => if value is :text(text) { (field, text) } else { none })
}

fn passes(filter: Filter, song: Song) -> Bool {
  filter.evaluate(
    name => song_value(song, name.text),
    (_, test) => song.tags.any(tag => passes_tag(test, tag)),
  ) else panic("parse checked every field and value")
}

fn passes_tag(test: Filter, tag: Str) -> Bool {
  test.evaluate(_ => name_value(tag), (_, _) => none) else panic("a tag is compared with a text")
}

fn song_value(song: Song, name: Str) -> Value? {
  match try Field.from_name(name) {
    :title => name_value(song.title)
    :key => :int(song.key.index())
    :tempo => :int(song.tempo)
    :duration => :int(song.duration)
    :energy => :int(Int(song.energy))
    :singer => name_value(song.singer)
    :tag => none  // A song has many, so `resolve` makes them a relation.
  }
}

fn name_value(text: Str) -> Value { :text(spelling.key(text)) }

fn resolve(written: Filter) -> Filter fails Invalid {
  match written {
    :all_of(parts) => :all_of(parts.map(part => resolve(part)))
    :any_of(parts) => :any_of(parts.map(part => resolve(part)))
    :none_of(parts) => :none_of(parts.map(part => resolve(part)))
    :compare(left, comparison, right) => {
      field = read_field(left)
      if not allows(field.kind, comparison) {
        fail Invalid { message: "{field.name} can't be compared by {symbol(comparison)}" }
      }

      :value(value) = right else fail wrong_value(field)
      test_of(field, filters.compare(field.name, comparison, read_value(field, comparison, value)))
    }
    :one_of(left, values) => {
      field = read_field(left)
      name = filters.Name { text: field.name }
      test_of(field, :one_of(:field(name), values.map(value => read_value(field, :equal, value))))
    }
    :is_null(left) => fail wrong_value(read_field(left))
    :exists(name, _) => fail unknown_field("{name.text}.…")
  }
}

// A test of `tag` passes if any of the song's tags does.
fn test_of(field: Field, take test: Filter) -> Filter {
  if field is :tag { :exists(filters.Name { text: "tags" }, test) } else { test }
}

fn read_field(operand: Operand) -> Field {
  :field(name) = operand else fail Invalid { message: "put the field first, as in tempo >= 140" }
  Field.from_name(name.text.lower_ascii()) else fail unknown_field(name.text)
}

fn read_value(field: Field, comparison: Comparison, written: Value) -> Value {
  converted(field, comparison, written) else fail wrong_value(field)
}

fn converted(field: Field, comparison: Comparison, written: Value) -> Value? {
  match (field, written) {
    (:tempo, :int(_) | :decimal(_)) => written
    (:title | :singer | :tag, :text(name)) if comparison is :equal => name_value(name)
    (:title | :singer | :tag, :text(piece)) => :text(spelling.fold(piece))
    (:key, :text(text)) => :int((try tonality.parse(text)).index())
    (:duration, :text(text)) => :int(try times.parse(text))
    (:energy, :text(text)) => :int(Int(try catalog.parse_energy(text)))
    else => none
  }
}

fn wrong_value(field: Field) -> Invalid {
  Invalid { message: "{field.name} must be compared with {field.expected}" }
}

fn unknown_field(name: Str) -> Invalid {
  fields = Field.all.map(field => field.name).join(", ")
  Invalid {
    message: "there's no field \"{name}\". The fields are {fields}, as in tag = \"ballad\"",
  }
}

table symbol(comparison: Comparison) -> Str {
  :equal       => "="
  :less        => "<"
  :at_most     => "<="
  :greater     => ">"
  :at_least    => ">="
  :contains    => "contains"
  :starts_with => "starts_with"
  :like        => "like"
}

// Musical keys. Two spellings of one key, such as C# and Db, are read as the same value.

// Semitones above C.
pub type Pitch = Int where 0 <= it < 12

pub data Tonality { tonic: Pitch, is_minor: Bool }

pub const count = 24
pub const expected_form = "a key such as G, F#, Bb or C#m"

table natural_pitch(letter: u8) -> Pitch? {
  'c'  => 0
  'd'  => 2
  'e'  => 4
  'f'  => 5
  'g'  => 7
  'a'  => 9
  'b'  => 11
  else => none
}

const accidentals: List<(Text, Int)> = [("#", 1), ("♯", 1), ("b", -1), ("♭", -1)]

// Reads a letter, perhaps a sharp or a flat, and perhaps a mode, as in "Bb", "F#m" or "A minor".
pub fn parse(text: Str) -> Tonality? {
  natural = try natural_pitch((try text.get(0)).lower_ascii())
  rest = text[1..]
  for (sign, semitones) in accidentals {
    if rest.strip_prefix(sign) is some(mode) {
      return Tonality { tonic: (natural + semitones).floor_mod(12), is_minor: try is_minor(mode) }
    }
  }

  Tonality { tonic: natural, is_minor: try is_minor(rest) }
}

fn is_minor(mode: Str) -> Bool? {
  // On a chord chart a capital M means major, but in a catalog typed in capitals it means minor.
  if mode.trim() == "M" { return none }

  match mode.trim().lower_ascii() {
    "" | "maj" | "major" => false
    "m" | "min" | "minor" => true
    else => none
  }
}

pub type KeyIndex = Int where 0 <= it < count

// Numbers the keys from 0.
pub fn Tonality.index(self) -> KeyIndex { @tonic * 2 + Int(@is_minor) }

// The search compares keys by their numbers, so those mustn't merge two keys or split one.
pub proof fn each_key_has_its_own_index(a: Tonality, b: Tonality) {
  claim (a.index() == b.index()) == (a == b)
}

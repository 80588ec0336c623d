// Titles, singers and tags are compared as they read, and not as they were typed. A spreadsheet or
// a phone curls quotes unasked, and text that's pasted brings odd spaces and invisible characters.
import unicode

// Two names are the same if they have the same key.
pub fn key(name: Str) -> Text { unicode.trim(fold(name)) }

// The same for a piece of a name, where a space at either end counts.
pub fn fold(text: Str) -> Text {
  visible = unicode.nfd(text).chars.filter(c => not unicode.is_default_ignorable(c))
  runs = visible.chunks_by(c => c.is_space())
  plain = runs.map(run => if run[0].is_space() { " " } else { run.map(plain_form).join("") })
  unicode.nfc(unicode.fold_full(plain.join("")))
}

fn plain_form(c: Char) -> Text {
  match c {
    '‘' | '’' | 'ʼ' | '´' | '`' => "'"
    '“' | '”' | '„' => "\""
    '\u{2010}'..='\u{2015}' | '\u{2212}' => "-"  // hyphens, dashes and the minus sign
    '…' => "..."
    else => "{c}"
  }
}

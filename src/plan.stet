// The band leader's plan for one set. Each line is a name, a colon and a value:
//
//   window: 40:00 to 45:00
//   gap: 0:20
//   opener: tempo >= 140
import unicode
import ./condition { Condition }
import ./input { Mistake }
import ./times { Seconds }

pub data Slot { name: Text, condition: Condition }

// Both ends are allowed.
pub data Window { shortest: Seconds, longest: Seconds } where shortest <= longest

pub data Plan { slots: List<Slot>, window: Window, gap: Seconds } where slots.size > 0

// The time that's spent between songs. There's no gap before the first or after the last.
pub fn Plan.total_gaps(self) -> Int { @gap * (@slots.size - 1) }

pub fn parse(text: Str) -> Plan {
  var section = Section {}
  for index, content in trimmed_lines(text) {
    if read_entry(content, index + 1) is some(entry) { section.add(entry) }
  }

  if section.slots.is_empty() {
    fail Mistake { line: none, message: "the plan has no slots" }
  }

  window = section.window
    else fail Mistake { line: none, message: "the plan needs a line like window: 40:00 to 45:00" }
  Plan { slots: section.slots, window, gap: section.gap else 0 }
}

// A line that's a setting or a slot.
pub data Entry { name: Text, value: Text, line: Int }

// Returns none for a blank line or a comment.
pub fn read_entry(content: Str, line: Int) -> Entry? {
  if looks_like_numbered_slot(content) {
    fail Mistake {
      line,
      message: "this could be a slot or a comment. "
        + "Drop the # for a slot, or put a space after it for a comment",
    }
  }

  // Only a whole line can be a comment, since # is also a sharp.
  if content.is_empty() or content.starts_with("#") { return none }

  (name, value) = split_line(content)
    else fail Mistake { line, message: "expected a name and a colon, as in opener: tempo >= 140" }
  Entry { name, value, line }
}

pub fn Entry.given_twice(self) -> Mistake {
  Mistake { line: @line, message: "the {@name} is given twice" }
}

// What has been read so far of a whole plan, or of one part of a night's.
pub data Section { slots: List<Slot> = [], window: Window? = none, gap: Seconds? = none }

pub fn Section.add(edit self, entry: Entry) {
  match entry.name.lower_ascii() {
    "window" if @window is none => @window = parse_window(entry.value, entry.line)
    "gap" if @gap is none => @gap = parse_gap(entry.value, entry.line)
    "window" | "gap" => fail entry.given_twice()
    else => {
      @slots.push(Slot { name: entry.name, condition: parse_condition(entry.value, entry.line) })
    }
  }
}

// A line ends with LF, CR LF or CR.
pub fn trimmed_lines(text: Str) -> List<Text> {
  lines = text.trim_prefix("\u{feff}").lines()
  lines.flat_map(line => line.split('\r').map(piece => Text(unicode.trim(piece))))
}

// The printed list numbers its slots under #, so `#2: any` may not be meant as a comment.
fn looks_like_numbered_slot(content: Str) -> Bool {
  (name, _) = split_line(content) else return false
  number = name.strip_prefix("#") else return false
  not number.is_empty() and number.bytes.all(byte => byte.is_digit())
}

fn split_line(content: Str) -> (Str, Str)? {
  (name, value) = content.cut(':')
  if name.is_empty() { return none }
  (unicode.trim(name), unicode.trim(try value))
}

fn parse_window(text: Str, line: Int) -> Window {
  (first, second) = text.cut_text(" to ")
  (some(shortest), some(longest)) = (
    times.parse(first.trim()),
    times.parse((second else "").trim()),
  )
    else fail Mistake {
      line,
      message: "the window must be like 40:00 to 45:00, where each end is {times.expected_form}",
    }

  if shortest > longest {
    fail Mistake { line, message: "the window ends before it starts" }
  }

  Window { shortest, longest }
}

fn parse_gap(text: Str, line: Int) -> Seconds {
  times.parse(text) else fail Mistake { line, message: "the gap must be {times.expected_form}" }
}

fn parse_condition(text: Str, line: Int) -> Condition {
  if text.is_empty() {
    fail Mistake { line, message: "the slot has no condition. To allow every song, write any" }
  }

  condition.parse(text) catch e { fail Mistake { line, message: "in `{text}`: {e.message}" } }
}

// Lengths of time as musicians write them, such as 3:45 or 1:30:00.

// A time that's read from a catalog or a plan. Totals may be longer.
pub type Seconds = Int where 0 <= it <= 24 * 60 * 60

pub const expected_form = "a time such as 3:45 or 1:30:00, of at most 24 hours"

// Reads m:ss or h:mm:ss. A bare number is refused, since it could mean minutes or seconds.
pub fn parse(text: Str) -> Seconds? {
  parts = text.split(':').list()
  if not parts.size is 2 | 3 { return none }

  var total = try Seconds.of(try parts[0].parse_digits(10))
  for part in parts[1..] {
    sixtieths = try part.parse_digits(10)
    if part.size != 2 or sixtieths >= 60 { return none }
    total = try Seconds.of(total * 60 + Int(sixtieths))
  }

  total
}

pub fn format(seconds: Int) -> Text {
  require seconds >= 0

  minutes = seconds / 60
  ending = (seconds % 60).zero_pad(2)
  if minutes < 60 { return "{minutes}:{ending}" }
  "{minutes / 60}:{(minutes % 60).zero_pad(2)}:{ending}"
}

import random
import ./model

const booking = "window: 5:00 to 9:00\n"

// The line and the message, where line 0 stands for the whole file.
fn complaint(text: Str) -> Text {
  _ = parse(text) catch e { return "{e.line else 0}: {e.message}" }
  "accepted"
}

test "reads the slots in order, with the settings anywhere among them" {
  plan = parse(
    "\u{feff}# Friday\r\nopener : key = 'F#'\r\n\r\n Gap: 0:20\r\nslow one: duration > '4:00'\r\n"
      + "window: 40:00  to 1:00:00\r\nopener: any"
  )
  expect plan.slots.map(slot => "{slot.name}/{slot.condition.text}")
    == ["opener/key = 'F#'", "slow one/duration > '4:00'", "opener/any"]
  expect plan.window == Window { shortest: 2400, longest: 3600 }
  expect plan.gap == 20 and plan.total_gaps() == 40
}

test "there's no gap unless the plan gives one" { expect parse(booking + "a: any").gap == 0 }

test "a plan needs a window and a slot" {
  expect complaint("a: any") == "0: the plan needs a line like window: 40:00 to 45:00"
  expect complaint(booking) == "0: the plan has no slots"
}

test "a bad setting is refused with its line" {
  expect complaint("window: " + each("45:00", "40 to 45", "40:00 to", "40:00-45:00"))
    .starts_with("1: the window must be like")
  expect complaint("window: 9:00 to 8:59") == "1: the window ends before it starts"
  expect complaint(booking + booking) == "2: the window is given twice"
  expect complaint("gap: 0:10\ngap: 0:10") == "2: the gap is given twice"
  expect complaint("\ngap: 20").starts_with("2: the gap must be a time")
}

test "a bad slot is refused with its line" {
  expect complaint(booking + each("tempo > 1", ": any"))
    .starts_with("2: expected a name and a colon")
  expect complaint(booking + "a:").starts_with("2: the slot has no condition")
  expect complaint(booking + "a: tempo = 'x'")
    == "2: in `tempo = 'x'`: tempo must be compared with a number"
}

const spaces: List<Text> = ["", "", " ", "   ", "\t", "\u{a0}"]
const numbers: List<Text> = ["2", "0", "007", "12", "99999999999999999999999"]
const endings: List<Text> = [" any", "", "30 is the curfew", " key = 'F#'", " a: b"]

// What may come between # and a colon in a comment. Each is close to a number.
const other_labels: List<Text> = [
  "", " 2", "\t2", "#2", "2nd", "a2", "1 2", "+2", "-2", "2.", "1 a",
]

test "each line is kept as a slot, refused by its number, or a comment" (seed: u32) {
  var rng = random.new(seed)
  var lines = List<Text>(), names = List<Text>()
  var first_refused: Int? = none
  for line in 1..=rng.between(1, 8) {
    number = model.pick(numbers, edit rng)
    colon = "{model.pick(spaces, edit rng)}:"
    ending = model.pick(endings, edit rng)
    lines.push(
      model.pick(spaces, edit rng) + match rng.below(8) {
        0 => {
          first_refused = first_refused else line
          "#{number}{colon}{ending}"
        }
        1 | 2 => {
          name = "{model.pick(["", "slot #"], edit rng)}{number}"
          names.push(name)
          "{name}{colon} any"
        }
        3 => "#{number}{model.pick(["", " hits only"], edit rng)}"
        4 => ""
        else => "#{model.pick(other_labels, edit rng)}{colon}{ending}"
      }
    )
  }

  start = model.pick(["", "\u{feff}"], edit rng)
  text = "{start}{lines.join(model.pick(["\n", "\r\n", "\r"], edit rng))}\n{booking}closer: any"
  if first_refused is some(line) {
    expect complaint(text).starts_with("{line}: this could be a slot or a comment.")
  } else {
    expect parse(text).slots.map(slot => slot.name) == names + ["closer"]
  }
}

test "a comment that ends with a lone CR doesn't hide a line like #2:" {
  expect complaint("{booking}# Friday\r{each("", "  ")}#2: any\ncloser: any")
    .starts_with("3: this could be a slot or a comment.")
  expect complaint("{booking}# Friday\r# 2: any\ncloser: any") == "accepted"
}

test "a lone CR ends a line, and CR LF ends only one" {
  expect parse("{booking}# Friday\ra: any\rb: any\r").slots.map(slot => slot.name) == ["a", "b"]
  expect complaint("a: any\r\n\r\r\nb: any\n\rc:").starts_with("6: the slot has no condition")
}

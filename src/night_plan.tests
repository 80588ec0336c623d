const body = "window: 5:00 to 9:00\na: any\n"

fn read_night(text: Str) -> NightPlan { parse(text) else panic("that has a set") }

fn complaint(text: Str) -> Text {
  _ = parse(text) catch e { return "{e.line else 0}: {e.message}" }
  "accepted"
}

test "a gap or a break above the first set applies where a set gives none" {
  night = read_night(
    "\u{feff}window: 1:00:00 to 2:00:00\ngap: 0:20\nBreak: 15:00\n\n"
      + " [ First dance ] \r\n{body}break: 45:00\n"
      + "# [Skipped]\r[Party [loud]]\r{body}gap: 0:00\nb: key = 'F#'\n"
      + "[Late]\n{body}"
  )
  expect night.window == Window { shortest: 3600, longest: 7200 }
  expect night.sets.map(set => "{set.name}/{set.plan.slots.size}/{set.plan.gap}/{set.break_after}")
    == ["First dance/1/20/2700", "Party [loud]/2/0/900", "Late/1/20/0"]
  expect night.total_breaks() == 3600
}

test "one set needs no break, and a night needs no window or gap" {
  night = read_night("{each("", "break: 5:00\n", "break: 0:00\n")}[Only]\n{body}")
  expect night.window is none and night.total_breaks() == 0 and night.sets[0].plan.gap == 0
}

test "only a line that starts with [ and ends with ] begins a set" {
  expect parse(body + each("", "[first]: any", "# [Early]", "[Early", "a [b]", "b:")) is none
}

test "a slot above the first set is refused, whatever its condition" {
  expect complaint("gap: 0:20\nopener: {each("any", "tempo >")}\n[A]\n{body}")
    == "2: this slot is above the first set"
}

test "a set needs a window of its own and a slot" {
  after = each("", "[B]\n{body}")
  expect complaint("window: 1:00 to 2:00\nbreak: 1:00\n[A]\na: any\n{after}")
    == `3: the set "A" needs a line like window: 40:00 to 45:00`
  expect complaint("break: 1:00\n[A]\nwindow: 1:00 to 2:00\n{after}")
    == `2: the set "A" has no slots`
}

test "a set's name can't be blank or repeated" {
  expect complaint("\n[{each("", " ", "\u{a0}\t")}]\n{body}")
    == "2: the set needs a name, as in [Early]"
  expect complaint("break: 1:00\n[Soirée]\n{body}[B]\n{body}[ SOIRÉE ]\n{body}")
    == `8: a set called "SOIRÉE" is already on line 2`
  expect complaint("break: 1:00\n[Set 1]\n{body}[Set  1]\n{body}") == "accepted"
}

test "a setting can't be given twice in one place" {
  (name, value) = each(("window", "1:00 to 2:00"), ("gap", "0:10"), ("break", "5:00"))
  twice = "{name}: {value}\n".repeat(2)
  expect complaint("{twice}[A]\n{body}") == "2: the {name} is given twice"
  expect complaint("[A]\n{twice}{body}[B]\n{body}") == "3: the {name} is given twice"
}

test "a set runs straight on only after a break of 0:00, and a set's own break wins" {
  top = each("", "0:00", "0:01")
  own = [each("", "0:00:00", "5:00"), each("", "0:00", "5:00")]
  lines = [top, own[0], own[1]].map(time => if time == "" { Text("") } else { "break: {time}\n" })
  text = "{lines[0]}[A]\n{body}{lines[1]}[B]\n{body}{lines[2]}[C]\n{body}"
  given = own.map(time => if time == "" { top } else { time })
  if given.has("") {
    expect complaint(text).contains("there's no break between")
    return
  }

  night = read_night(text)
  expect not night.runs_on(0)
  for set in 1..3 {
    expect night.runs_on(set) == given[set - 1].starts_with("0:00")
  }
}

test "a break is a time" {
  expect complaint("[A]\n{body}break: {each("any", "20", "")}\n[B]\n{body}")
    .starts_with("4: the break must be a time")
}

test "there's a break between two sets, and none after the last" {
  expect complaint("[A]\n{body}break: 5:00\n[B]\n{body}[C]\n{body}")
    == `8: there's no break between "B" and this set. Add a line like break: 20:00`
  expect complaint("break: 5:00\n[A]\n{body}[B]\nbreak: {each("5:00", "0:00")}\n{body}")
    == "6: the last set can't have a break after it"
}

test "a line like #2: is refused in a night too" {
  expect complaint("#2: any\n[A]\n{body}").starts_with("1: this could be a slot or a comment.")
  expect complaint("[A]\n{body}#2: any").starts_with("4: this could be a slot or a comment.")
}

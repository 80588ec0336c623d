test "reads minutes and seconds, with or without hours" {
  expect parse("0:00") == 0
  expect parse("3:45") == 225
  expect parse("90:00") == 5400
  expect parse("1:30:05") == 5405
  expect parse("24:00:00") == 86_400
}

test "refuses what isn't clearly a time" {
  text = each("", "45", "3:5", "3:60", "3:", ":45", "-3:45", "3:+5", "1:60:00", "1:00:00:00")
  expect parse(text) is none
}

test "refuses more than a day" {
  expect parse(each("24:00:01", "1441:00", "99999999999999999999:00")) is none
}

test "shows hours only when there are some" {
  expect [5, 3599, 3600, 90_061].map(n => format(n)) == ["0:05", "59:59", "1:00:00", "25:01:01"]
}

test "what's printed reads back the same" (seconds: Seconds) {
  expect parse(format(seconds)) == seconds
}

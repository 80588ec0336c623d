// Nights that each once kept the search going for minutes, or for ever.
import server/scenarios
import ../main { header, refused, run_with }
import ../model

// Each word is a song's key, tempo and length.
fn catalog_of(rows: Str) -> Text {
  lines = rows.words().list()
  header + List.filled_by(lines.size, i => "S{i},{lines[i]},low,,\n").join("")
}

// The words for songs of these lengths, which go round five keys.
fn in_five_keys(lengths: [Int]) -> Text {
  keys = ["G", "A", "D", "E", "C"]
  List.filled_by(lengths.size, i => "{keys[i % 5]},120,{model.clock(lengths[i])}").join(" ")
}

// All but one in eight are rounded to 15 seconds.
fn mostly_rounded(count: Size) -> Text {
  lengths =
    List.filled_by(count, i => 150 + if i % 8 > 0 { i * 7 % 13 * 15 } else { i * 101 % 181 })
  catalog_of(in_five_keys(lengths))
}

fn set_of_any(name: Str, window: Str, slots: Size) -> Text {
  "[{name}]\nwindow: {window}\n" + "song: any\n".repeat(slots)
}

fn four_45s(window: Str) -> Text {
  sets = [1, 2, 3, 4].map(number => set_of_any("Set {number}", "45:00 to 50:00", 11))
  "window: {window}\ngap: 0:20\nbreak: 15:00\n{sets.join("")}"
}

test "a night is answered even if its songs are hours long" with scenarios {
  gig = "window: 22:15:20 to 22:15:20\nbreak: 0:01\n"
    + "[A]\nwindow: 0:00 to 2:01\na: any\n[B]\nwindow: 0:00 to 24:00:00\na: any"
  songs = catalog_of("D,3,0:01 C,4,818:00 D,2,1:33 D,2,1:25 F,2,1333:20 C,3,2:01 C,4,1333:20")
  expect run_with(gig, songs)
    == refused(["the night's window of 22:15:20 to 22:15:20 is too narrow."])

  four_sets = "window: 22:14:22 to 22:14:23\nbreak: 0:01\n"
    + "[A]\nwindow: 0:00 to 22:13:25\na: any\n[B]\nwindow: 0:00 to 0:03\na: any\n"
    + "[C]\nwindow: 0:03 to 0:04\na: any\n"
    + "[D]\nwindow: 0:00 to 24:00:00\na: any\nb: tempo >= 2\nc: tempo >= 2"
  few_songs = catalog_of("E,2,1333:20 Eb,3,0:51 D,1,0:03 Eb,4,0:01 F,2,0:01 E,1,0:02")
  expect run_with(four_sets, few_songs)
    == refused(["the night is too short for the window of 22:14:22 to 22:14:23."])

  full_day = "window: 24:00:00 to 24:00:00\nbreak: 0:01\n"
    + "[A]\nwindow: 0:00 to 810:54\na: any\nb: tempo >= 2\nc: tempo >= 2\n"
    + "[B]\nwindow: 645:03 to 645:09\na: any\nb: any\nc: any\n"
    + "[C]\nwindow: 333:27 to 333:33\na: any\nb: tempo >= 2\nc: tempo >= 2"
  eleven_songs = catalog_of(
    "C#,2,0:04 F,4,146:46 F,2,144:12 F,3,0:02 C#,1,167:30 C,4,333:20 Eb,1,333:20 C,1,0:34 "
      + "C#,4,3:42 C#,1,333:20 C,1,333:22"
  )
  expect run_with(full_day, eleven_songs)
    == refused(["these sets can't all be played without repeating a song: B; C."])
}

test "a night is too short if no song fills the encore to the end of its window" with scenarios {
  songs = catalog_of(in_five_keys(List.filled_by(40, i => 150 + i * 71 % 181)))
  gig = "window: 2:05:00 to 2:10:00\ngap: 0:20\nbreak: 15:00\n"
    + set_of_any("Early", "40:00 to 45:00", 10)
    + set_of_any("Late", "40:00 to 45:00", 10)
    + set_of_any("Encore", "3:00 to 5:00", 1)
  expect run_with(gig, songs, " --seed {each(1..4)}")
    == refused(["the night is too short for the window of 2:05:00 to 2:10:00."])
}

test "four 45s are done in 3:45 if there are enough odd lengths to go round" with scenarios {
  outcome = run_with(four_45s("3:40:00 to 3:45:00"), mostly_rounded(150), " --seed {each(1..4)}")
  expect outcome.exit_code == 0 and outcome.stdout.count("Total 45:00,") == 4
  expect outcome.stdout.contains("The night runs 3:45:00,")
}

test "four 45s are too long with too few odd lengths, or with a second less" with scenarios {
  (count, window) = each((100, "3:40:00 to 3:45:00"), (150, "3:40:00 to 3:44:59"))
  expect run_with(four_45s(window), mostly_rounded(count), " --seed {each(1..4)}")
    == refused(["the night is too long for the window of {window}."])
}

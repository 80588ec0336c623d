// These tests run the real main on a simulated machine.
import server/scenarios { CommandResult, run_command }
import ./model

const songs_csv = """
  title,key,tempo,duration,energy,singer,tags
  Rocket,E,160,3:00,high,Ann,
  Candle,C#m,66,4:30,low,Bo,ballad
  Embers,Dbm,70,4:00,low,Ann,ballad
  All Together,G,120,5:00,high,Bo,singalong
  """

fn run_with(plan_text: Str, catalog_text: Str = songs_csv, options: Str = "") -> CommandResult {
  var outcome = CommandResult {}
  files = [("songs.csv", catalog_text), ("gig", plan_text)]
  scenarios.run(main, autostart: false, files: files.map(x => (x.0, x.1.bytes)), () => {
    outcome = run_command("songs.csv gig{options}")
  })

  outcome
}

fn refused(lines: [Text]) -> CommandResult {
  CommandResult { exit_code: 1, stderr: "No setlist: {lines.join("\n")}\n" }
}

const any_length = "window: 0:00 to 60:00\n"

test "prints the setlist with its running times" with scenarios {
  gig = """
    window: 13:00 to 15:00
    gap: 0:20
    opener: tempo >= 140 and energy = "high"
    slow one: tag = "ballad"
    closer: tag = "singalong"
    """
  expected = """
    #  Slot      Song          Key  Tempo  Energy  Singer  Length  Starts   Ends
    1  opener    Rocket        E      160  high    Ann       3:00    0:00   3:00
    2  slow one  Candle        C#m     66  low     Bo        4:30    3:20   7:50
    3  closer    All Together  G      120  high    Bo        5:00    8:10  13:10

    Total 13:10, with 2 gaps of 0:20. The window is 13:00 to 15:00.

    """
  expect run_with(gig) == CommandResult { stdout: expected }
}

test "a seed always gives the same setlist, and other seeds give the others" with scenarios {
  files = [("songs.csv", songs_csv.bytes), ("gig", "window: 0:00 to 9:00\na: any".bytes)]
  scenarios.run(main, autostart: false, files: files, () => {
    expect run_command("songs.csv gig") == run_command("songs.csv gig --seed 1")
    outputs = List.filled_by(30, seed => run_command("songs.csv gig --seed {seed}").stdout)
    expect Set.of(outputs).size == 4
  })
}

test "names a slot that no song fits, and the part that rules the last songs out" with scenarios {
  expect run_with(any_length + "a: any\nb: singer = 'Bo' and tempo > 140 and key = 'E'")
    == refused([
      "no song meets this slot's condition.",
      "  slot 2 (b): singer = 'Bo' and tempo > 140 and key = 'E'",
      "The catalog has 4 songs.",
      "  singer = 'Bo' leaves 2",
      "  tempo > 140 leaves 0",
    ])
}

test "an empty catalog fills no slot" with scenarios {
  expect run_with(any_length + "a: any", "title,key,tempo,duration,energy,singer\n") == refused([
    "no song meets this slot's condition.",
    "  slot 1 (a): any",
    "The catalog has 0 songs.",
  ])
}

test "names the slots that would have to repeat a song" with scenarios {
  expect run_with(any_length + "a: tempo > 140\nb: any\nc: key = 'E'") == refused([
    "these 2 slots have only 1 song between them.",
    "  slot 1 (a): tempo > 140",
    "  slot 3 (c): key = 'E'",
    "No song can be played twice, and all that they can have is:",
    "  Rocket",
  ])
}

test "names the slots that can't change key" with scenarios {
  expect run_with(any_length + "a: any\nb: tag = 'ballad'\nc: tempo < 80") == refused([
    "however these slots are filled, two in a row are in the same key.",
    "  slot 2 (b): tag = 'ballad'",
    "  slot 3 (c): tempo < 80",
    "The songs that they can have, by key:",
    "  C#m: Candle; Embers",
  ])
}

test "says by how much the set is too long" with scenarios {
  expect run_with("window: 5:00 to 7:09\ngap: 0:10\na: any\nb: any") == refused([
    "the set is too long for the window of 5:00 to 7:09.",
    "Even the shortest songs that fill the slots run 7:10, with 1 gap of 0:10.",
  ])
}

test "says by how much the set is too short" with scenarios {
  expect run_with("window: 9:31 to 1:00:00\na: any\nb: any") == refused([
    "the set is too short for the window of 9:31 to 1:00:00.",
    "Even the longest songs that fill the slots run 9:30.",
  ])
}

test "says when the window falls between the totals" with scenarios {
  expect run_with("window: 3:01 to 3:59\na: any") == refused([
    "the window of 3:01 to 3:59 is too narrow.",
    "The songs that fill the slots can run shorter or longer, but never add up to a time in it.",
  ])
}

test "says when the window can only be met by repeating a key" with scenarios {
  expect run_with("window: 8:15 to 8:45\na: any\nb: any") == refused([
    "every set that fits the window of 8:15 to 8:45 has two songs in a row in the same key.",
    "The keys can be kept apart if the window is wider.",
  ])
}

test "warns once of a name that no song has, and goes on" with scenarios {
  outcome = run_with(any_length + "a: tag != 'balad'\nb: tag != 'balad'")
  expect outcome.exit_code == 0
  expect outcome.stderr == "setlist: warning: the plan names the tag \"balad\", which no song has\n"
}

test "a mistake in the plan is reported with its file and line" with scenarios {
  expect run_with(any_length + "a: key < 'A'") == CommandResult {
    exit_code: 2,
    stderr: "setlist: gig, line 2: in `key < 'A'`: key can't be compared by <\n",
  }
}

test "a mistake in the catalog is reported with its file" with scenarios {
  expect run_with(any_length + "a: any", "title,key,tempo,duration,energy")
    == CommandResult { exit_code: 2, stderr: "setlist: songs.csv: the header row lacks singer\n" }
}

test "damaged files never end in a panic" (position: u16, new_char: Char?, is_plan: Bool)
    with scenarios {
  gig = any_length + "gap: 0:20\na: tempo >= 140 or not key in ('Db')\nb: tag = 'ballad'"
  var chars = (if is_plan { gig } else { songs_csv }).char_list()
  index = Int(position) % chars.size
  if new_char is some(c) { chars[index] = c } else { chars.truncate(index) }
  damaged = chars.map(c => "{c}").join("")
  outcome = if is_plan { run_with(damaged) } else { run_with(gig, damaged) }
  expect outcome.exit_code <= 2 and outcome.stdout.is_empty() == (outcome.exit_code != 0)
}

test "a song isn't played twice because one row has a curly apostrophe" with scenarios {
  songs = "{songs_csv}\nDon't Stop,A,120,3:00,high,Ann,\nDon’t Stop,D,120,3:00,high,Bo,"
  expect run_with(any_length + "a: title contains 'Stop'\nb: title contains 'Stop'", songs)
    == CommandResult {
      exit_code: 2,
      stderr: "setlist: songs.csv, line 7: \"Don’t Stop\" is already on line 6\n",
    }
}

test "a plan's straight apostrophe finds the catalog's curly one" with scenarios {
  songs = "{songs_csv}\nDon’t Stop,D,120,3:00,high,Bo,"
  outcome = run_with(any_length + `a: title = "Don't Stop"`, songs)
  expect outcome.exit_code == 0 and outcome.stdout.contains("Don’t Stop") and outcome.stderr == ""
}

const header = "title,key,tempo,duration,energy,singer,tags\n"

test "a slot that rules a tag out doesn't get a song with it on a second line" with scenarios {
  songs = header
    + "Jingle Bell Rock,D,120,2:10,high,Dana,\"rock\nxmas\"\n"
    + "Last Christmas,C,108,4:20,medium,Marcus,xmas\n"
    + "Valerie,Eb,106,3:40,medium,Dana,soul\n"
  expect run_with("window: 2:00 to 3:00\none: tag != \"xmas\"\n", songs) == refused([
    "the set is too long for the window of 2:00 to 3:00.",
    "Even the shortest songs that fill the slots run 3:40.",
  ])
}

test "line breaks, semicolons and commas separate tags, and a space doesn't" with scenarios {
  songs = header
    + "Jingle Bell Rock,D,120,2:10,high,Dana,\"rock \r\n xmas\"\n"
    + "Last Christmas,C,108,4:20,medium,Marcus,\"pop;xmas\rslow\"\n"
    + "Valerie,Eb,106,3:40,medium,Dana,\"pop, soul\n\nsingalong\n\"\n"
    + "At Last,F,87,3:00,low,Dana,\"soul\nslow dance\"\n"
  gig = """
    window: 14:00 to 15:00
    gap: 0:20
    opener: tag = "rock" and tag = "xmas"
    second: tag = "slow"
    third: tag = "slow dance"
    closer: tag = "soul" and tag = "singalong"
    """
  expected = """
    #  Slot    Song              Key  Tempo  Energy  Singer  Length  Starts   Ends
    1  opener  Jingle Bell Rock  D      120  high    Dana      2:10    0:00   2:10
    2  second  Last Christmas    C      108  medium  Marcus    4:20    2:30   6:50
    3  third   At Last           F       87  low     Dana      3:00    7:10  10:10
    4  closer  Valerie           Eb     106  medium  Dana      3:40   10:30  14:10

    Total 14:10, with 3 gaps of 0:20. The window is 14:00 to 15:00.

    """
  expect run_with(gig, songs) == CommandResult { stdout: expected }
}

test "a line break in a title or a singer is printed as a space" with scenarios {
  songs = header
    + "\"All My\nLove\",Am,92,5:50,low,\"Dana \r\n\r\n Lee\",ballad\n"
    + "Valerie,Eb,106,3:40,medium,Dana,soul\n"
  gig = """
    window: 9:00 to 10:00
    first: title = "All My Love" and singer = "Dana Lee"
    second: any
    """
  expected = """
    #  Slot    Song         Key  Tempo  Energy  Singer    Length  Starts  Ends
    1  first   All My Love  Am      92  low     Dana Lee    5:50    0:00  5:50
    2  second  Valerie      Eb     106  medium  Dana        3:40    5:50  9:30

    Total 9:30. The window is 9:00 to 10:00.

    """
  expect run_with(gig, songs) == CommandResult { stdout: expected }
}

test "and so it is when a title is refused for being listed twice" with scenarios {
  songs = header + "All My Love,Am,92,5:50,low,Dana,\n\"All My\nLove\",Am,92,5:50,low,Dana,\n"
  expect run_with(any_length + "a: any", songs) == CommandResult {
    exit_code: 2,
    stderr: "setlist: songs.csv, line 3: \"All My Love\" is already on line 2\n",
  }
}

test "a column headed tag holds the tags" with scenarios {
  songs = """
    title,key,tempo,duration,energy,singer,Tag
    Jingle Bell Rock,D,120,2:10,high,Dana,rock;xmas
    Valerie,Eb,106,3:40,medium,Dana,soul
    At Last,F,87,3:00,low,Dana,ballad
    """
  gig = """
    window: 5:00 to 8:00
    gap: 0:10
    first: not tag contains "xmas"
    second: tag = "soul"
    """
  expected = """
    #  Slot    Song     Key  Tempo  Energy  Singer  Length  Starts  Ends
    1  first   At Last  F       87  low     Dana      3:00    0:00  3:00
    2  second  Valerie  Eb     106  medium  Dana      3:40    3:10  6:50

    Total 6:50, with 1 gap of 0:10. The window is 5:00 to 8:00.

    """
  expect run_with(gig, songs) == CommandResult { stdout: expected }
}

test "a catalog with both tag and tags is refused" with scenarios {
  songs = """
    title,key,tempo,duration,energy,singer,tag,tags
    Jingle Bell Rock,D,120,2:10,high,Dana,xmas,rock
    Valerie,Eb,106,3:40,medium,Dana,soul,
    """
  expect run_with("window: 2:00 to 4:00\none: any\n", songs) == CommandResult {
    exit_code: 2,
    stderr: "setlist: songs.csv, line 1: more than one column is headed \"tag\" or \"tags\"\n",
  }
}

const three_songs = """
  title,key,tempo,duration,energy,singer,tags
  Jingle Bell Rock,D,120,2:10,high,Dana,rock
  Last Christmas,C,108,4:20,medium,Marcus,xmas
  Valerie,Eb,106,3:40,medium,Dana,soul
  """

test "a line like #2: is refused, since it may be a slot or a comment" with scenarios {
  second = each(`#2: tag = "soul"`, "  #12 : any")
  gig = "window: 2:00 to 12:00\nopener: tag = \"rock\"\n{second}\ncloser: tag = \"xmas\"\n"
  expect run_with(gig, three_songs) == CommandResult {
    exit_code: 2,
    stderr: "setlist: gig, line 3: this could be a slot or a comment. "
      + "Drop the # for a slot, or put a space after it for a comment\n",
  }
}

test "every other line that starts with # is a comment" with scenarios {
  gig = """
    #1 hits only
    window: 2:00 to 12:00
    #opener: any
    1: tag = "rock"
    # 2: any
    #2nd: any
    slot #2: tag = "xmas"
    """
  expected = """
    #  Slot     Song              Key  Tempo  Energy  Singer  Length  Starts  Ends
    1  1        Jingle Bell Rock  D      120  high    Dana      2:10    0:00  2:10
    2  slot #2  Last Christmas    C      108  medium  Marcus    4:20    2:10  6:30

    Total 6:30. The window is 2:00 to 12:00.

    """
  expect run_with(gig, three_songs) == CommandResult { stdout: expected }
}

test "a plan with no sets may have slots called [first] and break" with scenarios {
  songs = header
    + "Ain't No Sunshine,\"A\nminor\",78,2:10,low,Marcus,ballad\n"
    + "Valerie,Eb,106,3:40,medium,Dana,soul\n"
  gig = "window: 2:00 to 6:00\n# Friday\r[first]: tag = \"soul\"\nbreak: tag = \"ballad\"\n"
  expected = """
    #  Slot     Song               Key      Tempo  Energy  Singer  Length  Starts  Ends
    1  [first]  Valerie            Eb         106  medium  Dana      3:40    0:00  3:40
    2  break    Ain't No Sunshine  A minor     78  low     Marcus    2:10    3:40  5:50

    Total 5:50. The window is 2:00 to 6:00.

    """
  expect run_with(gig, songs) == CommandResult { stdout: expected }
}

const seven_songs = """
  title,key,tempo,duration,energy,singer,tags
  Johnny B. Goode,Bb,168,2:45,high,Marcus,rock
  Mr. Brightside,Db,148,3:45,high,Marcus,rock;singalong
  Valerie,Eb,106,3:40,medium,Dana,soul
  At Last,F,87,3:00,low,Dana,ballad
  Landslide,Eb,80,3:20,low,Dana,ballad
  Sweet Caroline,B,127,3:25,medium,Marcus,singalong
  Walking on Sunshine,Bb,110,4:00,high,Dana,pop
  """

test "an early set leaves a later one the song that it needs" with scenarios {
  gig = """
    gap: 0:20
    break: 15:00

    [Early]
    window: 6:00 to 7:30
    opener: tempo >= 140
    slow one: tag = "ballad"

    [Late]
    window: 7:20 to 8:00
    slow one: tag = "ballad"
    closer: tag = "singalong"
    """
  expected = """
    Early (0:00 to 6:05)
    #  Slot      Song             Key  Tempo  Energy  Singer  Length  Starts  Ends
    1  opener    Johnny B. Goode  Bb     168  high    Marcus    2:45    0:00  2:45
    2  slow one  At Last          F       87  low     Dana      3:00    3:05  6:05

    Total 6:05, with 1 gap of 0:20. The window is 6:00 to 7:30.

    Late (21:05 to 28:30)
    #  Slot      Song            Key  Tempo  Energy  Singer  Length  Starts  Ends
    1  slow one  Landslide       Eb      80  low     Dana      3:20    0:00  3:20
    2  closer    Mr. Brightside  Db     148  high    Marcus    3:45    3:40  7:25

    Total 7:25, with 1 gap of 0:20. The window is 7:20 to 8:00.

    The night runs 28:30, with 15:00 of breaks.

    """
  expect run_with(gig, seven_songs) == CommandResult { stdout: expected }
}

test "a set may have its own gap and break, and the night its own window" with scenarios {
  gig = """
    window: 1:17:35 to 1:17:35
    gap: 0:20
    break: 15:00

    [First dance]
    window: 3:00 to 3:30
    song: tag = "ballad"
    break: 45:00

    [Party]
    window: 6:00 to 8:00
    gap: 0:05
    first: tag = "soul"
    second: tempo >= 140

    [Late]
    window: 7:00 to 8:00
    first: tag = "pop"
    closer: tag = "singalong"
    """
  expected = """
    First dance (0:00 to 3:20)
    #  Slot  Song       Key  Tempo  Energy  Singer  Length  Starts  Ends
    1  song  Landslide  Eb      80  low     Dana      3:20    0:00  3:20

    Total 3:20. The window is 3:00 to 3:30.

    Party (48:20 to 54:50)
    #  Slot    Song             Key  Tempo  Energy  Singer  Length  Starts  Ends
    1  first   Valerie          Eb     106  medium  Dana      3:40    0:00  3:40
    2  second  Johnny B. Goode  Bb     168  high    Marcus    2:45    3:45  6:30

    Total 6:30, with 1 gap of 0:05. The window is 6:00 to 8:00.

    Late (1:09:50 to 1:17:35)
    #  Slot    Song                 Key  Tempo  Energy  Singer  Length  Starts  Ends
    1  first   Walking on Sunshine  Bb     110  high    Dana      4:00    0:00  4:00
    2  closer  Sweet Caroline       B      127  medium  Marcus    3:25    4:20  7:45

    Total 7:45, with 1 gap of 0:20. The window is 7:00 to 8:00.

    The night runs 1:17:35, with 1:00:00 of breaks. The window is 1:17:35 to 1:17:35.

    """
  expect run_with(gig, seven_songs, " --seed 7") == CommandResult { stdout: expected }
}

test "the first set that's impossible by itself is named" with scenarios {
  gig = """
    break: 15:00

    [Early]
    window: 3:00 to 4:00
    one: tag = "soul"

    [Late]
    window: 5:00 to 6:00
    one: tag = "soul"
    two: tag = "rock"

    [Last]
    window: 3:00 to 4:00
    one: tempo > 200
    """
  expect run_with(gig, seven_songs) == CommandResult {
    exit_code: 1,
    stderr: "No setlist for Late: the set is too long for the window of 5:00 to 6:00.\n"
      + "Even the shortest songs that fill the slots run 6:25.\n",
  }
}

test "slots of several sets that have too few songs are named with their sets" with scenarios {
  gig = """
    break: 15:00

    [Early]
    window: 5:00 to 9:00
    opener: tag = "ballad"
    closer: tag = "singalong"

    [Late]
    window: 5:00 to 9:00
    opener: tag = "singalong"
    closer: tag = "singalong"
    """
  expect run_with(gig, seven_songs) == refused([
    "these 3 slots have only 2 songs between them.",
    `  Early, slot 2 (closer): tag = "singalong"`,
    `  Late, slot 1 (opener): tag = "singalong"`,
    `  Late, slot 2 (closer): tag = "singalong"`,
    "No song can be played twice, and all that they can have is:",
    "  Mr. Brightside",
    "  Sweet Caroline",
  ])
}

test "only the sets that need the same song are named" with scenarios {
  gig = """
    break: 15:00

    [Early]
    window: 3:10 to 4:00
    slow one: tag = "ballad"

    [Middle]
    window: 2:00 to 4:00
    one: tag = "rock"

    [Late]
    window: 7:10 to 8:00
    slow one: tag = "ballad"
    second: tag = "pop"
    """
  expect run_with(gig, seven_songs)
    == refused(["these sets can't all be played without repeating a song: Early; Late."])
}

test "says when every night is too long" with scenarios {
  gig = """
    window: 15:00 to 16:19
    break: 10:00

    [Early]
    window: 3:00 to 4:00
    one: tag = "ballad"

    [Late]
    window: 3:00 to 4:00
    one: tag = "ballad"
    """
  expect run_with(gig, seven_songs)
    == refused(["the night is too long for the window of 15:00 to 16:19."])
}

test "a slot above the first set is a mistake" with scenarios {
  gig = """
    gap: 0:20
    opener: tempo >= 140
    break: 15:00
    [Early]
    window: 3:00 to 4:00
    one: any
    """
  expect run_with(gig, seven_songs) == CommandResult {
    exit_code: 2,
    stderr: "setlist: gig, line 2: this slot is above the first set\n",
  }
}

// Its nights run 17:00 with Embers, or 17:30 with Candle.
const two_sets = "break: 10:00\n[A]\n{any_length}a: key = 'E'\n[B]\n{any_length}b: tag = 'ballad'\n"

test "says when every night is too short, or the window falls between them" with scenarios {
  expect run_with("window: 17:31 to 20:00\n{two_sets}")
    == refused(["the night is too short for the window of 17:31 to 20:00."])
  expect run_with("window: 17:01 to 17:29\n{two_sets}")
    == refused(["the night's window of 17:01 to 17:29 is too narrow."])
}

test "a name that no song has gets one warning for the whole night" with scenarios {
  outcome = run_with(
    "break: 1:00\n[A]\n{any_length}a: any\n"
      + ["B", "C"].map(name => "[{name}]\n{any_length}a: tag != 'balad'\n").join("")
  )
  expect outcome.exit_code == 0
  expect outcome.stderr == "setlist: warning: the plan names the tag \"balad\", which no song has\n"
}

test "a seed always gives the same night, and other seeds shuffle all of it" with scenarios {
  gig = "break: 1:00\n[A]\n{any_length}a: any\n[B]\n{any_length}b: any"
  files = [("songs.csv", songs_csv.bytes), ("gig", gig.bytes)]
  scenarios.run(main, autostart: false, files: files, () => {
    expect run_command("songs.csv gig") == run_command("songs.csv gig --seed 1")
    outputs = List.filled_by(80, seed => run_command("songs.csv gig --seed {seed}").stdout)
    expect Set.of(outputs).size == 4 * 3
  })
}

// The songs have these keys, tempos and lengths.
fn catalog_of(rows: Str) -> Text {
  lines = rows.words().list()
  header + List.filled_by(lines.size, i => "S{i},{lines[i]},low,,\n").join("")
}

// Each of these once kept the search going for ever.
test "a night is answered even if its songs are hours long" with scenarios {
  gig = "window: 22:15:20 to 22:15:20\nbreak: 0:01\n"
    + "[A]\nwindow: 0:00 to 2:01\na: any\n[B]\nwindow: 0:00 to 24:00:00\na: any"
  songs = catalog_of("D,3,0:01 C,4,818:00 D,2,1:33 D,2,1:25 F,2,1333:20 C,3,2:01 C,4,1333:20")
  expect run_with(gig, songs)
    == refused(["the night's window of 22:15:20 to 22:15:20 is too narrow."])

  four_sets = "window: 22:14:22 to 22:14:23\nbreak: 0:01\n"
    + "[A]\nwindow: 0:00 to 22:13:25\na: any\n[B]\nwindow: 0:00 to 0:03\na: any\n"
    + "[C]\nwindow: 0:03 to 0:04\na: any\n"
    + "[D]\nwindow: 0:00 to 24:00:00\na: any\nb: tempo >= 2\nc: tempo >= 2"
  six_songs = catalog_of("E,2,1333:20 Eb,3,0:51 D,1,0:03 Eb,4,0:01 F,2,0:01 E,1,0:02")
  expect run_with(four_sets, six_songs)
    == refused(["the night is too short for the window of 22:14:22 to 22:14:23."])

  full_day = "window: 24:00:00 to 24:00:00\nbreak: 0:01\n"
    + "[A]\nwindow: 0:00 to 810:54\na: any\nb: tempo >= 2\nc: tempo >= 2\n"
    + "[B]\nwindow: 645:03 to 645:09\na: any\nb: any\nc: any\n"
    + "[C]\nwindow: 333:27 to 333:33\na: any\nb: tempo >= 2\nc: tempo >= 2"
  eleven_songs = catalog_of(
    "C#,2,0:04 F,4,146:46 F,2,144:12 F,3,0:02 C#,1,167:30 C,4,333:20 Eb,1,333:20 C,1,0:34 "
      + "C#,4,3:42 C#,1,333:20 C,1,333:22"
  )
  expect run_with(full_day, eleven_songs)
    == refused(["these sets can't all be played without repeating a song: B; C."])
}

const wedding_songs = """
  title,key,tempo,duration,energy,singer,tags
  At Last,F,87,3:00,low,Dana,ballad
  Wonderful Tonight,G,95,3:45,low,Marcus,ballad
  Valerie,Eb,106,3:40,medium,Dana,soul
  Mr. Brightside,Db,148,3:45,high,Marcus,rock
  September,A,126,3:35,high,Dana,disco
  Sweet Caroline,B,127,3:25,medium,Marcus,singalong
  """

test "a set runs straight on after a break of 0:00" with scenarios {
  gig = """
    gap: 0:20
    break: 20:00

    [First dance]
    window: 2:30 to 3:30
    song: title = "At Last"
    break: 0:00

    [Party]
    window: 7:00 to 8:00
    opener: tempo >= 140
    second: tag = "disco"

    [Late]
    window: 7:00 to 8:00
    first: tag = "soul"
    closer: tag = "singalong"
    """
  expected = """
    First dance (0:00 to 3:00)
    #  Slot  Song     Key  Tempo  Energy  Singer  Length  Starts  Ends
    1  song  At Last  F       87  low     Dana      3:00    0:00  3:00

    Total 3:00. The window is 2:30 to 3:30.

    Party (3:00 to 10:40, straight on)
    #  Slot    Song            Key  Tempo  Energy  Singer  Length  Starts  Ends
    1  opener  Mr. Brightside  Db     148  high    Marcus    3:45    0:00  3:45
    2  second  September       A      126  high    Dana      3:35    4:05  7:40

    Total 7:40, with 1 gap of 0:20. The window is 7:00 to 8:00.

    Late (30:40 to 38:05)
    #  Slot    Song            Key  Tempo  Energy  Singer  Length  Starts  Ends
    1  first   Valerie         Eb     106  medium  Dana      3:40    0:00  3:40
    2  closer  Sweet Caroline  B      127  medium  Marcus    3:25    4:00  7:25

    Total 7:25, with 1 gap of 0:20. The window is 7:00 to 8:00.

    The night runs 38:05, with 20:00 of breaks.

    """
  expect run_with(gig, wedding_songs) == CommandResult { stdout: expected }
}

test "a night with no breaks leaves them out of its last line" with scenarios {
  gig = """
    window: 10:40 to 10:40
    gap: 0:20
    break: 0:00

    [First dance]
    window: 2:30 to 3:30
    song: title = "At Last"

    [Party]
    window: 7:00 to 8:00
    opener: tempo >= 140
    second: tag = "disco"
    """
  expected = """
    First dance (0:00 to 3:00)
    #  Slot  Song     Key  Tempo  Energy  Singer  Length  Starts  Ends
    1  song  At Last  F       87  low     Dana      3:00    0:00  3:00

    Total 3:00. The window is 2:30 to 3:30.

    Party (3:00 to 10:40, straight on)
    #  Slot    Song            Key  Tempo  Energy  Singer  Length  Starts  Ends
    1  opener  Mr. Brightside  Db     148  high    Marcus    3:45    0:00  3:45
    2  second  September       A      126  high    Dana      3:35    4:05  7:40

    Total 7:40, with 1 gap of 0:20. The window is 7:00 to 8:00.

    The night runs 10:40. The window is 10:40 to 10:40.

    """
  expect run_with(gig, wedding_songs) == CommandResult { stdout: expected }
}

test "several sets may run on, each with its own gap" with scenarios {
  gig = """
    gap: 0:20
    break: 0:00

    [Dinner]
    window: 3:00 to 4:00
    slow one: tag = "ballad"
    break: 15:00

    [First dance]
    window: 2:30 to 3:30
    song: title = "At Last"

    [Party]
    window: 7:00 to 8:00
    gap: 0:05
    opener: tempo >= 140
    second: tag = "disco"

    [Late]
    window: 7:00 to 8:00
    first: tag = "soul"
    closer: tag = "singalong"
    """
  expected = """
    Dinner (0:00 to 3:45)
    #  Slot      Song               Key  Tempo  Energy  Singer  Length  Starts  Ends
    1  slow one  Wonderful Tonight  G       95  low     Marcus    3:45    0:00  3:45

    Total 3:45. The window is 3:00 to 4:00.

    First dance (18:45 to 21:45)
    #  Slot  Song     Key  Tempo  Energy  Singer  Length  Starts  Ends
    1  song  At Last  F       87  low     Dana      3:00    0:00  3:00

    Total 3:00. The window is 2:30 to 3:30.

    Party (21:45 to 29:10, straight on)
    #  Slot    Song            Key  Tempo  Energy  Singer  Length  Starts  Ends
    1  opener  Mr. Brightside  Db     148  high    Marcus    3:45    0:00  3:45
    2  second  September       A      126  high    Dana      3:35    3:50  7:25

    Total 7:25, with 1 gap of 0:05. The window is 7:00 to 8:00.

    Late (29:10 to 36:35, straight on)
    #  Slot    Song            Key  Tempo  Energy  Singer  Length  Starts  Ends
    1  first   Valerie         Eb     106  medium  Dana      3:40    0:00  3:40
    2  closer  Sweet Caroline  B      127  medium  Marcus    3:25    4:00  7:25

    Total 7:25, with 1 gap of 0:20. The window is 7:00 to 8:00.

    The night runs 36:35, with 15:00 of breaks.

    """
  expect run_with(gig, wedding_songs) == CommandResult { stdout: expected }
}

test "no gap is counted where a set runs straight on" with scenarios {
  gig = """
    window: 10:41 to 12:00
    gap: 0:20
    break: 0:00

    [First dance]
    window: 2:30 to 3:30
    song: title = "At Last"

    [Party]
    window: 7:00 to 8:00
    opener: tempo >= 140
    second: tag = "disco"
    """
  expect run_with(gig, wedding_songs)
    == refused(["the night is too short for the window of 10:41 to 12:00."])
}

test "the last set can't have a break, even of 0:00" with scenarios {
  gig = """
    break: 20:00

    [First dance]
    window: 2:30 to 3:30
    song: title = "At Last"
    break: 0:00

    [Party]
    window: 7:00 to 8:00
    opener: tempo >= 140
    second: tag = "disco"
    break: 0:00
    """
  expect run_with(gig, wedding_songs) == CommandResult {
    exit_code: 2,
    stderr: "setlist: gig, line 12: the last set can't have a break after it\n",
  }
}

test "a break that's left out isn't taken to be 0:00" with scenarios {
  gig = """
    [First dance]
    window: 2:30 to 3:30
    song: title = "At Last"
    break: 0:00

    [Party]
    window: 7:00 to 8:00
    opener: tempo >= 140
    second: tag = "disco"

    [Late]
    window: 7:00 to 8:00
    first: tag = "soul"
    closer: tag = "singalong"
    """
  expect run_with(gig, wedding_songs) == CommandResult {
    exit_code: 2,
    stderr: "setlist: gig, line 11: there's no break between \"Party\" and this set. "
      + "Add a line like break: 20:00\n",
  }
}

// Candle and Embers are in one key, however it's spelled.
fn after_candle(pause: Str, opener: Str) -> Text {
  "break: {pause}\n[Dance]\n{any_length}a: title = 'Candle'\n[Party]\n{any_length}b: {opener}\n"
}

test "a set that runs straight on doesn't begin in the key that the last one ended in"
    with scenarios {
  gig = after_candle("0:00", "singer = 'Ann'")
  expect run_with(gig, options: " --seed {each(0..12)}").stdout.contains("Rocket")
}

test "says when sets can only meet in one key" with scenarios {
  expect run_with(after_candle("0:01", "tag = 'ballad'")).stdout.contains("Embers")
  expect run_with(after_candle("0:00", "tag = 'ballad'")) == refused([
    "these sets can't all be played without two songs in a row in the same key: Dance; Party.",
    "They could be played with breaks between them, instead of running straight on.",
  ])
}

test "keys aren't blamed when a break wouldn't help" with scenarios {
  gig = "break: 0:00\n[A]\nwindow: 4:30 to 4:30\na: any\n[B]\nwindow: 4:30 to 4:30\nb: any"
  expect run_with(gig)
    == refused(["these sets can't all be played without repeating a song: A; B."])
}

test "sets aren't in a row when there's another between them" with scenarios {
  ballad = "{any_length}a: tag = 'ballad'\n"
  gig = "break: 0:00\n[A]\n{ballad}[B]\nwindow: 3:00 to 3:00\na: any\n[C]\n{ballad}"
  expect run_with(gig).exit_code == 0
  expect run_with("{gig}[D]\nwindow: 3:00 to 3:00\na: any")
    == refused(["these sets can't all be played without repeating a song: B; D."])
}

test "a night's window can't be met by running on in one key" with scenarios {
  expect run_with("window: 8:30 to 8:30\n{after_candle("0:00", "singer = 'Ann'")}")
    == refused(["the night is too short for the window of 8:30 to 8:30."])
}

test "a catalog with Don't Stop twice is refused, whichever mark is its apostrophe" with scenarios {
  songs = header + "Don't Stop,E,119,3:10,high,Dana,\nDon`t Stop,G,119,3:10,high,Jo,\n"
  expect run_with("window: 0:00 to 20:00\none: any\ntwo: any\n", songs) == CommandResult {
    exit_code: 2,
    stderr: "setlist: songs.csv, line 3: \"Don`t Stop\" is already on line 2\n",
  }
}

test "accents match apostrophes, a minus or a bar a hyphen, and all print as typed" with scenarios {
  songs = header
    + "Don´t Stop,E,119,3:10,high,Dana,\n"
    + "\"Ob−La−Di, Ob―La―Da\",Bb,113,3:05,medium,Jo,\n"
    + "Ain`t No Sunshine,Am,78,2:10,low,Marcus,\n"
    + "Dont Stop,G,100,4:00,medium,Dana,\n"
  gig = """
    window: 0:00 to 20:00
    one: title = "Don't Stop"
    two: title = "Ob-La-Di, Ob-La-Da"
    three: title contains "ain´t"
    """
  expected = """
    #  Slot   Song                Key  Tempo  Energy  Singer  Length  Starts  Ends
    1  one    Don´t Stop          E      119  high    Dana      3:10    0:00  3:10
    2  two    Ob−La−Di, Ob―La―Da  Bb     113  medium  Jo        3:05    3:10  6:15
    3  three  Ain`t No Sunshine   Am      78  low     Marcus    2:10    6:15  8:25

    Total 8:25. The window is 0:00 to 20:00.

    """
  expect run_with(gig, songs) == CommandResult { stdout: expected }
}

test "a space at the end of a whole name is ignored, and one in a piece isn't" with scenarios {
  songs = """
    title,key,tempo,duration,energy,singer,tags
    At Last,F,87,3:00,low,Dana,ballad
    Valerie,Eb,106,3:40,medium,Dana,soul
    Proud Mary,D,171,4:55,high,Jo,soul
    Wonderful Tonight,G,95,3:45,low,Jo,ballad
    Lovely Day,E,98,4:15,medium,Marcus,pop
    Love Shack,C,133,5:20,high,Marcus,pop
    """
  gig = """
    window: 0:00 to 20:00
    one: title = "At Last "
    two: singer in (" Jo", "Lee ") and tag != "ballad "
    three: title starts_with "love "
    """
  expected = """
    #  Slot   Song        Key  Tempo  Energy  Singer  Length  Starts   Ends
    1  one    At Last     F       87  low     Dana      3:00    0:00   3:00
    2  two    Proud Mary  D      171  high    Jo        4:55    3:00   7:55
    3  three  Love Shack  C      133  high    Marcus    5:20    7:55  13:15

    Total 13:15. The window is 0:00 to 20:00.

    """
  expect run_with(gig, songs) == CommandResult {
    stdout: expected,
    stderr: "setlist: warning: the plan names the singer \"lee\", which no song has\n",
  }
}

test "ditto marks are refused, since they'd hide the song between them" with scenarios {
  songs = """
    title,key,tempo,duration,energy,singer,tags
    Last Christmas,D,107,4:20,medium,Jo,xmas
    Jingle Bell Rock,C,120,2:10,high,",xmas
    Proud Mary,D,171,4:55,high,",rock
    """
  gig = "window: 0:00 to 20:00\nopener: energy = \"high\" and tag != \"xmas\"\n"
  expect run_with(gig, songs) == CommandResult {
    exit_code: 2,
    stderr: "setlist: songs.csv, line 3: a \" in this row starts a cell that runs into a later row. "
      + "Is it a ditto mark? If so, write out what it stands for\n",
  }
}

test "other cells with line breaks, separators or quotes are read" with scenarios {
  songs = header
    + "At Last,F,87,3:00,low,Dana,\"\nballad\n\"\n"
    + "Valerie,Eb,106,3:40,medium,\"\"\"\",\"soul,\npop,\"\n"
    + "Proud Mary,D,171,4:55,high,Jo,\",rock,\"\n"
  gig = "window: 0:00 to 20:00\none: tag = 'ballad'\ntwo: tag = 'pop'\nthree: tag = 'rock'\n"
  expected = """
    #  Slot   Song        Key  Tempo  Energy  Singer  Length  Starts   Ends
    1  one    At Last     F       87  low     Dana      3:00    0:00   3:00
    2  two    Valerie     Eb     106  medium  "         3:40    3:00   6:40
    3  three  Proud Mary  D      171  high    Jo        4:55    6:40  11:35

    Total 11:35. The window is 0:00 to 20:00.

    """
  expect run_with(gig, songs) == CommandResult { stdout: expected }
}

// The songs go round five keys.
fn catalog_of_lengths(lengths: [Int]) -> Text {
  rows = List.filled_by(lengths.size, i => {
    "S{i},{["G", "A", "D", "E", "C"][i % 5]},120,{model.clock(lengths[i])},low,Dana,\n"
  })

  header + rows.join("")
}

fn set_of_any(name: Str, window: Str, slots: Size) -> Text {
  "[{name}]\nwindow: {window}\n" + "song: any\n".repeat(slots)
}

test "a night is too short if no song fills the encore to the end of its window" with scenarios {
  songs = catalog_of_lengths(List.filled_by(40, i => 150 + i * 71 % 181))
  gig = "window: 2:05:00 to 2:10:00\ngap: 0:20\nbreak: 15:00\n"
    + set_of_any("Early", "40:00 to 45:00", 10)
    + set_of_any("Late", "40:00 to 45:00", 10)
    + set_of_any("Encore", "3:00 to 5:00", 1)
  expect run_with(gig, songs, " --seed {each(1..4)}")
    == refused(["the night is too short for the window of 2:05:00 to 2:10:00."])
}

// All but one in eight are rounded to 15 seconds.
fn mostly_rounded(count: Size) -> Text {
  catalog_of_lengths(
    List.filled_by(count, i => 150 + if i % 8 > 0 { i * 7 % 13 * 15 } else { i * 101 % 181 })
  )
}

fn four_45s(window: Str) -> Text {
  sets = [1, 2, 3, 4].map(number => set_of_any("Set {number}", "45:00 to 50:00", 11))
  "window: {window}\ngap: 0:20\nbreak: 15:00\n{sets.join("")}"
}

test "four 45s are done in 3:45 if there are enough odd lengths to go round" with scenarios {
  outcome = run_with(four_45s("3:40:00 to 3:45:00"), mostly_rounded(150), " --seed {each(1..4)}")
  expect outcome.exit_code == 0 and outcome.stdout.count("Total 45:00,") == 4
  expect outcome.stdout.contains("The night runs 3:45:00,")
}

test "and they're too long if there aren't, or with a second less" with scenarios {
  (count, window) = each((100, "3:40:00 to 3:45:00"), (150, "3:40:00 to 3:44:59"))
  expect run_with(four_45s(window), mostly_rounded(count), " --seed {each(1..4)}")
    == refused(["the night is too long for the window of {window}."])
}

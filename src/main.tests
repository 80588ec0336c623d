// These tests run the real main on a simulated machine.
import server/scenarios { CommandResult, run_command }

const songs_csv = """
  title,key,tempo,duration,energy,singer,tags
  Rocket,E,160,3:00,high,Ann,
  Candle,C#m,66,4:30,low,Bo,ballad
  Embers,Dbm,70,4:00,low,Ann,ballad
  All Together,G,120,5:00,high,Bo,singalong
  """

fn run_with(plan_text: Str, catalog_text: Str = songs_csv) -> CommandResult {
  var outcome = CommandResult {}
  files = [("songs.csv", catalog_text), ("gig", plan_text)]
  scenarios.run(main, autostart: false, files: files.map(x => (x.0, x.1.bytes)), () => {
    outcome = run_command("songs.csv gig")
  })

  outcome
}

fn refused(lines: [Text]) -> CommandResult {
  CommandResult { exit_code: 1, stderr: "No setlist: {lines.join("\n")}\n" }
}

const any_length = "window: 0:00 to 60:00\n"

test "prints the setlist with its running times" with scenarios {
  gig = """
    window: 13:00 to 15:00
    gap: 0:20
    opener: tempo >= 140 and energy = "high"
    slow one: tag = "ballad"
    closer: tag = "singalong"
    """
  expected = """
    #  Slot      Song          Key  Tempo  Energy  Singer  Length  Starts   Ends
    1  opener    Rocket        E      160  high    Ann       3:00    0:00   3:00
    2  slow one  Candle        C#m     66  low     Bo        4:30    3:20   7:50
    3  closer    All Together  G      120  high    Bo        5:00    8:10  13:10

    Total 13:10, with 2 gaps of 0:20. The window is 13:00 to 15:00.

    """
  expect run_with(gig) == CommandResult { stdout: expected }
}

test "a seed always gives the same setlist, and other seeds give the others" with scenarios {
  files = [("songs.csv", songs_csv.bytes), ("gig", "window: 0:00 to 9:00\na: any".bytes)]
  scenarios.run(main, autostart: false, files: files, () => {
    expect run_command("songs.csv gig") == run_command("songs.csv gig --seed 1")
    outputs = List.filled_by(30, seed => run_command("songs.csv gig --seed {seed}").stdout)
    expect Set.of(outputs).size == 4
  })
}

test "names a slot that no song fits, and the part that rules the last songs out" with scenarios {
  expect run_with(any_length + "a: any\nb: singer = 'Bo' and tempo > 140 and key = 'E'")
    == refused([
      "no song meets this slot's condition.",
      "  slot 2 (b): singer = 'Bo' and tempo > 140 and key = 'E'",
      "The catalog has 4 songs.",
      "  singer = 'Bo' leaves 2",
      "  tempo > 140 leaves 0",
    ])
}

test "an empty catalog fills no slot" with scenarios {
  expect run_with(any_length + "a: any", "title,key,tempo,duration,energy,singer\n") == refused([
    "no song meets this slot's condition.",
    "  slot 1 (a): any",
    "The catalog has 0 songs.",
  ])
}

test "names the slots that would have to repeat a song" with scenarios {
  expect run_with(any_length + "a: tempo > 140\nb: any\nc: key = 'E'") == refused([
    "these 2 slots have only 1 song between them.",
    "  slot 1 (a): tempo > 140",
    "  slot 3 (c): key = 'E'",
    "No song can be played twice, and all that they can have is:",
    "  Rocket",
  ])
}

test "names the slots that can't change key" with scenarios {
  expect run_with(any_length + "a: any\nb: tag = 'ballad'\nc: tempo < 80") == refused([
    "however these slots are filled, two in a row are in the same key.",
    "  slot 2 (b): tag = 'ballad'",
    "  slot 3 (c): tempo < 80",
    "The songs that they can have, by key:",
    "  C#m: Candle; Embers",
  ])
}

test "says by how much the set is too long" with scenarios {
  expect run_with("window: 5:00 to 7:09\ngap: 0:10\na: any\nb: any") == refused([
    "the set is too long for the window of 5:00 to 7:09.",
    "Even the shortest songs that fill the slots run 7:10, with 1 gap of 0:10.",
  ])
}

test "says by how much the set is too short" with scenarios {
  expect run_with("window: 9:31 to 1:00:00\na: any\nb: any") == refused([
    "the set is too short for the window of 9:31 to 1:00:00.",
    "Even the longest songs that fill the slots run 9:30.",
  ])
}

test "says when the window falls between the totals" with scenarios {
  expect run_with("window: 3:01 to 3:59\na: any") == refused([
    "the window of 3:01 to 3:59 is too narrow.",
    "The songs that fill the slots can run shorter or longer, but never add up to a time in it.",
  ])
}

test "says when the window can only be met by repeating a key" with scenarios {
  expect run_with("window: 8:15 to 8:45\na: any\nb: any") == refused([
    "every set that fits the window of 8:15 to 8:45 has two songs in a row in the same key.",
    "The keys can be kept apart if the window is wider.",
  ])
}

test "warns once of a name that no song has, and goes on" with scenarios {
  outcome = run_with(any_length + "a: tag != 'balad'\nb: tag != 'balad'")
  expect outcome.exit_code == 0
  expect outcome.stderr == "setlist: warning: the plan names the tag \"balad\", which no song has\n"
}

test "a mistake in the plan is reported with its file and line" with scenarios {
  expect run_with(any_length + "a: key < 'A'") == CommandResult {
    exit_code: 2,
    stderr: "setlist: gig, line 2: in `key < 'A'`: key can't be compared by <\n",
  }
}

test "a mistake in the catalog is reported with its file" with scenarios {
  expect run_with(any_length + "a: any", "title,key,tempo,duration,energy")
    == CommandResult { exit_code: 2, stderr: "setlist: songs.csv: the header row lacks singer\n" }
}

test "damaged files never end in a panic" (position: u16, new_char: Char?, is_plan: Bool)
    with scenarios {
  gig = any_length + "gap: 0:20\na: tempo >= 140 or not key in ('Db')\nb: tag = 'ballad'"
  var chars = (if is_plan { gig } else { songs_csv }).char_list()
  index = Int(position) % chars.size
  if new_char is some(c) { chars[index] = c } else { chars.truncate(index) }
  damaged = chars.map(c => "{c}").join("")
  outcome = if is_plan { run_with(damaged) } else { run_with(gig, damaged) }
  expect outcome.exit_code <= 2 and outcome.stdout.is_empty() == (outcome.exit_code != 0)
}

test "a song isn't played twice because one row has a curly apostrophe" with scenarios {
  songs = "{songs_csv}\nDon't Stop,A,120,3:00,high,Ann,\nDon’t Stop,D,120,3:00,high,Bo,"
  expect run_with(any_length + "a: title contains 'Stop'\nb: title contains 'Stop'", songs)
    == CommandResult {
      exit_code: 2,
      stderr: "setlist: songs.csv, line 7: \"Don’t Stop\" is already on line 6\n",
    }
}

test "a plan's straight apostrophe finds the catalog's curly one" with scenarios {
  songs = "{songs_csv}\nDon’t Stop,D,120,3:00,high,Bo,"
  outcome = run_with(any_length + `a: title = "Don't Stop"`, songs)
  expect outcome.exit_code == 0 and outcome.stdout.contains("Don’t Stop") and outcome.stderr == ""
}

const header = "title,key,tempo,duration,energy,singer,tags\n"

test "a slot that rules a tag out doesn't get a song with it on a second line" with scenarios {
  songs = header
    + "Jingle Bell Rock,D,120,2:10,high,Dana,\"rock\nxmas\"\n"
    + "Last Christmas,C,108,4:20,medium,Marcus,xmas\n"
    + "Valerie,Eb,106,3:40,medium,Dana,soul\n"
  expect run_with("window: 2:00 to 3:00\none: tag != \"xmas\"\n", songs) == refused([
    "the set is too long for the window of 2:00 to 3:00.",
    "Even the shortest songs that fill the slots run 3:40.",
  ])
}

test "line breaks, semicolons and commas separate tags, and a space doesn't" with scenarios {
  songs = header
    + "Jingle Bell Rock,D,120,2:10,high,Dana,\"rock \r\n xmas\"\n"
    + "Last Christmas,C,108,4:20,medium,Marcus,\"pop;xmas\rslow\"\n"
    + "Valerie,Eb,106,3:40,medium,Dana,\"pop, soul\n\nsingalong\n\"\n"
    + "At Last,F,87,3:00,low,Dana,\"soul\nslow dance\"\n"
  gig = """
    window: 14:00 to 15:00
    gap: 0:20
    opener: tag = "rock" and tag = "xmas"
    second: tag = "slow"
    third: tag = "slow dance"
    closer: tag = "soul" and tag = "singalong"
    """
  expected = """
    #  Slot    Song              Key  Tempo  Energy  Singer  Length  Starts   Ends
    1  opener  Jingle Bell Rock  D      120  high    Dana      2:10    0:00   2:10
    2  second  Last Christmas    C      108  medium  Marcus    4:20    2:30   6:50
    3  third   At Last           F       87  low     Dana      3:00    7:10  10:10
    4  closer  Valerie           Eb     106  medium  Dana      3:40   10:30  14:10

    Total 14:10, with 3 gaps of 0:20. The window is 14:00 to 15:00.

    """
  expect run_with(gig, songs) == CommandResult { stdout: expected }
}

test "a line break in a title or a singer is printed as a space" with scenarios {
  songs = header
    + "\"All My\nLove\",Am,92,5:50,low,\"Dana \r\n\r\n Lee\",ballad\n"
    + "Valerie,Eb,106,3:40,medium,Dana,soul\n"
  gig = """
    window: 9:00 to 10:00
    first: title = "All My Love" and singer = "Dana Lee"
    second: any
    """
  expected = """
    #  Slot    Song         Key  Tempo  Energy  Singer    Length  Starts  Ends
    1  first   All My Love  Am      92  low     Dana Lee    5:50    0:00  5:50
    2  second  Valerie      Eb     106  medium  Dana        3:40    5:50  9:30

    Total 9:30. The window is 9:00 to 10:00.

    """
  expect run_with(gig, songs) == CommandResult { stdout: expected }
}

test "and so it is when a title is refused for being listed twice" with scenarios {
  songs = header + "All My Love,Am,92,5:50,low,Dana,\n\"All My\nLove\",Am,92,5:50,low,Dana,\n"
  expect run_with(any_length + "a: any", songs) == CommandResult {
    exit_code: 2,
    stderr: "setlist: songs.csv, line 3: \"All My Love\" is already on line 2\n",
  }
}

test "a column headed tag holds the tags" with scenarios {
  songs = """
    title,key,tempo,duration,energy,singer,Tag
    Jingle Bell Rock,D,120,2:10,high,Dana,rock;xmas
    Valerie,Eb,106,3:40,medium,Dana,soul
    At Last,F,87,3:00,low,Dana,ballad
    """
  gig = """
    window: 5:00 to 8:00
    gap: 0:10
    first: not tag contains "xmas"
    second: tag = "soul"
    """
  expected = """
    #  Slot    Song     Key  Tempo  Energy  Singer  Length  Starts  Ends
    1  first   At Last  F       87  low     Dana      3:00    0:00  3:00
    2  second  Valerie  Eb     106  medium  Dana      3:40    3:10  6:50

    Total 6:50, with 1 gap of 0:10. The window is 5:00 to 8:00.

    """
  expect run_with(gig, songs) == CommandResult { stdout: expected }
}

test "a catalog with both tag and tags is refused" with scenarios {
  songs = """
    title,key,tempo,duration,energy,singer,tag,tags
    Jingle Bell Rock,D,120,2:10,high,Dana,xmas,rock
    Valerie,Eb,106,3:40,medium,Dana,soul,
    """
  expect run_with("window: 2:00 to 4:00\none: any\n", songs) == CommandResult {
    exit_code: 2,
    stderr: "setlist: songs.csv, line 1: more than one column is headed \"tag\" or \"tags\"\n",
  }
}

const three_songs = """
  title,key,tempo,duration,energy,singer,tags
  Jingle Bell Rock,D,120,2:10,high,Dana,rock
  Last Christmas,C,108,4:20,medium,Marcus,xmas
  Valerie,Eb,106,3:40,medium,Dana,soul
  """

test "a line like #2: is refused, since it may be a slot or a comment" with scenarios {
  second = each(`#2: tag = "soul"`, "  #12 : any")
  gig = "window: 2:00 to 12:00\nopener: tag = \"rock\"\n{second}\ncloser: tag = \"xmas\"\n"
  expect run_with(gig, three_songs) == CommandResult {
    exit_code: 2,
    stderr: "setlist: gig, line 3: this could be a slot or a comment. "
      + "Drop the # for a slot, or put a space after it for a comment\n",
  }
}

test "every other line that starts with # is a comment" with scenarios {
  gig = """
    #1 hits only
    window: 2:00 to 12:00
    #opener: any
    1: tag = "rock"
    # 2: any
    #2nd: any
    slot #2: tag = "xmas"
    """
  expected = """
    #  Slot     Song              Key  Tempo  Energy  Singer  Length  Starts  Ends
    1  1        Jingle Bell Rock  D      120  high    Dana      2:10    0:00  2:10
    2  slot #2  Last Christmas    C      108  medium  Marcus    4:20    2:10  6:30

    Total 6:30. The window is 2:00 to 12:00.

    """
  expect run_with(gig, three_songs) == CommandResult { stdout: expected }
}

test "a plan with no sets may have slots called [first] and break" with scenarios {
  songs = header
    + "Ain't No Sunshine,\"A\nminor\",78,2:10,low,Marcus,ballad\n"
    + "Valerie,Eb,106,3:40,medium,Dana,soul\n"
  gig = "window: 2:00 to 6:00\n# Friday\r[first]: tag = \"soul\"\nbreak: tag = \"ballad\"\n"
  expected = """
    #  Slot     Song               Key      Tempo  Energy  Singer  Length  Starts  Ends
    1  [first]  Valerie            Eb         106  medium  Dana      3:40    0:00  3:40
    2  break    Ain't No Sunshine  A minor     78  low     Marcus    2:10    3:40  5:50

    Total 5:50. The window is 2:00 to 6:00.

    """
  expect run_with(gig, songs) == CommandResult { stdout: expected }
}

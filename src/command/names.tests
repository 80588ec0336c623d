// How titles, singers and tags may be typed: their marks, spaces and line breaks, and the warning
// for one that no song has.
import server/scenarios { CommandResult }
import ../main { any_length, header, run_with, songs_csv }

test "a song isn't played twice because one row has a curly apostrophe" with scenarios {
  songs = "{songs_csv}\nDon't Stop,A,120,3:00,high,Ann,\nDon’t Stop,D,120,3:00,high,Bo,"
  expect run_with(any_length + "a: title contains 'Stop'\nb: title contains 'Stop'", songs)
    == CommandResult {
      exit_code: 2,
      stderr: "setlist: songs.csv, line 7: \"Don’t Stop\" is already on line 6\n",
    }
}

test "a catalog with Don't Stop twice is refused, whichever mark is its apostrophe" with scenarios {
  songs = header + "Don't Stop,E,119,3:10,high,Dana,\nDon`t Stop,G,119,3:10,high,Jo,\n"
  expect run_with("window: 0:00 to 20:00\none: any\ntwo: any\n", songs) == CommandResult {
    exit_code: 2,
    stderr: "setlist: songs.csv, line 3: \"Don`t Stop\" is already on line 2\n",
  }
}

test "a plan's straight apostrophe finds the catalog's curly one" with scenarios {
  songs = "{songs_csv}\nDon’t Stop,D,120,3:00,high,Bo,"
  outcome = run_with(any_length + `a: title = "Don't Stop"`, songs)
  expect outcome.exit_code == 0 and outcome.stdout.contains("Don’t Stop") and outcome.stderr == ""
}

test "accents match apostrophes, a minus or a bar a hyphen, and all print as typed" with scenarios {
  songs = header
    + "Don´t Stop,E,119,3:10,high,Dana,\n"
    + "\"Ob−La−Di, Ob―La―Da\",Bb,113,3:05,medium,Jo,\n"
    + "Ain`t No Sunshine,Am,78,2:10,low,Marcus,\n"
    + "Dont Stop,G,100,4:00,medium,Dana,\n"
  gig = """
    window: 0:00 to 20:00
    one: title = "Don't Stop"
    two: title = "Ob-La-Di, Ob-La-Da"
    three: title contains "ain´t"
    """
  expected = """
    #  Slot   Song                Key  Tempo  Energy  Singer  Length  Starts  Ends
    1  one    Don´t Stop          E      119  high    Dana      3:10    0:00  3:10
    2  two    Ob−La−Di, Ob―La―Da  Bb     113  medium  Jo        3:05    3:10  6:15
    3  three  Ain`t No Sunshine   Am      78  low     Marcus    2:10    6:15  8:25

    Total 8:25. The window is 0:00 to 20:00.

    """
  expect run_with(gig, songs) == CommandResult { stdout: expected }
}

test "a space at the end of a whole name is ignored, and one in a piece isn't" with scenarios {
  songs = """
    title,key,tempo,duration,energy,singer,tags
    At Last,F,87,3:00,low,Dana,ballad
    Valerie,Eb,106,3:40,medium,Dana,soul
    Proud Mary,D,171,4:55,high,Jo,soul
    Wonderful Tonight,G,95,3:45,low,Jo,ballad
    Lovely Day,E,98,4:15,medium,Marcus,pop
    Love Shack,C,133,5:20,high,Marcus,pop
    """
  gig = """
    window: 0:00 to 20:00
    one: title = "At Last "
    two: singer in (" Jo", "Lee ") and tag != "ballad "
    three: title starts_with "love "
    """
  expected = """
    #  Slot   Song        Key  Tempo  Energy  Singer  Length  Starts   Ends
    1  one    At Last     F       87  low     Dana      3:00    0:00   3:00
    2  two    Proud Mary  D      171  high    Jo        4:55    3:00   7:55
    3  three  Love Shack  C      133  high    Marcus    5:20    7:55  13:15

    Total 13:15. The window is 0:00 to 20:00.

    """
  expect run_with(gig, songs) == CommandResult {
    stdout: expected,
    stderr: "setlist: warning: the plan names the singer \"lee\", which no song has\n",
  }
}

test "a line break in a title or a singer is printed as a space" with scenarios {
  songs = header
    + "\"All My\nLove\",Am,92,5:50,low,\"Dana \r\n\r\n Lee\",ballad\n"
    + "Valerie,Eb,106,3:40,medium,Dana,soul\n"
  gig = """
    window: 9:00 to 10:00
    first: title = "All My Love" and singer = "Dana Lee"
    second: any
    """
  expected = """
    #  Slot    Song         Key  Tempo  Energy  Singer    Length  Starts  Ends
    1  first   All My Love  Am      92  low     Dana Lee    5:50    0:00  5:50
    2  second  Valerie      Eb     106  medium  Dana        3:40    5:50  9:30

    Total 9:30. The window is 9:00 to 10:00.

    """
  expect run_with(gig, songs) == CommandResult { stdout: expected }
}

test "a title that's listed twice is refused with its line break as a space" with scenarios {
  songs = header + "All My Love,Am,92,5:50,low,Dana,\n\"All My\nLove\",Am,92,5:50,low,Dana,\n"
  expect run_with(any_length + "a: any", songs) == CommandResult {
    exit_code: 2,
    stderr: "setlist: songs.csv, line 3: \"All My Love\" is already on line 2\n",
  }
}

test "warns once of a name that no song has, and goes on" with scenarios {
  outcome = run_with(any_length + "a: tag != 'balad'\nb: tag != 'balad'")
  expect outcome.exit_code == 0
  expect outcome.stderr == "setlist: warning: the plan names the tag \"balad\", which no song has\n"
}

test "a name that no song has gets one warning for the whole night" with scenarios {
  outcome = run_with(
    "break: 1:00\n[A]\n{any_length}a: any\n"
      + ["B", "C"].map(name => "[{name}]\n{any_length}a: tag != 'balad'\n").join("")
  )
  expect outcome.exit_code == 0
  expect outcome.stderr == "setlist: warning: the plan names the tag \"balad\", which no song has\n"
}

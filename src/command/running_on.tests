// Sets that run straight on, after a break of 0:00.
import server/scenarios { CommandResult }
import ../main { any_length, refused, run_with, six_songs }

const wedding_songs = """
  title,key,tempo,duration,energy,singer,tags
  At Last,F,87,3:00,low,Dana,ballad
  Wonderful Tonight,G,95,3:45,low,Marcus,ballad
  Valerie,Eb,106,3:40,medium,Dana,soul
  Mr. Brightside,Db,148,3:45,high,Marcus,rock
  September,A,126,3:35,high,Dana,disco
  Sweet Caroline,B,127,3:25,medium,Marcus,singalong
  """

// Candle and Embers are in one key, however it's spelled.
fn after_candle(pause: Str, opener: Str) -> Text {
  "break: {pause}\n[Dance]\n{any_length}a: title = 'Candle'\n[Party]\n{any_length}b: {opener}\n"
}

test "a set runs straight on after a break of 0:00" with scenarios {
  gig = """
    gap: 0:20
    break: 20:00

    [First dance]
    window: 2:30 to 3:30
    song: title = "At Last"
    break: 0:00

    [Party]
    window: 7:00 to 8:00
    opener: tempo >= 140
    second: tag = "disco"

    [Late]
    window: 7:00 to 8:00
    first: tag = "soul"
    closer: tag = "singalong"
    """
  expected = """
    First dance (0:00 to 3:00)
    #  Slot  Song     Key  Tempo  Energy  Singer  Length  Starts  Ends
    1  song  At Last  F       87  low     Dana      3:00    0:00  3:00

    Total 3:00. The window is 2:30 to 3:30.

    Party (3:00 to 10:40, straight on)
    #  Slot    Song            Key  Tempo  Energy  Singer  Length  Starts  Ends
    1  opener  Mr. Brightside  Db     148  high    Marcus    3:45    0:00  3:45
    2  second  September       A      126  high    Dana      3:35    4:05  7:40

    Total 7:40, with 1 gap of 0:20. The window is 7:00 to 8:00.

    Late (30:40 to 38:05)
    #  Slot    Song            Key  Tempo  Energy  Singer  Length  Starts  Ends
    1  first   Valerie         Eb     106  medium  Dana      3:40    0:00  3:40
    2  closer  Sweet Caroline  B      127  medium  Marcus    3:25    4:00  7:25

    Total 7:25, with 1 gap of 0:20. The window is 7:00 to 8:00.

    The night runs 38:05, with 20:00 of breaks.

    """
  expect run_with(gig, wedding_songs) == CommandResult { stdout: expected }
}

test "a night with no breaks leaves them out of its last line" with scenarios {
  gig = """
    window: 10:40 to 10:40
    gap: 0:20
    break: 0:00

    [First dance]
    window: 2:30 to 3:30
    song: title = "At Last"

    [Party]
    window: 7:00 to 8:00
    opener: tempo >= 140
    second: tag = "disco"
    """
  expected = """
    First dance (0:00 to 3:00)
    #  Slot  Song     Key  Tempo  Energy  Singer  Length  Starts  Ends
    1  song  At Last  F       87  low     Dana      3:00    0:00  3:00

    Total 3:00. The window is 2:30 to 3:30.

    Party (3:00 to 10:40, straight on)
    #  Slot    Song            Key  Tempo  Energy  Singer  Length  Starts  Ends
    1  opener  Mr. Brightside  Db     148  high    Marcus    3:45    0:00  3:45
    2  second  September       A      126  high    Dana      3:35    4:05  7:40

    Total 7:40, with 1 gap of 0:20. The window is 7:00 to 8:00.

    The night runs 10:40. The window is 10:40 to 10:40.

    """
  expect run_with(gig, wedding_songs) == CommandResult { stdout: expected }
}

test "several sets may run on, each with its own gap" with scenarios {
  gig = """
    gap: 0:20
    break: 0:00

    [Dinner]
    window: 3:00 to 4:00
    slow one: tag = "ballad"
    break: 15:00

    [First dance]
    window: 2:30 to 3:30
    song: title = "At Last"

    [Party]
    window: 7:00 to 8:00
    gap: 0:05
    opener: tempo >= 140
    second: tag = "disco"

    [Late]
    window: 7:00 to 8:00
    first: tag = "soul"
    closer: tag = "singalong"
    """
  expected = """
    Dinner (0:00 to 3:45)
    #  Slot      Song               Key  Tempo  Energy  Singer  Length  Starts  Ends
    1  slow one  Wonderful Tonight  G       95  low     Marcus    3:45    0:00  3:45

    Total 3:45. The window is 3:00 to 4:00.

    First dance (18:45 to 21:45)
    #  Slot  Song     Key  Tempo  Energy  Singer  Length  Starts  Ends
    1  song  At Last  F       87  low     Dana      3:00    0:00  3:00

    Total 3:00. The window is 2:30 to 3:30.

    Party (21:45 to 29:10, straight on)
    #  Slot    Song            Key  Tempo  Energy  Singer  Length  Starts  Ends
    1  opener  Mr. Brightside  Db     148  high    Marcus    3:45    0:00  3:45
    2  second  September       A      126  high    Dana      3:35    3:50  7:25

    Total 7:25, with 1 gap of 0:05. The window is 7:00 to 8:00.

    Late (29:10 to 36:35, straight on)
    #  Slot    Song            Key  Tempo  Energy  Singer  Length  Starts  Ends
    1  first   Valerie         Eb     106  medium  Dana      3:40    0:00  3:40
    2  closer  Sweet Caroline  B      127  medium  Marcus    3:25    4:00  7:25

    Total 7:25, with 1 gap of 0:20. The window is 7:00 to 8:00.

    The night runs 36:35, with 15:00 of breaks.

    """
  expect run_with(gig, wedding_songs) == CommandResult { stdout: expected }
}

test "no gap is counted where a set runs straight on" with scenarios {
  gig = """
    window: 10:41 to 12:00
    gap: 0:20
    break: 0:00

    [First dance]
    window: 2:30 to 3:30
    song: title = "At Last"

    [Party]
    window: 7:00 to 8:00
    opener: tempo >= 140
    second: tag = "disco"
    """
  expect run_with(gig, wedding_songs)
    == refused(["the night is too short for the window of 10:41 to 12:00."])
}

test "a set that runs straight on doesn't begin in the key that the last one ended in"
    with scenarios {
  gig = after_candle("0:00", "singer = 'Ann'")
  expect run_with(gig, options: " --seed {each(0..12)}").stdout.contains("Rocket")
}

test "a set that runs straight on is put in the order that changes key" with scenarios {
  gig = """
    window: 10:00 to 11:15
    gap: 0:20
    break: 0:00

    [First dance]
    window: 3:00 to 4:00
    s1: tempo < 110

    [Party]
    window: 8:15 to 12:00
    s1: any
    s2: any
    """
  expected = """
    First dance (0:00 to 3:00)
    #  Slot  Song     Key  Tempo  Energy  Singer  Length  Starts  Ends
    1  s1    At Last  F       87  low     Dana      3:00    0:00  3:00

    Total 3:00. The window is 3:00 to 4:00.

    Party (3:00 to 11:15, straight on)
    #  Slot  Song            Key  Tempo  Energy  Singer  Length  Starts  Ends
    1  s1    Sweet Caroline  B      127  medium  Marcus    3:25    0:00  3:25
    2  s2    Hey Jude        F       74  medium  Marcus    4:30    3:45  8:15

    Total 8:15, with 1 gap of 0:20. The window is 8:15 to 12:00.

    The night runs 11:15. The window is 10:00 to 11:15.

    """
  expect run_with(gig, six_songs) == CommandResult { stdout: expected }
}

test "says when sets can only meet in one key" with scenarios {
  expect run_with(after_candle("0:01", "tag = 'ballad'")).stdout.contains("Embers")
  expect run_with(after_candle("0:00", "tag = 'ballad'")) == refused([
    "these sets can't all be played without two songs in a row in the same key: Dance; Party.",
    "They could be played with breaks between them, instead of running straight on.",
  ])
}

test "keys are blamed when a set's window leaves it only a song in the last key" with scenarios {
  gig = """
    gap: 0:20
    break: 0:00

    [First dance]
    window: 2:30 to 3:30
    s1: tag = "ballad"

    [Party]
    window: 4:00 to 5:00
    s1: tag = "singalong"
    """
  expect run_with(gig, six_songs) == refused([
    "these sets can't all be played without two songs in a row in the same key: First dance; Party.",
    "They could be played with breaks between them, instead of running straight on.",
  ])
}

test "keys aren't blamed when a break wouldn't help" with scenarios {
  gig = "break: 0:00\n[A]\nwindow: 4:30 to 4:30\na: any\n[B]\nwindow: 4:30 to 4:30\nb: any"
  expect run_with(gig)
    == refused(["these sets can't all be played without repeating a song: A; B."])
}

test "sets aren't in a row when there's another between them" with scenarios {
  ballad = "{any_length}a: tag = 'ballad'\n"
  gig = "break: 0:00\n[A]\n{ballad}[B]\nwindow: 3:00 to 3:00\na: any\n[C]\n{ballad}"
  expect run_with(gig).exit_code == 0
  expect run_with("{gig}[D]\nwindow: 3:00 to 3:00\na: any")
    == refused(["these sets can't all be played without repeating a song: B; D."])
}

test "a night's window can't be met by running on in one key" with scenarios {
  expect run_with("window: 8:30 to 8:30\n{after_candle("0:00", "singer = 'Ann'")}")
    == refused(["the night is too short for the window of 8:30 to 8:30."])
}

test "the last set can't have a break, even of 0:00" with scenarios {
  gig = """
    break: 20:00

    [First dance]
    window: 2:30 to 3:30
    song: title = "At Last"
    break: 0:00

    [Party]
    window: 7:00 to 8:00
    opener: tempo >= 140
    second: tag = "disco"
    break: 0:00
    """
  expect run_with(gig, wedding_songs) == CommandResult {
    exit_code: 2,
    stderr: "setlist: gig, line 12: the last set can't have a break after it\n",
  }
}

test "a break that's left out isn't taken to be 0:00" with scenarios {
  gig = """
    [First dance]
    window: 2:30 to 3:30
    song: title = "At Last"
    break: 0:00

    [Party]
    window: 7:00 to 8:00
    opener: tempo >= 140
    second: tag = "disco"

    [Late]
    window: 7:00 to 8:00
    first: tag = "soul"
    closer: tag = "singalong"
    """
  expect run_with(gig, wedding_songs) == CommandResult {
    exit_code: 2,
    stderr: "setlist: gig, line 11: there's no break between \"Party\" and this set. "
      + "Add a line like break: 20:00\n",
  }
}

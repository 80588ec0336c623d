// A night of sets with breaks between them: what's printed for it, each reason that it can be
// refused for, and a mistake in its plan.
import server/scenarios { CommandResult }
import ../main { any_length, refused, run_with, six_songs }

const seven_songs = """
  title,key,tempo,duration,energy,singer,tags
  Johnny B. Goode,Bb,168,2:45,high,Marcus,rock
  Mr. Brightside,Db,148,3:45,high,Marcus,rock;singalong
  Valerie,Eb,106,3:40,medium,Dana,soul
  At Last,F,87,3:00,low,Dana,ballad
  Landslide,Eb,80,3:20,low,Dana,ballad
  Sweet Caroline,B,127,3:25,medium,Marcus,singalong
  Walking on Sunshine,Bb,110,4:00,high,Dana,pop
  """

// Its nights run 17:00 with Embers, or 17:30 with Candle.
const two_sets = "break: 10:00\n[A]\n{any_length}a: key = 'E'\n[B]\n{any_length}b: tag = 'ballad'\n"

test "an early set leaves a later one the song that it needs" with scenarios {
  gig = """
    gap: 0:20
    break: 15:00

    [Early]
    window: 6:00 to 7:30
    opener: tempo >= 140
    slow one: tag = "ballad"

    [Late]
    window: 7:20 to 8:00
    slow one: tag = "ballad"
    closer: tag = "singalong"
    """
  expected = """
    Early (0:00 to 6:05)
    #  Slot      Song             Key  Tempo  Energy  Singer  Length  Starts  Ends
    1  opener    Johnny B. Goode  Bb     168  high    Marcus    2:45    0:00  2:45
    2  slow one  At Last          F       87  low     Dana      3:00    3:05  6:05

    Total 6:05, with 1 gap of 0:20. The window is 6:00 to 7:30.

    Late (21:05 to 28:30)
    #  Slot      Song            Key  Tempo  Energy  Singer  Length  Starts  Ends
    1  slow one  Landslide       Eb      80  low     Dana      3:20    0:00  3:20
    2  closer    Mr. Brightside  Db     148  high    Marcus    3:45    3:40  7:25

    Total 7:25, with 1 gap of 0:20. The window is 7:20 to 8:00.

    The night runs 28:30, with 15:00 of breaks.

    """
  expect run_with(gig, seven_songs) == CommandResult { stdout: expected }
}

test "a set may have its own gap and break, and the night its own window" with scenarios {
  gig = """
    window: 1:17:35 to 1:17:35
    gap: 0:20
    break: 15:00

    [First dance]
    window: 3:00 to 3:30
    song: tag = "ballad"
    break: 45:00

    [Party]
    window: 6:00 to 8:00
    gap: 0:05
    first: tag = "soul"
    second: tempo >= 140

    [Late]
    window: 7:00 to 8:00
    first: tag = "pop"
    closer: tag = "singalong"
    """
  expected = """
    First dance (0:00 to 3:20)
    #  Slot  Song       Key  Tempo  Energy  Singer  Length  Starts  Ends
    1  song  Landslide  Eb      80  low     Dana      3:20    0:00  3:20

    Total 3:20. The window is 3:00 to 3:30.

    Party (48:20 to 54:50)
    #  Slot    Song             Key  Tempo  Energy  Singer  Length  Starts  Ends
    1  first   Valerie          Eb     106  medium  Dana      3:40    0:00  3:40
    2  second  Johnny B. Goode  Bb     168  high    Marcus    2:45    3:45  6:30

    Total 6:30, with 1 gap of 0:05. The window is 6:00 to 8:00.

    Late (1:09:50 to 1:17:35)
    #  Slot    Song                 Key  Tempo  Energy  Singer  Length  Starts  Ends
    1  first   Walking on Sunshine  Bb     110  high    Dana      4:00    0:00  4:00
    2  closer  Sweet Caroline       B      127  medium  Marcus    3:25    4:20  7:45

    Total 7:45, with 1 gap of 0:20. The window is 7:00 to 8:00.

    The night runs 1:17:35, with 1:00:00 of breaks. The window is 1:17:35 to 1:17:35.

    """
  expect run_with(gig, seven_songs, " --seed 7") == CommandResult { stdout: expected }
}

test "the first set that's impossible by itself is named" with scenarios {
  gig = """
    break: 15:00

    [Early]
    window: 3:00 to 4:00
    one: tag = "soul"

    [Late]
    window: 5:00 to 6:00
    one: tag = "soul"
    two: tag = "rock"

    [Last]
    window: 3:00 to 4:00
    one: tempo > 200
    """
  expect run_with(gig, seven_songs) == CommandResult {
    exit_code: 1,
    stderr: "No setlist for Late: the set is too long for the window of 5:00 to 6:00.\n"
      + "Even the shortest songs that fill the slots run 6:25.\n",
  }
}

test "slots of several sets that have too few songs are named with their sets" with scenarios {
  gig = """
    break: 15:00

    [Early]
    window: 5:00 to 9:00
    opener: tag = "ballad"
    closer: tag = "singalong"

    [Late]
    window: 5:00 to 9:00
    opener: tag = "singalong"
    closer: tag = "singalong"
    """
  expect run_with(gig, seven_songs) == refused([
    "these 3 slots have only 2 songs between them.",
    `  Early, slot 2 (closer): tag = "singalong"`,
    `  Late, slot 1 (opener): tag = "singalong"`,
    `  Late, slot 2 (closer): tag = "singalong"`,
    "No song can be played twice, and all that they can have is:",
    "  Mr. Brightside",
    "  Sweet Caroline",
  ])
}

test "only the sets that need the same song are named" with scenarios {
  gig = """
    break: 15:00

    [Early]
    window: 3:10 to 4:00
    slow one: tag = "ballad"

    [Middle]
    window: 2:00 to 4:00
    one: tag = "rock"

    [Late]
    window: 7:10 to 8:00
    slow one: tag = "ballad"
    second: tag = "pop"
    """
  expect run_with(gig, seven_songs)
    == refused(["these sets can't all be played without repeating a song: Early; Late."])
}

test "says when every night is too long" with scenarios {
  gig = """
    window: 15:00 to 16:19
    break: 10:00

    [Early]
    window: 3:00 to 4:00
    one: tag = "ballad"

    [Late]
    window: 3:00 to 4:00
    one: tag = "ballad"
    """
  expect run_with(gig, seven_songs)
    == refused(["the night is too long for the window of 15:00 to 16:19."])
}

test "says when every night is too short, or the window falls between them" with scenarios {
  expect run_with("window: 17:31 to 20:00\n{two_sets}")
    == refused(["the night is too short for the window of 17:31 to 20:00."])
  expect run_with("window: 17:01 to 17:29\n{two_sets}")
    == refused(["the night's window of 17:01 to 17:29 is too narrow."])
}

test "a night's window is too narrow if it misses a night by a second at each end" with scenarios {
  gig = """
    window: 16:26 to 17:29
    break: 10:00

    [Early]
    window: 2:30 to 3:30
    s1: tag = "ballad"

    [Late]
    window: 3:00 to 5:00
    s1: tag = "singalong"
    """
  expect run_with(gig, six_songs)
    == refused(["the night's window of 16:26 to 17:29 is too narrow."])
}

test "a slot above the first set is a mistake" with scenarios {
  gig = """
    gap: 0:20
    opener: tempo >= 140
    break: 15:00
    [Early]
    window: 3:00 to 4:00
    one: any
    """
  expect run_with(gig, seven_songs) == CommandResult {
    exit_code: 2,
    stderr: "setlist: gig, line 2: this slot is above the first set\n",
  }
}
